import minplus { Bound, Curve, Overflow, Rate, Rates, backlog_bound, chain, delay_bound }
import ./model { Magnitude, Sketch, awkward_sketches }

test "a token bucket at a rate-latency server has the textbook's bounds" {
  arrivals = Curve.token_bucket(100, Rate(2))
  service = Curve.rate_latency(Rate(5), latency: 10)
  expect backlog_bound(arrivals, service) == :at_most(120)

  // The 102 that can come in the first tick have been served by tick 31.
  expect delay_bound(arrivals, service) == :at_most(30)
}

test "the bounds are the widest gaps between two plain lists" (a: Sketch, s: Sketch) {
  check_against_lists(a, s)
}

test "the bounds match plain lists at equal rates and level tails" {
  for a in awkward_sketches() {
    for s in awkward_sketches() { check_against_lists(a, s) }
  }
}

fn check_against_lists(a: Sketch, s: Sketch) {
  // An opening and a common period take at most 12 + 240 ticks, and no delay is near 1,700.
  (arrived, served) = (a.totals(300), s.totals(2000))
  (backlog, delay) = (backlog_bound(a.curve(), s.curve()), delay_bound(a.curve(), s.curve()))
  rates = Rates { arrivals: Rate(a.gain(), a.period()), service: Rate(s.gain(), s.period()) }
  if a.gain() * s.period() > s.gain() * a.period() {
    expect backlog == :unbounded(rates) and delay == :unbounded(rates)
    return
  }

  var most_waiting = 0, longest_wait = 0
  for tick, work in arrived { most_waiting = max(most_waiting, work - served[tick]) }
  expect backlog == :at_most(most_waiting)

  if s.gain() == 0 and arrived[300] > served[2000] {
    expect delay == :unbounded(rates)
    return
  }

  for tick, work in arrived {
    while served[tick + longest_wait] < work { longest_wait += 1 }
  }

  expect delay == :at_most(longest_wait)
}

test "the worst case can come only once in a trillion ticks" {
  // Both average 1 per tick. The worst batch arrives as a service has just been missed.
  arrivals = Curve.batch_arrivals(1_000_003, period: 1_000_003)
  service = Curve.batch_service(999_983, period: 999_983)
  expect backlog_bound(arrivals, service) == :at_most(1_000_002 + 999_982)
}

test "arrivals that are faster by a hair are unbounded" {
  arrivals = Curve.token_bucket(0, Rate(1_000_000_000, per: 1_000_000_001))
  service = Curve.rate_latency(Rate(999_999_999, per: 1_000_000_000), latency: 0)
  rates = Rates { arrivals: arrivals.rate(), service: service.rate() }
  expect backlog_bound(arrivals, service) == :unbounded(rates)
  expect delay_bound(arrivals, service) == :unbounded(rates)
  expect backlog_bound(service, arrivals) == :at_most(0)
}

test "a service that stops short leaves a finite backlog waiting forever" {
  arrivals = Curve.token_bucket(9, Rate(0))
  service = Curve.from_totals([0, 0, 4, 4], period: 1)
  expect backlog_bound(arrivals, service) == :at_most(9)
  expect delay_bound(arrivals, service) == :unbounded(Rates { arrivals: Rate(0), service: Rate(0) })
  expect delay_bound(Curve.token_bucket(4, Rate(0)), service) == :at_most(1)
}

test "a bound that doesn't fit in an Int overflows" {
  stopped = Curve.rate_latency(Rate(0), latency: 0)
  all_at_once = Curve.token_bucket(Int.max_value(), Rate(0))
  expect backlog_bound(all_at_once, stopped) == :at_most(Int.max_value())
  expect delay_bound(all_at_once, Curve.rate_latency(Rate(1, per: 2), 0)) fails Overflow {}

  late = Curve.rate_latency(Rate(1 << 40), latency: 1 << 40)
  expect backlog_bound(Curve.token_bucket(0, Rate(1 << 40)), late) fails Overflow {}
}

test "a delay can be as long as the largest Int" {
  burst = each((1 << 62) + 1, Int.max_value())
  arrivals = Curve.token_bucket(burst, Rate(0))
  expect delay_bound(arrivals, Curve.rate_latency(Rate(1), 0)) == :at_most(burst - 1)
  expect delay_bound(arrivals, Curve.rate_latency(Rate(1), 1)) == :at_most(burst)
}

test "a delay that's one more than the largest Int overflows" {
  arrivals = Curve.token_bucket(Int.max_value(), Rate(0))
  expect delay_bound(arrivals, Curve.rate_latency(Rate(1), 2)) fails Overflow {}
}

test "a delay fits even if the work that arrives during it doesn't" {
  service = Curve.rate_latency(Rate(1 << 61), latency: Int.max_value() - 1)
  expect delay_bound(Curve.token_bucket(0, Rate(1 << 61)), service) == :at_most(Int.max_value() - 1)
}

test "an unbounded answer shows both rates" {
  bound = delay_bound(Curve.token_bucket(0, Rate(3)), Curve.rate_latency(Rate(5, per: 2), 0))
  expect "{bound}" == "unbounded (arrivals 3 per tick, service 5 per 2 ticks)"
  expect "{Bound.at_most(7)}" == "at most 7"
}

type Large = Int where 1 <= it <= 1_000_000_000

test "large numbers give the textbook's bounds" (burst: Large, a: Large, b: Large, latency: Large) {
  (inflow, outflow) = (Int(min(a, b)), Int(max(a, b)))
  arrivals = Curve.token_bucket(burst, Rate(inflow))
  service =
    chain([Curve.rate_latency(Rate(outflow), latency), Curve.rate_latency(Rate(2 * outflow), 5)])
  expect backlog_bound(arrivals, service) == :at_most(burst + inflow * (latency + 5))
  expect delay_bound(arrivals, service)
    == :at_most(latency + 5 + (burst + inflow).ceil_div(outflow) - 1)
}

type Per = Int where 1 <= it <= 12

data Shape { amount: Magnitude, work: Magnitude, per: Per }

test "numbers of any size give the bounds that fit, at fractional rates too" (a: Shape, s: Shape) {
  (burst, latency) = (a.amount.under(62), s.amount.under(62))
  rates = [Rate(a.work.under(61), a.per), Rate(s.work.under(61), s.per)]
  is_in_order = i128(rates[0].work) * rates[1].ticks <= i128(rates[1].work) * rates[0].ticks
  inflow = rates[if is_in_order { 0 } else { 1 }]
  outflow = rates[each(0, 1)]

  // The worst cases come within a common period of when each curve begins to rise.
  var backlog: i128 = 0, delay: i128 = 0
  for t in 1..=inflow.ticks * outflow.ticks {
    served = i128(outflow.work) * (t - 1) / outflow.ticks
    backlog = max(backlog, bucket_at(burst, inflow, latency + t - 1) - served)
    needed = bucket_at(burst, inflow, t) * outflow.ticks
    delay = max(delay, latency + (needed + outflow.work - 1) / outflow.work - t)
  }

  (arrivals, service) = (Curve.token_bucket(burst, inflow), Curve.rate_latency(outflow, latency))
  if Int.of(backlog) is some(work) {
    expect backlog_bound(arrivals, service) == :at_most(work)
  } else {
    expect backlog_bound(arrivals, service) fails Overflow {}
  }

  if Int.of(delay) is some(ticks) {
    expect delay_bound(arrivals, service) == :at_most(ticks)
  } else {
    expect delay_bound(arrivals, service) fails Overflow {}
  }
}

fn bucket_at(burst: Int, rate: Rate, t: Int) -> i128 {
  burst + (i128(rate.work) * t + rate.ticks - 1) / rate.ticks
}
