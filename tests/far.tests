// Small curves whose answers lie billions of cycles away, where a visit to each would take hours.

import minplus { Curve, Rate, Run, backlog_bound, delay_bound, departures, leftover }
import ./model { Magnitude }

const trillion = 1_000_000_000_000

test "a long transfer can keep level with a service's batches" {
  transfer = Curve.token_bucket(0, Rate(1)).min(Curve.token_bucket(trillion, Rate(0)))
  service = Curve.batch_service(2, period: 2)
  expect backlog_bound(transfer, service) == :at_most(1)
  expect delay_bound(transfer, service) == :at_most(1)
  expect transfer.min(Curve.batch_arrivals(2, period: 2)) == transfer
}

test "a link that's almost full clears a burst in the end" {
  link = Curve.batch_service(2_000_000_001, period: 2)
  left = leftover(link, Curve.token_bucket(1_000_000_000, Rate(1_000_000_000)))
  expect left == Curve.rate_latency(Rate(1, per: 2), latency: 2_000_000_000)
}

test "a service that's faster by a hair has its worst case at the start" {
  // A tick is a nanosecond. The 6 that can come at once have been served after 6 periods.
  arrivals = Curve.token_bucket(5, Rate(1, per: 1_000_000_007))
  service = Curve.rate_latency(Rate(1, per: 1_000_000_001), latency: 10)
  expect delay_bound(arrivals, service) == :at_most(10 + 6 * 1_000_000_001 - 1)
}

test "any service that's faster by a hair has its worst case at the start" (
  period: Magnitude,
  hair: u8,
  burst: u8,
  latency: Magnitude,
) {
  (per, wait) = (period.under(31), latency.under(40))
  arrivals = Curve.token_bucket(burst, Rate(1, per + hair))
  service = Curve.rate_latency(Rate(1, per), wait)
  expect delay_bound(arrivals, service) == :at_most(wait + (Int(burst) + 1) * per - 1)
  expect backlog_bound(arrivals, service) == :at_most(burst + (wait + per - 1).ceil_div(per + hair))
}

test "long periods that share no factor have bounds, if the service pulls away" {
  // A tick is a nanosecond, so each period is under 3 hours.
  period = 10 * trillion
  arrivals = Curve.batch_arrivals(10 * trillion, period + 1)
  service = Curve.batch_service(20 * trillion, period - 1)
  expect backlog_bound(arrivals, service) == :at_most(10 * trillion)
  expect delay_bound(arrivals, service) == :at_most(period - 2)
}

test "long periods that share no factor have a minimum, a chain and a leftover" {
  slow = Curve.batch_service(10 * trillion, period: 10 * trillion + 1)
  fast = Curve.batch_service(40 * trillion, period: 10 * trillion - 1)
  expect slow.min(fast) == slow
  expect slow.convolve(fast)
    == Curve.from_runs([Run { ticks: 10 * trillion - 2, work_per_tick: 0 }], slow.cycle())
  expect leftover(slow, fast) == Curve.rate_latency(Rate(0), latency: 0)
}

// The larger batch holds twice all the smaller ones of its period, so it's never behind them.
test "batches at any two periods have bounds, a minimum, a chain and a leftover" (
  work: Magnitude,
  a: Magnitude,
  b: Magnitude,
) {
  (period, other_period) = (a.under(58), b.under(58))
  batches = other_period.ceil_div(period)
  size = work.under(58).ceil_div(batches)
  slow = Curve.batch_arrivals(size, period)
  fast = Curve.batch_arrivals(2 * batches * size, other_period)
  expect backlog_bound(slow, fast) == :at_most(0) and delay_bound(slow, fast) == :at_most(0)
  expect slow.min(fast) == slow and fast.min(slow) == slow
  expect slow.convolve(fast) == slow and fast.convolve(slow) == slow
  expect leftover(slow, fast) == Curve.rate_latency(Rate(0), latency: 0)
}

test "a long transfer leaves a stage without a visit to each cycle" {
  transfer = Curve.token_bucket(0, Rate(1)).min(Curve.token_bucket(trillion, Rate(0)))
  expect departures(transfer, Curve.batch_service(2, period: 2))
    == :curve(Curve.token_bucket(1, Rate(1)).min(Curve.token_bucket(trillion, Rate(0))))
}

test "a long peak above a stage's rate leaves it without a visit to each cycle" {
  // The peak of 2 a tick ends after 4 trillion ticks, and its queue then leaves at 1 a tick.
  peaked = Curve.token_bucket(0, Rate(2)).min(Curve.token_bucket(7 * trillion, Rate(1, per: 4)))
  draining = Curve.token_bucket(4 * trillion + 20, Rate(1))
  expect departures(peaked, Curve.rate_latency(Rate(1), latency: 20))
    == :curve(draining.min(Curve.token_bucket(7 * trillion + 5, Rate(1, per: 4))))

  // Behind a latency that outlasts the peak, the stage's short cycle makes no difference.
  expect departures(peaked, Curve.rate_latency(Rate(3, per: 2), latency: 8 * trillion))
    == :curve(Curve.token_bucket(9 * trillion, Rate(1, per: 4)))
}

test "departures have their worst case a trillion cycles into the service's tail" {
  transfer = Curve.token_bucket(0, Rate(3)).min(Curve.token_bucket(3 * trillion, Rate(0)))
  expect departures(transfer, Curve.rate_latency(Rate(1), latency: 0)) == :curve(
    Curve.token_bucket(2 * trillion, Rate(1)).min(Curve.token_bucket(3 * trillion, Rate(0)))
  )
}

test "any service that's faster by a hair only delays" (period: Magnitude, hair: u8, late: u8) {
  // A unit may wait for the latency and then for all but one tick of a period.
  per = period.under(40)
  arrivals = Curve.token_bucket(5, Rate(1, per + hair))
  left = departures(arrivals, Curve.rate_latency(Rate(1, per), late))
  :curve(curve) = left else panic("the service is faster")
  for t in [1, 2, 3, per, per + hair, per + hair + 1, 7 * per] {
    expect curve.at(t) == arrivals.at(t + late + per - 1)
  }
}

test "batches at any two periods leave as they came" (work: Magnitude, a: Magnitude, b: Magnitude) {
  (period, other_period) = (a.under(58), b.under(58))
  batches = other_period.ceil_div(period)
  size = work.under(58).ceil_div(batches)
  slow = Curve.batch_arrivals(size, period)
  expect departures(slow, Curve.batch_arrivals(2 * batches * size, other_period)) == :curve(slow)
}

test "a store that's almost full has a leftover of three runs" {
  link = Curve.rate_latency(Rate(2_000_000_000), latency: 60)
  :curve(backup) = departures(Curve.batch_arrivals(2_000_000_000, period: 3600), link)
    else panic("the link is faster")
  expect leftover(Curve.batch_service(2_000_000_001, period: 3600), backup)
    == Curve.rate_latency(Rate(1, per: 3600), latency: 7_200_000_000_000)
}
