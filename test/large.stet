// Runs each operation on large curves, and checks the answers against plain lists.

import minplus { Curve, Rate, backlog_bound, delay_bound, leftover }
import random
import tasks

data Wrong { what: Text }

fn check(what: Str, is_right: Bool) {
  if not is_right { fail Wrong { what } }
  Console.print("ok: {what}")
}

// Random totals, such as a measured trace would have, with a corner at almost every tick.
fn trace(seed: u64, ticks: Int, most_per_tick: Int) -> List<Int> {
  var rng = random.new(seed), totals: List<Int> = [0]
  for tick in 0..ticks { totals.push(totals[tick] + rng.below(most_per_tick + 1)) }
  totals
}

fn long_traces() {
  ticks = 1_000_000
  (arrived, served) = (trace(1, ticks, 10), trace(2, ticks, 11))
  arrivals = Curve.from_totals(arrived, period: 500_000)
  service = Curve.from_totals(served, period: 500_000)
  (both, lower) = (arrivals.plus(service), arrivals.min(service))
  left = leftover(service, arrivals)

  // The service pulls away, so the worst cases are all within the lists.
  var backlog = 0, delay = 0, lead = 0, is_right = true
  for tick, work in arrived {
    backlog = max(backlog, work - served[tick])
    while served[min(tick + delay, ticks)] < work { delay += 1 }
    lead = max(lead, served[tick] - work)
    is_right = is_right
      and left.at(tick) == lead
      and both.at(tick) == work + served[tick]
      and lower.at(tick) == min(work, served[tick])
  }

  check("sum, minimum and leftover of a million ticks", is_right)
  check("backlog of a million ticks", backlog_bound(arrivals, service) == :at_most(backlog))
  check("delay of a million ticks", delay_bound(arrivals, service) == :at_most(delay))

  joined = service.convolve(Curve.rate_latency(Rate(7), latency: 0))
  var cheapest = 0
  for tick, work in served {
    cheapest = min(cheapest + 7, work)
    is_right = is_right and joined.at(tick) == cheapest
  }

  check("a million ticks chained with a steady rate", is_right)
}

fn two_jagged_stages() {
  f = Curve.from_totals(trace(3, 2000, 10), period: 1000)
  g = Curve.from_totals(trace(4, 2000, 10), period: 1001)
  joined = f.convolve(g)
  var is_right = true
  for tick in 0..2_000_000 by 99_991 {
    var cheapest = f.at(tick)
    for split in 0..tick { cheapest = min(cheapest, f.at(split) + g.at(tick - split)) }
    is_right = is_right and joined.at(tick) == cheapest
  }

  check("two stages of 2,000 jagged ticks", is_right)
}

// The exact curve of these two has billions of runs. README.md says to guard such work this way.
fn too_many_runs() {
  (a, b) = (Curve.batch_service(100_003, 100_003), Curve.batch_service(99_991, 99_991))
  limits = tasks.Limits { cpu: :total(30s), memory: 64 << 20 }
  _ = tasks.isolated(limits: limits, () => a.convolve(b)) catch tasks.StopReport(stop) {
    return check("a caller's memory limit stops a huge convolution", stop.reason is :memory)
  }

  fail Wrong { what: "a curve of billions of runs fitted in 64 MB" }
}

fn main() {
  long_traces()
  two_jagged_stages()
  too_many_runs()
}
