// Small curves whose answers lie billions of cycles away, where a visit to each would take hours.

import minplus { Curve, Rate, Run, backlog_bound, delay_bound, leftover }
import ./model { Magnitude }

const trillion = 1_000_000_000_000

test "a long transfer can keep level with a service's batches" {
  transfer = Curve.token_bucket(0, Rate(1)).min(Curve.token_bucket(trillion, Rate(0)))
  service = Curve.batch_service(2, period: 2)
  expect backlog_bound(transfer, service) == :at_most(1)
  expect delay_bound(transfer, service) == :at_most(1)
  expect transfer.min(Curve.batch_arrivals(2, period: 2)) == transfer
}

test "a link that's almost full clears a burst in the end" {
  link = Curve.batch_service(2_000_000_001, period: 2)
  left = leftover(link, Curve.token_bucket(1_000_000_000, Rate(1_000_000_000)))
  expect left == Curve.rate_latency(Rate(1, per: 2), latency: 2_000_000_000)
}

test "a service that's faster by a hair has its worst case at the start" {
  // A tick is a nanosecond. The 6 that can come at once have been served after 6 periods.
  arrivals = Curve.token_bucket(5, Rate(1, per: 1_000_000_007))
  service = Curve.rate_latency(Rate(1, per: 1_000_000_001), latency: 10)
  expect delay_bound(arrivals, service) == :at_most(10 + 6 * 1_000_000_001 - 1)
}

test "so does any such service" (period: Magnitude, hair: u8, burst: u8, latency: Magnitude) {
  (per, wait) = (period.under(31), latency.under(40))
  arrivals = Curve.token_bucket(burst, Rate(1, per + hair))
  service = Curve.rate_latency(Rate(1, per), wait)
  expect delay_bound(arrivals, service) == :at_most(wait + (Int(burst) + 1) * per - 1)
  expect backlog_bound(arrivals, service) == :at_most(burst + (wait + per - 1).ceil_div(per + hair))
}

test "long periods that share no factor have bounds, if the service pulls away" {
  // A tick is a nanosecond, so each period is under 3 hours.
  period = 10 * trillion
  arrivals = Curve.batch_arrivals(10 * trillion, period + 1)
  service = Curve.batch_service(20 * trillion, period - 1)
  expect backlog_bound(arrivals, service) == :at_most(10 * trillion)
  expect delay_bound(arrivals, service) == :at_most(period - 2)
}

test "they have a minimum, a chain and a leftover too" {
  slow = Curve.batch_service(10 * trillion, period: 10 * trillion + 1)
  fast = Curve.batch_service(40 * trillion, period: 10 * trillion - 1)
  expect slow.min(fast) == slow
  expect slow.convolve(fast)
    == Curve.from_runs([Run { ticks: 10 * trillion - 2, work_per_tick: 0 }], slow.cycle())
  expect leftover(slow, fast) == Curve.rate_latency(Rate(0), latency: 0)
}

// The larger batch holds twice all the smaller ones of its period, so it's never behind them.
test "so do batches of any size, at any two periods" (work: Magnitude, a: Magnitude, b: Magnitude) {
  (period, other_period) = (a.under(58), b.under(58))
  batches = other_period.ceil_div(period)
  size = work.under(58).ceil_div(batches)
  slow = Curve.batch_arrivals(size, period)
  fast = Curve.batch_arrivals(2 * batches * size, other_period)
  expect backlog_bound(slow, fast) == :at_most(0) and delay_bound(slow, fast) == :at_most(0)
  expect slow.min(fast) == slow and fast.min(slow) == slow
  expect slow.convolve(fast) == slow and fast.convolve(slow) == slow
  expect leftover(slow, fast) == Curve.rate_latency(Rate(0), latency: 0)
}
