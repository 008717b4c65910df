import minplus { Curve, Overflow, Rate, Run }
import ./model { Sketch, awkward_sketches, horizon, totals_of }

test "sums and minimums match two plain lists" (f: Sketch, g: Sketch) { check_against_lists(f, g) }

test "sums and minimums match plain lists at equal rates and level tails" {
  for f in awkward_sketches() {
    for g in awkward_sketches() { check_against_lists(f, g) }
  }
}

fn check_against_lists(f: Sketch, g: Sketch) {
  (both, lower) = (f.curve().plus(g.curve()), f.curve().min(g.curve()))
  last = max(horizon(both), horizon(lower))
  (a, b) = (f.totals(last), g.totals(last))
  expect totals_of(both, last) == List.filled_by(last + 1, tick => a[tick] + b[tick])
  expect totals_of(lower, last) == List.filled_by(last + 1, tick => min(a[tick], b[tick]))

  slower = if f.gain() * g.period() <= g.gain() * f.period() { f } else { g }
  expect lower.rate() == Rate(slower.gain(), slower.period())
}

test "a peak rate holds until a large burst is used up" {
  peak = Curve.token_bucket(0, Rate(3))
  shaped = peak.min(Curve.token_bucket(2_000_000_000_000, Rate(1)))
  expect shaped.opening() == [Run { ticks: 1_000_000_000_000, work_per_tick: 3 }]
  expect shaped.cycle() == [Run { ticks: 1, work_per_tick: 1 }]
}

test "a curve that's always lower is the minimum, however long the other's period" {
  trickle = Curve.rate_latency(Rate(3, per: 7), latency: 0)
  floods = Curve.batch_arrivals(1_000_000_000_000, period: 1_000_000_000_000)
  expect trickle.min(floods) == trickle
}

test "a sum that doesn't fit in an Int overflows" {
  huge = Curve.token_bucket(1 << 62, Rate(0))
  expect huge.plus(huge) fails Overflow {}
}
