import minplus { Curve, Invalid, Overflow, Rate, Run }
import ./model { Sketch, totals_of }

test "the last period of the totals repeats" {
  curve = Curve.from_totals([0, 5, 5, 6], period: 2)
  expect totals_of(curve, 7) == [0, 5, 5, 6, 6, 7, 7, 8]
  expect curve.at(2_000_000_000_001) == 1_000_000_000_005
  expect curve.rate() == Rate(1, per: 2)
}

test "runs and totals both give the model's curve" (sketch: Sketch) {
  listed = Curve.from_totals(sketch.totals(sketch.start() + sketch.period()), sketch.period())
  expect totals_of(listed, 80) == sketch.totals(80)
  expect totals_of(sketch.curve(), 80) == sketch.totals(80)
  expect listed.rate() == Rate(sketch.gain(), per: sketch.period())
}

test "totals that aren't a curve are refused" {
  expect Curve.from_totals([], 1) fails Invalid.not_from_zero
  expect Curve.from_totals([3, 4], 1) fails Invalid.not_from_zero
  expect Curve.from_totals([0, 4, 3], 1) fails Invalid.falls_at(2)
  expect Curve.from_totals([0, Int.min_value()], 1) fails Invalid.falls_at(1)
  expect Curve.from_totals([0, 4], 0) fails Invalid.empty_period
  expect Curve.from_totals([0, 4], -1) fails Invalid.negative(-1)
  expect Curve.from_totals([0, 4], 2) fails Invalid.period_too_long(2)
}

test "runs that aren't a curve are refused" {
  steady = Run { ticks: 1, work_per_tick: 1 }
  expect Curve.from_runs([steady], []) fails Invalid.empty_period
  expect Curve.from_runs([], [Run { ticks: 0, work_per_tick: 1 }]) fails Invalid.empty_period
  expect Curve.from_runs([Run { ticks: -2, work_per_tick: 1 }], [steady]) fails Invalid.negative(-2)
  expect Curve.from_runs([], [Run { ticks: 1, work_per_tick: -3 }]) fails Invalid.negative(-3)
  expect Curve.from_runs([], [Run { ticks: 1 << 32, work_per_tick: 1 << 31 }]) fails Overflow {}
}

test "a total is exact up to the largest Int, and then overflows" {
  curve = Curve.from_totals([0, 7], 1)
  expect curve.at(Int.max_value() / 7) == Int.max_value()
  expect curve.at(Int.max_value() / 7 + 1) fails Overflow {}
  expect curve.at(-1) fails Invalid.negative(-1)
}

test "a rate is kept in lowest terms" {
  expect Rate(6, per: 14) == Rate(3, per: 7)
  expect "{Rate(6, per: 14)}, {Rate(0, per: 9)}" == "3 per 7 ticks, 0 per tick"
  expect Rate(1, per: 0) fails Invalid.empty_period
  expect Rate(-1) fails Invalid.negative(-1)
}

test "a failure says what was wrong" {
  expect "{Invalid.negative(-2)}" == "-2 is negative, but it counts ticks or work"
  expect "{Invalid.empty_period}" == "a period has to last at least one tick"
  expect "{Invalid.period_too_long(4)}" == "the totals don't cover a whole period of 4 ticks"
  expect "{Invalid.not_from_zero}"
    == "the totals have to begin with 0, which is the work in no ticks"
  expect "{Invalid.falls_at(3)}" == "the total for 3 ticks is less than the one before it"
  expect "{Invalid.no_stages}" == "a chain needs at least one stage"
  expect "{Overflow {}}" == "the answer needs a count of ticks or work beyond 2^63 - 1"
}
