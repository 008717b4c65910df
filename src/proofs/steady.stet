part of steady

proof fn run_is_steady(
  before: Polyline,
  line: Polyline,
  rate: Rate,
  carry: Int,
  start: Int,
  floor: Int,
  carried: Int,
  slope: Int,
  change: Int,
  lasts: Int,
) {
  require 0 <= carried < rate.ticks, 0 <= carried + change * lasts < rate.ticks
  require carried == carry + rate.work * (before.end - start) - (before.top - floor) * rate.ticks
  require change == rate.work - slope * rate.ticks, before.end <= line.end <= before.end + lasts
  require every t in before.end..=line.end {
    line.value(t) == before.top + slope * (t - before.end)
  }

  claim every t in before.end..=line.end {
    is_steady(line.value(t) - floor, rate, carry, t - start)
  }

  claim carried + change * (line.end - before.end)
    == carry + rate.work * (line.end - start) - (line.top - floor) * rate.ticks
  claim 0 <= carried + change * (line.end - before.end) < rate.ticks
}

// A run never adds more than what's left of the period's work.
proof fn run_stays_in_period(
  rate: Rate,
  carry: Int,
  added: Int,
  done: Int,
  slope: Int,
  change: Int,
  ticks: Int,
) {
  require carry < rate.ticks, done + ticks <= rate.ticks, change == rate.work - slope * rate.ticks
  require carry + rate.work * done - added * rate.ticks + change * ticks >= 0
  claim added + slope * ticks <= rate.work
}

// A tail that keeps the rate for one period keeps it forever.
pub proof fn tail_is_steady(curve: Repeating, rate: Rate, carry: Int, floor: Int, tick: Int) {
  require curve.period == rate.ticks, 0 <= carry < rate.ticks, tick >= curve.start
  require every t in curve.start..=curve.line.end {
    is_steady(curve.line.value(t) - floor, rate, carry, t - curve.start)
  }

  claim is_steady(curve.value(tick) - floor, rate, carry, tick - curve.start)
  decreases tick

  if tick > curve.line.end {
    tail_is_steady(curve, rate, carry, floor, tick - curve.period)
    prove is_steady(curve.line.top - floor, rate, carry, rate.ticks)
  }
}
