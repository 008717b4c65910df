part of growth

// Where the curve is straight at both ends of the ticks, what they add is at its extremes at the
// first and the last step.
proof fn changes_evenly(
  curve: Repeating,
  ticks: Int,
  tick: Int,
  now: Stretch,
  later: Stretch,
  step: Int,
) {
  require curve.has_stretch(tick, now), curve.has_stretch(tick + ticks, later)
  require 1 <= step <= min(now.ticks, later.ticks)

  spec first = growth(curve, ticks, tick)
  spec last = growth(curve, ticks, tick + step)
  claim last == later.work - now.work + (later.slope - now.slope) * step
  claim every t in tick..=tick + step {
    min(first, last) <= growth(curve, ticks, t) <= max(first, last)
  } by {
    prove growth(curve, ticks, t) == first + (later.slope - now.slope) * (t - tick)
  }
}

proof fn one_period_is_enough(curve: Repeating, ticks: Int, from: Int, most: Int, tick: Int) {
  require ticks >= 0, from <= curve.start, from <= tick
  require every t in from..=curve.line.end { growth(curve, ticks, t) <= most }
  claim growth(curve, ticks, tick) <= most
  decreases tick - from

  if tick > curve.line.end {
    one_period_is_enough(curve, ticks, from, most, tick - curve.period)
  }
}
