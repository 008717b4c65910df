part of slant

spec fn offset_at(curve: Repeating, t: Int) -> Int {
  curve.value(t) * curve.period - t * curve.gain
}

proof fn band_holds_at(curve: Repeating, tick: Int) {
  require tick >= curve.start
  claim curve.band.bottom <= offset_at(curve, tick) <= curve.band.top
  claim curve.band.top + curve.gain * tick <= (tick + 1) * Int.max_value() * curve.period
  decreases tick

  band.band_is_in_range(curve.band, curve.line, curve.period, curve.gain)
  if tick > curve.line.end { band_holds_at(curve, tick - curve.period) }
}

proof fn edge_follows_tail(curve: Repeating, line: Slant) {
  require line.gain == curve.gain, line.period == curve.period
  claim if line.scaled(0) == curve.band.top { line.is_ceiling_of(curve) }
  claim if line.scaled(0) == curve.band.bottom { line.is_floor_of(curve) }

  band.band_is_narrow(curve.band, curve.line, curve.period, curve.gain)
  prove every t: Tick {
    if t.n >= curve.start {
      curve.band.bottom <= offset_at(curve, t.n) <= curve.band.top
        and curve.band.top + curve.gain * t.n <= (t.n + 1) * Int.max_value() * curve.period
    }
  } by {
    band_holds_at(curve, t.n)
  }
}

proof fn whole_part_is_in_range(slant: Slant, t: Int) {
  require t >= 0, slant.is_in_range(t)
  claim slant.whole + (slant.carry + t * slant.gain) / slant.period <= (t + 1) * Int.max_value()
}

// Two lines that are clear at both ends of a range are clear all through it.
pub proof fn clear_between(
  low: Slant,
  high: Slant,
  margin: Int,
  wait: Int,
  from: Int,
  to: Int,
  t: Int,
) {
  require from <= t <= to
  require clears(low, high, margin, wait, from), clears(low, high, margin, wait, to)
  claim clears(low, high, margin, wait, t) by {
    cases low.gain * high.period <= high.gain * low.period
  }
}

pub proof fn curves_are_clear(
  f: Repeating,
  g: Repeating,
  low: Slant,
  high: Slant,
  margin: Int,
  wait: Int,
  t: Int,
) {
  require low.is_over(f, t), high.is_under(g, t + wait), clears(low, high, margin, wait, t)
  claim f.value(t) <= g.value(t + wait) + margin
}
