part of crossing

proof fn lines_cross(
  f: Repeating,
  g: Repeating,
  margin: Int,
  wait: Int,
  tick: Int,
  low: Stretch,
  high: Stretch,
  ticks: Int,
) {
  require f.has_stretch(tick, low), g.has_stretch(tick + wait, high)
  require 1 <= ticks <= min(low.ticks, high.ticks), low.work <= high.work + margin

  spec room = high.work + margin - low.work
  spec closing = low.slope - high.slope
  claim if closing * ticks <= room { stays_under(f, g, margin, wait, tick, tick + ticks) }
  claim if closing * ticks > room {
    closing > 0
      and 0 <= room / closing < ticks
      and stays_under(f, g, margin, wait, tick, tick + room / closing + 1)
      and f.value(tick + room / closing + 1) > g.value(tick + room / closing + 1 + wait) + margin
  }
}

proof fn leap_is_safe(f: Repeating, g: Repeating, margin: Int, wait: Int, from: Int, to: Int) {
  require f.value(to) <= g.value(from + wait) + margin
  claim stays_under(f, g, margin, wait, from, to)

  prove every t in from..to { f.value(t) <= g.value(t + wait) + margin } by {
    repeating.never_falls(f, t, to)
    repeating.never_falls(g, from + wait, t + wait)
  }
}

proof fn slants_keep_apart(
  f: Repeating,
  g: Repeating,
  low: Slant,
  high: Slant,
  margin: Int,
  wait: Int,
  from: Int,
  to: Int,
) {
  require every t in from..=to { low.is_over(f, t) and high.is_under(g, t + wait) }
  claim if clears(low, high, margin, wait, from) and clears(low, high, margin, wait, to) {
    stays_under(f, g, margin, wait, from, to)
  }

  if clears(low, high, margin, wait, from) and clears(low, high, margin, wait, to) {
    prove every t in from..to { f.value(t) <= g.value(t + wait) + margin } by {
      slant.clear_between(low, high, margin, wait, from, to, t)
    }
  }
}

pub proof fn one_lap_is_enough(
  f: Repeating,
  g: Repeating,
  margin: Int,
  wait: Int,
  from: Int,
  settled: Int,
  end: Int,
) {
  require not f.is_faster(g), settled >= max(from, max(f.start, g.start - wait))
  require f.has_period(end - settled), g.has_period(end - settled)
  claim if stays_under(f, g, margin, wait, from, end) { always_under(f, g, margin, wait, from) }

  if stays_under(f, g, margin, wait, from, end) {
    prove every t: Tick {
      if t.n >= settled { f.value(t.n) <= g.value(t.n + wait) + margin }
    } by {
      under_after_laps(f, g, margin, wait, settled, end - settled, t.n)
    }
  }
}

proof fn under_after_laps(
  f: Repeating,
  g: Repeating,
  margin: Int,
  wait: Int,
  settled: Int,
  lap: Int,
  t: Int,
) {
  require not f.is_faster(g), t >= settled >= max(f.start, g.start - wait)
  require f.has_period(lap),
    g.has_period(lap),
    stays_under(f, g, margin, wait, settled, settled + lap)
  claim f.value(t) <= g.value(t + wait) + margin
  decreases t

  if t >= settled + lap {
    under_after_laps(f, g, margin, wait, settled, lap, t - lap)
    repeating.whole_laps(f, t - lap, lap)
    repeating.slower_gains_less(f, g, lap)
  }
}

proof fn earlier_laps_are_clear(
  f: Repeating,
  g: Repeating,
  margin: Int,
  wait: Int,
  from: Int,
  start: Int,
  lap: Int,
) {
  require f.is_faster(g), start >= from >= max(f.start, g.start - wait)
  require f.has_period(lap), g.has_period(lap), stays_under(f, g, margin, wait, start, start + lap)
  claim stays_under(f, g, margin, wait, from, start + lap)
  decreases start - from

  if start > from {
    repeating.whole_laps(f, start - 1, lap)
    repeating.slower_gains_less(f, g, lap)
    earlier_laps_are_clear(f, g, margin, wait, from, start - 1, lap)
  }
}

proof fn parted_for_good(
  f: Repeating,
  g: Repeating,
  low: Slant,
  high: Slant,
  margin: Int,
  wait: Int,
  from: Int,
) {
  require not f.is_faster(g), from >= max(f.start, g.start), wait >= 0
  require low.is_ceiling_of(f), high.is_floor_of(g)
  claim if clears(low, high, margin, wait, from) { always_under(f, g, margin, wait, from) }

  if clears(low, high, margin, wait, from) {
    prove every t: Tick {
      if t.n >= from { f.value(t.n) <= g.value(t.n + wait) + margin }
    } by {
      mul_monotonic(f.gain * g.period, g.gain * f.period, t.n - from)
      slant.curves_are_clear(f, g, low, high, margin, wait, t.n)
    }
  }
}

proof fn a_lead_is_clear(
  f: Repeating,
  g: Repeating,
  low: Slant,
  high: Slant,
  margin: Int,
  wait: Int,
  tick: Int,
) {
  require tick >= max(f.start, g.start), wait >= 0
  require low.is_ceiling_of(f), high.is_floor_of(g)
  claim if margin >= 0 and g.value(tick) - f.value(tick) >= f.gain + g.gain {
    clears(low, high, margin, wait, tick)
  }

  repeating.never_falls(g, tick, tick + wait)
  mul_monotonic(low.scaled(tick), (f.value(tick) + f.gain) * f.period, g.period)
  mul_monotonic((g.value(tick + wait) - g.gain) * g.period, high.scaled(tick + wait), f.period)
}
