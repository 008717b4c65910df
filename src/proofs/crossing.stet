part of crossing

proof fn lines_cross(
  f: Repeating,
  g: Repeating,
  margin: Int,
  wait: Int,
  tick: Int,
  low: Stretch,
  high: Stretch,
  ticks: Int,
) {
  require f.has_stretch(tick, low), g.has_stretch(tick + wait, high)
  require 1 <= ticks <= min(low.ticks, high.ticks), low.work <= high.work + margin

  spec room = high.work + margin - low.work
  spec closing = low.slope - high.slope
  claim if closing * ticks <= room { stays_under(f, g, margin, wait, tick, tick + ticks) }
  claim if closing * ticks > room {
    closing > 0
      and 0 <= room / closing < ticks
      and stays_under(f, g, margin, wait, tick, tick + room / closing + 1)
      and f.value(tick + room / closing + 1) > g.value(tick + room / closing + 1 + wait) + margin
  }
}

proof fn leap_is_safe(f: Repeating, g: Repeating, margin: Int, wait: Int, from: Int, to: Int) {
  require f.value(to) <= g.value(from + wait) + margin
  claim stays_under(f, g, margin, wait, from, to)

  prove every t in from..to { f.value(t) <= g.value(t + wait) + margin } by {
    repeating.never_falls(f, t, to)
    repeating.never_falls(g, from + wait, t + wait)
  }
}

proof fn slants_keep_apart(
  f: Repeating,
  g: Repeating,
  low: Slant,
  high: Slant,
  margin: Int,
  wait: Int,
  from: Int,
  to: Int,
) {
  require every t in from..=to { low.is_over(f, t) and high.is_under(g, t + wait) }
  claim if clears(low, high, margin, wait, from) and clears(low, high, margin, wait, to) {
    stays_under(f, g, margin, wait, from, to)
  }

  if clears(low, high, margin, wait, from) and clears(low, high, margin, wait, to) {
    prove every t in from..to { f.value(t) <= g.value(t + wait) + margin } by {
      slant.clear_between(low, high, margin, wait, from, to, t)
      slant.curves_are_clear(f, g, low, high, margin, wait, t)
    }
  }
}

proof fn one_lap_is_enough(
  f: Repeating,
  g: Repeating,
  margin: Int,
  wait: Int,
  from: Int,
  settled: Int,
  end: Int,
) {
  require not f.is_faster(g), settled >= max(from, max(f.start, g.start - wait))
  require f.has_period(end - settled), g.has_period(end - settled)
  claim if stays_under(f, g, margin, wait, from, end) { always_under(f, g, margin, wait, from) }

  if stays_under(f, g, margin, wait, from, end) {
    prove every t: Tick {
      if t.n >= settled { f.value(t.n) <= g.value(t.n + wait) + margin }
    } by {
      under_after_laps(f, g, margin, wait, settled, end - settled, t.n)
    }
  }
}

proof fn under_after_laps(
  f: Repeating,
  g: Repeating,
  margin: Int,
  wait: Int,
  settled: Int,
  lap: Int,
  t: Int,
) {
  require not f.is_faster(g), t >= settled >= max(f.start, g.start - wait)
  require f.has_period(lap),
    g.has_period(lap),
    stays_under(f, g, margin, wait, settled, settled + lap)
  claim f.value(t) <= g.value(t + wait) + margin
  decreases t

  if t >= settled + lap {
    under_after_laps(f, g, margin, wait, settled, lap, t - lap)
    repeating.whole_laps(f, t - lap, lap)
    repeating.slower_gains_less(f, g, lap)
  }
}

proof fn bands_part(
  f: Repeating,
  g: Repeating,
  margin: Int,
  wait: Int,
  f_band: Band,
  g_band: Band,
  tick: Int,
) {
  spec from = max(tick, max(f.start, g.start - wait))
  spec loss = g.gain * f.period - f.gain * g.period
  spec lifted = g_band.bottom + margin * g.period + wait * g.gain

  require f_band == f.band, g_band == g.band, loss >= 0
  require tick * loss >= f_band.top * g.period - lifted * f.period

  claim always_under(f, g, margin, wait, from)

  prove every t: Tick {
    if t.n >= from { f.value(t.n) <= g.value(t.n + wait) + margin }
  } by {
    slant.band_holds_at(f, t.n)
    slant.band_holds_at(g, t.n + wait)
    mul_monotonic(slant.offset_at(f, t.n), f_band.top, g.period)
    mul_monotonic(g_band.bottom, slant.offset_at(g, t.n + wait), f.period)
  }
}
