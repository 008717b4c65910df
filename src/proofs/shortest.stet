part of shortest

spec fn growth(curve: Repeating, period: Int, t: Int) -> Int {
  opaque

  curve.value(t + period) - curve.value(t)
}

// Each stretch of `period` ticks that begins in from..=to adds the same work.
spec fn cycles_in(curve: Repeating, period: Int, from: Int, to: Int) -> Bool {
  every t in from..=to { growth(curve, period, t) == growth(curve, period, to) }
}

spec fn cycles_from(curve: Repeating, period: Int, from: Int) -> Bool {
  every t: Tick {
    if t.n >= from {
      growth(curve, period, t.n) == growth(curve, period, curve.line.end)
    }
  }
}

proof fn same_slopes_cycle(curve: Repeating, period: Int, tick: Int, now: Stretch, later: Stretch) {
  require curve.has_stretch(tick, now), curve.has_stretch(tick + period, later)
  claim if now.slope == later.slope {
    every t in tick..=tick + min(now.ticks, later.ticks) {
      growth(curve, period, t) == growth(curve, period, tick)
    }
  }
}

proof fn one_lap_shows_a_cycle(curve: Repeating, period: Int) {
  require period >= 1, cycles_in(curve, period, curve.start, curve.line.end)
  claim cycles_from(curve, period, curve.start)

  prove every t: Tick {
    if t.n >= curve.start {
      growth(curve, period, t.n) == growth(curve, period, curve.line.end)
    }
  } by {
    growth_repeats(curve, period, t.n)
  }
}

proof fn growth_repeats(curve: Repeating, period: Int, t: Int) {
  require period >= 1, cycles_in(curve, period, curve.start, curve.line.end), t >= curve.start
  claim growth(curve, period, t) == growth(curve, period, curve.line.end)
  decreases t

  if t > curve.line.end { growth_repeats(curve, period, t - curve.period) }
}

proof fn shorter_is_the_same(shorter: Repeating, curve: Repeating, tick: Int) {
  require cycles_from(curve, shorter.period, shorter.start)
  require every t in 0..=shorter.line.end { shorter.line.value(t) == curve.value(t) }
  claim shorter.value(tick) == curve.value(tick)
  decreases max(tick, 0)

  prove shorter.value(0) == curve.value(0)

  if tick > shorter.line.end { shorter_is_the_same(shorter, curve, tick - shorter.period) }
}
