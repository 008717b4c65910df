part of shortest

proof fn one_lap_shows_a_cycle(curve: Repeating, period: Int) {
  require period >= 1, cycles_in(curve, period, curve.start, curve.line.end)
  claim cycles_from(curve, period, curve.start)

  prove every t: Tick {
    if t.n >= curve.start {
      growth(curve, period, t.n) == growth(curve, period, curve.line.end)
    }
  } by {
    growth_repeats(curve, period, t.n)
  }
}

proof fn growth_repeats(curve: Repeating, period: Int, t: Int) {
  require period >= 1, cycles_in(curve, period, curve.start, curve.line.end), t >= curve.start
  claim growth(curve, period, t) == growth(curve, period, curve.line.end)
  decreases t

  if t > curve.line.end { growth_repeats(curve, period, t - curve.period) }
}

// If a curve repeats with two periods, each holds from where the other begins.
proof fn cycle_reaches_back(curve: Repeating, period: Int, from: Int, other: Int, earlier: Int) {
  require period >= 1, other >= 1
  require cycles_from(curve, period, from), cycles_from(curve, other, earlier)
  claim cycles_from(curve, period, earlier)

  prove every t: Tick {
    if t.n >= earlier { growth(curve, period, t.n) == growth(curve, period, from) }
  } by {
    growth_reaches_back(curve, period, from, other, earlier, t.n)
  }
}

proof fn growth_reaches_back(
  curve: Repeating,
  period: Int,
  from: Int,
  other: Int,
  earlier: Int,
  tick: Int,
) {
  require period >= 1, other >= 1, tick >= earlier
  require cycles_from(curve, period, from), cycles_from(curve, other, earlier)
  claim growth(curve, period, tick) == growth(curve, period, from)
  decreases max(from - tick, 0)

  if tick < from {
    growth_reaches_back(curve, period, from, other, earlier, tick + other)
  }
}

pub proof fn own_period_cycles(curve: Repeating) {
  claim cycles_from(curve, curve.period, curve.start)
  claim growth(curve, curve.period, curve.start) == curve.gain
}

spec fn agree(f: Repeating, g: Repeating) -> Bool {
  every t: Tick {
    if t.n >= 0 { f.value(t.n) == g.value(t.n) }
  }
}

proof fn cycle_is_shared(f: Repeating, g: Repeating, period: Int, from: Int) {
  require agree(f, g), period >= 1, from >= 0, cycles_from(f, period, from)
  claim cycles_from(g, period, from)
}

proof fn nothing_is_shorter(shorter: Repeating, curve: Repeating) {
  spec (start, period) = (shorter.start, shorter.period)

  require agree(shorter, curve), period == least_period(curve)
  require start == 0 or growth(curve, period, start - 1) != growth(curve, period, start)

  claim is_shortest(shorter)

  prove every other: Cycle {
    if other.start >= 0 and other.period >= 1 and cycles_from(shorter, other.period, other.start) {
      other.start >= start and other.period >= period
    }
  } by {
    // The two agree, so any cycle of the shorter one is the curve's too.
    cycle_is_shared(shorter, curve, other.period, other.start)
    cycle_reaches_back(curve, other.period, other.start, period, curve.start)

    // The shortest period holds from wherever the other cycle begins, and it doesn't before
    // `start`.
    cycle_reaches_back(curve, period, curve.start, other.period, other.start)
  }
}

pub proof fn is_no_longer(curve: Repeating, other: Cycle) {
  require is_shortest(curve), other.start >= 0, other.period >= 1
  require cycles_from(curve, other.period, other.start)
  claim curve.start <= other.start and curve.period <= other.period
}

pub proof fn shortest_is_unique(f: Repeating, g: Repeating) {
  require is_shortest(f), is_shortest(g), agree(f, g)
  claim f == g

  own_period_cycles(f)
  own_period_cycles(g)
  cycle_is_shared(f, g, f.period, f.start)
  cycle_is_shared(g, f, g.period, g.start)
  is_no_longer(f, Cycle { start: g.start, period: g.period })
  is_no_longer(g, Cycle { start: f.start, period: f.period })
  prove every t in 0..=f.line.end { f.line.value(t) == g.line.value(t) } by {
    prove f.value(t) == g.value(t)
  }

  polyline.same_heights_are_equal(f.line, g.line)
}
