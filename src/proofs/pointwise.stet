part of pointwise

// The result's period is one of both curves, in both of their tails.
spec fn laps_both(joined: Repeating, f: Repeating, g: Repeating) -> Bool {
  f.has_period(joined.period)
    and g.has_period(joined.period)
    and joined.start >= max(f.start, g.start)
}

proof fn lap_of_all(joined: Repeating, f: Repeating, g: Repeating, t: Int) {
  require laps_both(joined, f, g), t >= joined.start
  claim joined.value(t + joined.period) == joined.value(t) + joined.gain
  claim f.value(t + joined.period) == f.value(t) + f.gain_in(joined.period)
  claim g.value(t + joined.period) == g.value(t) + g.gain_in(joined.period)

  repeating.whole_laps(f, t, joined.period)
}

proof fn sum_never_falls(f: Repeating, g: Repeating, a: Int, b: Int) {
  require a <= b
  claim f.value(a) + g.value(a) <= f.value(b) + g.value(b)

  repeating.never_falls(f, a, b)
  repeating.never_falls(g, a, b)
}

proof fn sum_repeats(both: Repeating, f: Repeating, g: Repeating, tick: Int) {
  require laps_both(both, f, g)
  require every t in 0..=both.line.end { both.line.value(t) == f.value(t) + g.value(t) }
  claim both.value(tick) == f.value(tick) + g.value(tick)
  decreases max(tick, 0)

  prove both.value(0) == f.value(0) + g.value(0)

  if tick > both.line.end {
    sum_repeats(both, f, g, tick - both.period)
    lap_of_all(both, f, g, both.start)
  }
}

proof fn minimum_repeats(lower: Repeating, f: Repeating, g: Repeating, tick: Int) {
  require laps_both(lower, f, g), not f.is_faster(g), not g.is_faster(f)
  require every t in 0..=lower.line.end { lower.line.value(t) == min(f.value(t), g.value(t)) }
  claim lower.value(tick) == min(f.value(tick), g.value(tick))
  decreases max(tick, 0)

  prove lower.value(0) == min(f.value(0), g.value(0))

  if tick > lower.line.end {
    minimum_repeats(lower, f, g, tick - lower.period)
    repeating.slower_gains_less(f, g, lower.period)
    repeating.slower_gains_less(g, f, lower.period)
    lap_of_all(lower, f, g, lower.start)
    lap_of_all(lower, f, g, tick - lower.period)
  }
}

// A line that has followed the higher curve for a period of its tail follows it from then on.
proof fn maximum_repeats(higher: Repeating, f: Repeating, g: Repeating, lift: Int, tick: Int) {
  require f.is_in_step(g), higher.period == f.period, settles_by(f, g, lift, higher.start)
  require every t in 0..=higher.line.end {
    higher.line.value(t) == max(f.value(t), g.value(t) + lift)
  }

  claim higher.gain == f.gain and higher.value(tick) == max(f.value(tick), g.value(tick) + lift)
  decreases max(tick, 0)

  prove higher.value(0) == max(f.value(0), g.value(0) + lift)

  maximum_laps(f, g, lift, higher.start, higher.start)
  if tick > higher.line.end { maximum_repeats(higher, f, g, lift, tick - f.period) }
}

// From tick `start` on, each curve either is in its tail, or stays under the other one's.
spec fn settles_by(f: Repeating, g: Repeating, lift: Int, start: Int) -> Bool {
  start >= max(f.start, g.start)
    or (start >= f.start and always_under(g, f, -lift, 0, start))
    or (start >= g.start and always_under(f, g, lift, 0, start))
}

proof fn maximum_laps(f: Repeating, g: Repeating, lift: Int, start: Int, t: Int) {
  require f.is_in_step(g), settles_by(f, g, lift, start), t >= start
  claim max(f.value(t + f.period), g.value(t + f.period) + lift)
    == max(f.value(t), g.value(t) + lift) + f.gain
}
