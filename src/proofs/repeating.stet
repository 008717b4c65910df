part of repeating

pub proof fn many_laps(f: Repeating, t: Int, laps: Int) {
  require t >= f.start, laps >= 0
  claim f.value(t + laps * f.period) == f.value(t) + laps * f.gain
  decreases laps

  if laps > 0 { many_laps(f, t + f.period, laps - 1) }
}

pub proof fn whole_laps(f: Repeating, t: Int, ticks: Int) {
  require t >= f.start, f.has_period(ticks)
  claim f.value(t + ticks) == f.value(t) + f.gain_in(ticks)

  many_laps(f, t, ticks / f.period)
}

pub proof fn slower_gains_less(f: Repeating, g: Repeating, ticks: Int) {
  require f.has_period(ticks), g.has_period(ticks)
  claim f.is_faster(g) == (f.gain_in(ticks) > g.gain_in(ticks))

  cross_multiply(f.gain, f.period, ticks / f.period, g.gain, g.period, ticks / g.period)
}

proof fn cross_multiply(c: Int, p: Int, m: Int, d: Int, q: Int, n: Int) {
  require p >= 1, q >= 1, m >= 1, m * p == n * q
  claim (c * q > d * p) == (m * c > n * d)
}

pub proof fn never_falls(f: Repeating, a: Int, b: Int) {
  require a <= b
  claim f.value(a) <= f.value(b)
  decreases (max(b, 0), b - a)

  if b <= f.line.end {
    polyline.line_never_falls(f.line, a, b)
  } else if a >= f.line.end {
    never_falls(f, a - f.period, b - f.period)
  } else {
    never_falls(f, a, f.line.end)
    never_falls(f, f.line.end, b)
  }
}

proof fn stretch_comes_again(f: Repeating, from: Int, stretch: Stretch, laps: Int, tick: Int) {
  require f.line.has_stretch(from, stretch), laps >= 0, laps == 0 or from >= f.start
  require tick == from + laps * f.period
  claim f.value(tick) == stretch.work + laps * f.gain
  claim every t in tick..=tick + stretch.ticks {
    f.value(t) == stretch.work + laps * f.gain + stretch.slope * (t - tick)
  } by {
    if laps > 0 { many_laps(f, from + (t - tick), laps) }
  }

  if laps > 0 { many_laps(f, from, laps) }
}

proof fn tail_is_straight(f: Repeating, tick: Int, slope: Int, ticks: Int) {
  require f.has_straight_tail(), tick >= f.start, f.value(tick + 1) == f.value(tick) + slope
  claim every t in tick..=tick + ticks { f.value(t) == f.value(tick) + slope * (t - tick) } by {
    follows_last_corner(f, tick)
  }
}

proof fn follows_last_corner(f: Repeating, t: Int) {
  require f.has_straight_tail(), t >= f.start

  spec last = f.line.corners[f.line.corners.size - 1]
  claim f.value(t) == last.work + last.slope * (t - last.tick)

  decreases t

  if t > f.line.end { follows_last_corner(f, t - f.period) }
}

// A copy that matches a curve for one period of its tail matches it from then on.
pub proof fn follows_forever(clone: Repeating, f: Repeating, from: Int, delay: Int, lift: Int) {
  require clone.period == f.period, clone.start >= from, clone.start - delay >= f.start
  require every t in from..=clone.line.end { clone.line.value(t) == f.value(t - delay) + lift }
  claim every t: Tick {
    if t.n >= from { clone.value(t.n) == f.value(t.n - delay) + lift }
  } by {
    follows_at(clone, f, from, delay, lift, t.n)
  }
}

proof fn follows_at(clone: Repeating, f: Repeating, from: Int, delay: Int, lift: Int, tick: Int) {
  require clone.period == f.period, clone.start >= from, clone.start - delay >= f.start
  require every t in from..=clone.line.end { clone.line.value(t) == f.value(t - delay) + lift }
  require tick >= from
  claim clone.value(tick) == f.value(tick - delay) + lift
  decreases tick - from

  if tick > clone.line.end { follows_at(clone, f, from, delay, lift, tick - f.period) }
}
