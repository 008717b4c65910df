part of deconvolution

// A wait in from..to that gives no less than any other there.
spec fn worst_wait(f: Repeating, g: Repeating, t: Int, from: Int, to: Int) -> Int {
  opaque

  decreases max(to - from, 0)
  claim if from < to { from <= result < to }
  claim every u in from..to { excess(f, g, t, result) >= excess(f, g, t, u) }

  if to <= from + 1 { return from }
  earlier = worst_wait(f, g, t, from, to - 1)
  if excess(f, g, t, earlier) >= excess(f, g, t, to - 1) { earlier } else { to - 1 }
}

spec fn most_excess(f: Repeating, g: Repeating, t: Int, from: Int, to: Int) -> Int {
  excess(f, g, t, worst_wait(f, g, t, from, to))
}

spec fn is_window(curve: Repeating, f: Repeating, g: Repeating, from: Int, to: Int) -> Bool {
  every t: Tick {
    if t.n >= 0 {
      curve.value(t.n) + excess(f, g, 0, from) == most_excess(f, g, t.n, from, to)
    }
  }
}

// The most that any of the first `count` repeats of a curve comes to at tick t.
spec fn highest(curve: Repeating, count: Int, ticks: Int, work: Int, t: Int) -> Int {
  decreases max(count, 0)

  if count <= 1 { return curve.value(t) }
  max(curve.value(t), highest(curve, count - 1, ticks, work, t + ticks) - work)
}

spec fn is_highest(best: Repeating, curve: Repeating, count: Int, ticks: Int, work: Int) -> Bool {
  every t: Tick {
    if t.n >= 0 { best.value(t.n) == highest(curve, count, ticks, work, t.n) }
  }
}

proof fn repeats_split(curve: Repeating, first: Int, rest: Int, ticks: Int, work: Int, t: Int) {
  require first >= 1, rest >= 1
  claim highest(curve, first + rest, ticks, work, t) == max(
    highest(curve, first, ticks, work, t),
    highest(curve, rest, ticks, work, t + first * ticks) - first * work,
  )
  decreases first

  if first > 1 {
    repeats_split(curve, first - 1, rest, ticks, work, t + ticks)
  }
}

// The first `done` repeats and the same again, `more` repeats on, make up `done + more` of them.
proof fn repeats_join(
  best: Repeating,
  curve: Repeating,
  done: Int,
  more: Int,
  ticks: Int,
  work: Int,
  tick: Int,
) {
  require 1 <= more <= done, ticks >= 1, tick >= 0, is_highest(best, curve, done, ticks, work)
  claim highest(curve, done + more, ticks, work, tick)
    == max(best.value(tick), best.value(tick + more * ticks) - more * work)

  repeats_split(curve, more, done, ticks, work, tick)
  if more < done { repeats_split(curve, more, done - more, ticks, work, tick) }
  repeats_split(curve, done, more, ticks, work, tick)
}

proof fn no_later_repeat_is_higher(
  best: Repeating,
  curve: Repeating,
  done: Int,
  more: Int,
  count: Int,
  ticks: Int,
  work: Int,
  tick: Int,
) {
  require 1 <= more <= done, count >= 1, ticks >= 1, tick >= 0
  require is_highest(best, curve, done, ticks, work)
  require every t: Tick {
    if t.n >= 0 {
      best.value(t.n + more * ticks) - more * work <= best.value(t.n)
    }
  }

  claim highest(curve, count, ticks, work, tick) <= best.value(tick)
  claim if count >= done { highest(curve, count, ticks, work, tick) == best.value(tick) }
  decreases count

  if count < done {
    repeats_split(curve, count, done - count, ticks, work, tick)
  } else if count > done {
    repeats_split(curve, done, count - done, ticks, work, tick)
    repeats_split(curve, more, count - more, ticks, work, tick)
    if more < done { repeats_split(curve, more, done - more, ticks, work, tick) }
    no_later_repeat_is_higher(
      best,
      curve,
      done,
      more,
      count - more,
      ticks,
      work,
      tick + more * ticks,
    )
  }
}

proof fn windows_join(
  both: Repeating,
  early: Repeating,
  late: Repeating,
  f: Repeating,
  g: Repeating,
  from: Int,
  middle: Int,
  to: Int,
) {
  require from < middle < to,
    is_window(early, f, g, from, middle),
    is_window(late, f, g, middle, to)
  require is_higher_of(both, early, late, excess(f, g, 0, middle) - excess(f, g, 0, from))
  claim is_window(both, f, g, from, to)
}

spec fn keeps_windows(plan: Plan, f: Repeating, g: Repeating) -> Bool {
  every _, known in plan.kept {
    known.window.is_in_step(f) and is_window(known.window, f, g, known.from, known.to)
  }
}

proof fn early_waits_are_enough(
  early: Repeating,
  f: Repeating,
  g: Repeating,
  from: Int,
  middle: Int,
  to: Int,
) {
  require from < middle < to, is_window(early, f, g, from, middle)
  require never_grows_less(g, from, to, middle - from, f, from)
  claim is_window(early, f, g, from, to)

  prove every t: Tick {
    if t.n >= 0 {
      most_excess(f, g, t.n, from, middle) == most_excess(f, g, t.n, from, to)
    }
  } by {
    wait_moves_earlier(f, g, t.n, from, middle, to, worst_wait(f, g, t.n, from, to))
  }
}

proof fn wait_moves_earlier(
  f: Repeating,
  g: Repeating,
  t: Int,
  from: Int,
  middle: Int,
  to: Int,
  u: Int,
) {
  require from < middle < to, from <= u < to, t >= 0
  require never_grows_less(g, from, to, middle - from, f, from)
  claim excess(f, g, t, u) <= most_excess(f, g, t, from, middle)
  decreases u - from

  if u >= middle {
    ticks = middle - from
    wait_moves_earlier(f, g, t, from, middle, to, u - ticks)
  }
}

proof fn repeats_make_a_window(
  first: Repeating,
  f: Repeating,
  g: Repeating,
  from: Int,
  to: Int,
  count: Int,
  ticks: Int,
  work: Int,
  t: Int,
) {
  require count >= 1, ticks >= 1, to == from + count * ticks, t >= 0
  require is_window(first, f, g, from, from + ticks)
  require cycles_in(g, ticks, from, to - ticks - 1), work == growth(g, ticks, from)
  claim highest(first, count, ticks, work, t) + excess(f, g, 0, from)
    == most_excess(f, g, t, from, to)
  decreases count

  if count > 1 {
    repeats_make_a_window(first, f, g, from, to - ticks, count - 1, ticks, work, t + ticks)
  }
}

proof fn run_makes_a_window(
  all: Repeating,
  one: Repeating,
  f: Repeating,
  g: Repeating,
  index: Int,
  from: Int,
  to: Int,
) {
  require from < to, g.line.run_has(index, from), g.line.run_has(index, to - 1)
  require every t: Tick {
    if t.n >= 0 { one.value(t.n) == f.value(from + t.n) - f.value(from) }
  }

  require is_highest(all, one, to - from, 1, g.line.corners[index].slope)
  claim is_window(all, f, g, from, to)

  polyline.run_is_straight(g.line, index)
  prove every t: Tick {
    if t.n >= 0 {
      all.value(t.n) + excess(f, g, 0, from) == most_excess(f, g, t.n, from, to)
    }
  } by {
    repeats_make_a_window(one, f, g, from, to, to - from, 1, g.line.corners[index].slope, t.n)
  }
}

proof fn laps_make_a_window(all: Repeating, one: Repeating, f: Repeating, g: Repeating, laps: Int) {
  require laps >= 1, is_window(one, f, g, g.start, g.line.end)
  require is_highest(all, one, laps, g.period, g.gain)
  claim is_window(all, f, g, g.start, g.start + laps * g.period)

  to = g.start + laps * g.period
  prove every t: Tick {
    if t.n >= 0 {
      all.value(t.n) + excess(f, g, 0, g.start) == most_excess(f, g, t.n, g.start, to)
    }
  } by {
    repeats_make_a_window(one, f, g, g.start, to, laps, g.period, g.gain, t.n)
  }
}

// Once a wait is in both tails, it gives no more than it would a common period sooner.
proof fn wait_moves_into_the_window(f: Repeating, g: Repeating, t: Int, to: Int, u: Int) {
  require not f.is_faster(g), to >= max(f.start, g.start) + f.period * g.period, t >= 0, u >= 0
  claim excess(f, g, t, u) <= most_excess(f, g, t, 0, to)
  decreases u

  if u >= to {
    sooner = u - f.period * g.period
    wait_moves_into_the_window(f, g, t, to, sooner)
    repeating.many_laps(f, t + sooner, g.period)
    repeating.many_laps(g, sooner, f.period)
  }
}

proof fn window_is_enough(f: Repeating, g: Repeating, t: Int, to: Int) {
  require not f.is_faster(g), to == g.start + (f.start + f.period) * g.period, t >= 0
  claim is_greatest(most_excess(f, g, t, 0, to), f, g, t)

  prove every u: Tick {
    if u.n >= 0 { excess(f, g, t, u.n) <= most_excess(f, g, t, 0, to) }
  } by {
    wait_moves_into_the_window(f, g, t, to, u.n)
  }
}
