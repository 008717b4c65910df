part of convolution

// The least that any of the first `count` repeats of a curve comes to at tick t.
spec fn lowest(curve: Repeating, count: Int, ticks: Int, work: Int, t: Int) -> Int {
  decreases max(count, 0)

  if count <= 1 { return curve.value(t) }
  min(curve.value(t), work + lowest(curve, count - 1, ticks, work, t - ticks))
}

spec fn is_lowest(best: Repeating, curve: Repeating, count: Int, ticks: Int, work: Int) -> Bool {
  every t: Tick { best.value(t.n) == lowest(curve, count, ticks, work, t.n) }
}

// The first `done` repeats and the same again, `more` repeats later, make up `done + more` of them.
proof fn repeats_join(curve: Repeating, done: Int, more: Int, ticks: Int, work: Int, t: Int) {
  require 1 <= more <= done
  claim lowest(curve, done + more, ticks, work, t) == min(
    lowest(curve, done, ticks, work, t),
    more * work + lowest(curve, done, ticks, work, t - more * ticks),
  )

  repeats_split(curve, more, done, ticks, work, t)
}

proof fn repeats_split(curve: Repeating, first: Int, rest: Int, ticks: Int, work: Int, t: Int) {
  require first >= 1, rest >= 1
  claim lowest(curve, first + rest, ticks, work, t) == min(
    lowest(curve, first, ticks, work, t),
    first * work + lowest(curve, rest, ticks, work, t - first * ticks),
  )
  decreases first

  if first > 1 {
    repeats_split(curve, first - 1, rest, ticks, work, t - ticks)
  }
}

proof fn last_repeat_is_lowest(curve: Repeating, count: Int, ticks: Int) {
  require count >= 1, ticks >= 1
  claim every t: Tick {
    lowest(curve, count, ticks, 0, t.n) == curve.value(t.n - (count - 1) * ticks)
  } by {
    last_repeat_is_lowest_at(curve, count, ticks, t.n)
  }
}

proof fn last_repeat_is_lowest_at(curve: Repeating, count: Int, ticks: Int, t: Int) {
  require count >= 1, ticks >= 1
  claim lowest(curve, count, ticks, 0, t) == curve.value(t - (count - 1) * ticks)
  decreases count

  if count > 1 {
    last_repeat_is_lowest_at(curve, count - 1, ticks, t - ticks)
    repeating.never_falls(curve, t - (count - 1) * ticks, t)
  }
}

proof fn no_later_repeat_is_lower(
  best: Repeating,
  later: Repeating,
  curve: Repeating,
  done: Int,
  more: Int,
  count: Int,
  ticks: Int,
  work: Int,
) {
  require 1 <= more <= done <= count, ticks >= 1, is_lowest(best, curve, done, ticks, work)
  require every t: Tick {
    later.value(t.n) == best.value(t.n - more * ticks) + more * work
  }

  require always_under(best, later, 0, 0, 0)
  claim is_lowest(best, curve, count, ticks, work)

  prove best.value(0) <= later.value(0)
  prove every t: Tick { best.value(t.n) == lowest(curve, count, ticks, work, t.n) } by {
    best_is_under_all(best, later, curve, done, more, count, ticks, work, t.n)
    if done < count { repeats_split(curve, done, count - done, ticks, work, t.n) }
  }
}

proof fn best_is_under_all(
  best: Repeating,
  later: Repeating,
  curve: Repeating,
  done: Int,
  more: Int,
  count: Int,
  ticks: Int,
  work: Int,
  tick: Int,
) {
  require 1 <= more <= done, count >= 1, is_lowest(best, curve, done, ticks, work)
  require every t: Tick {
    later.value(t.n) == best.value(t.n - more * ticks) + more * work
  }

  require every t: Tick { best.value(t.n) <= later.value(t.n) }
  claim best.value(tick) <= lowest(curve, count, ticks, work, tick)
  decreases count

  if count < done {
    repeats_split(curve, count, done - count, ticks, work, tick)
  } else if count > done {
    repeats_split(curve, more, count - more, ticks, work, tick)
    if more < done { repeats_split(curve, more, done - more, ticks, work, tick) }
    best_is_under_all(
      best,
      later,
      curve,
      done,
      more,
      count - more,
      ticks,
      work,
      tick - more * ticks,
    )
  }
}

proof fn windows_join(f: Repeating, g: Repeating, t: Int, from: Int, middle: Int, to: Int) {
  require from < middle < to
  claim least_cost(f, g, t, from, to)
    == min(least_cost(f, g, t, from, middle), least_cost(f, g, t, middle, to))
}

spec fn keeps_windows(plan: Plan, f: Repeating, g: Repeating) -> Bool {
  every _, known in plan.kept { is_window(known.window, f, g, known.from, known.to) }
}

proof fn window_comes_again(
  again: Repeating,
  known: Known,
  f: Repeating,
  g: Repeating,
  from: Int,
  to: Int,
) {
  spec shift = from - known.from
  spec work = growth(f, shift, known.from)

  require from < to, comes_again(f, known, from, to)
  require is_window(known.window, f, g, known.from, known.to)
  require every t: Tick { again.value(t.n) == known.window.value(t.n - shift) + work }

  claim is_window(again, f, g, from, to)

  prove every t: Tick { again.value(t.n) == least_cost(f, g, t.n, from, to) }
}

proof fn early_splits_are_enough(
  early: Repeating,
  f: Repeating,
  g: Repeating,
  from: Int,
  middle: Int,
  to: Int,
) {
  require from < middle < to, is_window(early, f, g, from, middle)
  require never_grows_less(f, from, to, middle - from, g, 0)
  claim is_window(early, f, g, from, to)

  prove every t: Tick { early.value(t.n) == least_cost(f, g, t.n, from, to) } by {
    split_moves_earlier(f, g, t.n, from, middle, to, best_split(f, g, t.n, from, to))
  }
}

proof fn split_moves_earlier(
  f: Repeating,
  g: Repeating,
  t: Int,
  from: Int,
  middle: Int,
  to: Int,
  s: Int,
) {
  require from < middle < to, from <= s < to, never_grows_less(f, from, to, middle - from, g, 0)
  claim least_cost(f, g, t, from, middle) <= cost(f, g, t, s)
  decreases s - from

  if s >= middle {
    (ticks, rest) = (middle - from, max(t - s, 0))
    split_moves_earlier(f, g, t, from, middle, to, s - ticks)
    repeating.never_falls(g, t - s + ticks, rest + ticks)
  }
}

proof fn repeats_make_a_window(
  first: Repeating,
  f: Repeating,
  g: Repeating,
  from: Int,
  to: Int,
  count: Int,
  ticks: Int,
  work: Int,
  t: Int,
) {
  require count >= 1, ticks >= 1, to == from + count * ticks
  require is_window(first, f, g, from, from + ticks)
  require cycles_in(f, ticks, from, to - ticks - 1), work == growth(f, ticks, from)
  claim lowest(first, count, ticks, work, t) == least_cost(f, g, t, from, to)
  decreases count

  if count > 1 {
    repeats_make_a_window(first, f, g, from, to - ticks, count - 1, ticks, work, t - ticks)
  }
}

proof fn run_makes_a_window(
  all: Repeating,
  one: Repeating,
  f: Repeating,
  g: Repeating,
  index: Int,
  from: Int,
  to: Int,
) {
  require from < to, f.line.run_has(index, from), f.line.run_has(index, to - 1)
  require every t: Tick { one.value(t.n) == g.value(t.n - from) + f.value(from) }
  require is_lowest(all, one, to - from, 1, f.line.corners[index].slope)
  claim is_window(all, f, g, from, to)

  corner = f.line.corners[index]
  polyline.run_is_straight(f.line, index)

  prove every t: Tick { all.value(t.n) == least_cost(f, g, t.n, from, to) } by {
    repeats_make_a_window(one, f, g, from, to, to - from, 1, corner.slope, t.n)
  }
}

proof fn laps_make_a_window(
  all: Repeating,
  one: Repeating,
  f: Repeating,
  g: Repeating,
  laps: Int,
  period: Int,
) {
  require f.has_period(period), laps == period / f.period, is_window(one, f, g, f.start, f.line.end)
  require is_lowest(all, one, laps, f.period, f.gain)
  claim is_window(all, f, g, f.start, f.start + period)

  prove every t: Tick {
    all.value(t.n) == least_cost(f, g, t.n, f.start, f.start + period)
  } by {
    repeats_make_a_window(one, f, g, f.start, f.start + period, laps, f.period, f.gain, t.n)
  }
}

// Giving f more than all the ticks is never cheaper than giving it all of them.
proof fn no_split_is_cheaper(f: Repeating, g: Repeating, t: Int, s: Int) {
  require t >= 0, s >= 0
  claim least_cost(f, g, t, 0, t + 1) <= cost(f, g, t, s)

  if s > t { repeating.never_falls(f, t, s) }
}

proof fn costs_commute(f: Repeating, g: Repeating, t: Int) {
  require t >= 0
  claim least_cost(f, g, t, 0, t + 1) == least_cost(g, f, t, 0, t + 1)
}

// The cheapest split in the three windows that are worked out.
spec fn least_in_windows(fast: Repeating, slow: Repeating, period: Int, t: Int) -> Int {
  laps = least_cost(fast, slow, t, fast.start, fast.start + period)
  either = if fast.start > 0 { min(laps, least_cost(fast, slow, t, 0, fast.start)) } else { laps }
  if slow.start > 0 { min(either, least_cost(slow, fast, t, 0, slow.start)) } else { either }
}

proof fn windows_are_enough(fast: Repeating, slow: Repeating, period: Int, t: Int) {
  require not slow.is_faster(fast), fast.has_period(period), slow.has_period(period), t >= 0
  claim least_in_windows(fast, slow, period, t) == least_cost(fast, slow, t, 0, t + 1)

  split_moves_into_a_window(fast, slow, period, t, best_split(fast, slow, t, 0, t + 1))
  costs_commute(fast, slow, t)
  no_split_is_cheaper(fast, slow, t, best_split(fast, slow, t, fast.start, fast.start + period))
}

proof fn split_moves_into_a_window(fast: Repeating, slow: Repeating, period: Int, t: Int, s: Int) {
  require not slow.is_faster(fast), fast.has_period(period), slow.has_period(period), 0 <= s <= t
  claim least_in_windows(fast, slow, period, t) <= cost(fast, slow, t, s)
  decreases s

  if t - s >= slow.start and s >= fast.start + period {
    split_moves_into_a_window(fast, slow, period, t, s - period)
    repeating.whole_laps(fast, s - period, period)
    repeating.slower_gains_less(slow, fast, period)
  }
}
