// Min-plus convolution: at each tick t, the least f(s) + g(t - s) over all the splits s.
//
// One split gives g, shifted later and higher, and the convolution is the minimum of those curves.
// The minimum for a range of splits is called a window. Where f is straight, or repeats, the next
// window is the last one shifted, so that n splits take only log n minimums. The same goes for any
// part of f that has come before, which plan.stet finds.

part proofs/convolution

import ./crossing { always_under, first_above }
import ./growth { cycles_in, growth, never_grows_less, plainly_never_grows_less }
import ./overflow { Overflow, narrow }
import ./plan { Known, Plan, comes_again }
import ./pointwise { minimum }
import ./polyline
import ./repeating { Repeating, Tick }

// What t ticks come to when f gets s of them, and g gets the rest.
pub spec fn cost(f: Repeating, g: Repeating, t: Int, s: Int) -> Int { f.value(s) + g.value(t - s) }

// A split in from..to that costs no more than any other there.
pub spec fn best_split(f: Repeating, g: Repeating, t: Int, from: Int, to: Int) -> Int {
  opaque

  decreases max(to - from, 0)
  claim if from < to { from <= result < to }
  claim every s in from..to { cost(f, g, t, result) <= cost(f, g, t, s) }

  if to <= from + 1 { return from }
  earlier = best_split(f, g, t, from, to - 1)
  if cost(f, g, t, earlier) <= cost(f, g, t, to - 1) { earlier } else { to - 1 }
}

pub spec fn least_cost(f: Repeating, g: Repeating, t: Int, from: Int, to: Int) -> Int {
  cost(f, g, t, best_split(f, g, t, from, to))
}

pub spec fn is_convolution(joined: Repeating, f: Repeating, g: Repeating) -> Bool {
  every t: Tick {
    if t.n >= 0 { joined.value(t.n) == least_cost(f, g, t.n, 0, t.n + 1) }
  }
}

spec fn is_window(curve: Repeating, f: Repeating, g: Repeating, from: Int, to: Int) -> Bool {
  every t: Tick { curve.value(t.n) == least_cost(f, g, t.n, from, to) }
}

pub fn convolution(f: Repeating, g: Repeating) -> Repeating fails Overflow {
  claim if succeeds { is_convolution(result, f, g) }

  if f.outpaces(g) { convolve_by_rate(f, g) } else { convolve_by_rate(g, f) }
}

// If a split is in both tails, it costs no more to move a common period from the fast curve to the
// slow one. So some cheapest split either gives the fast curve less than its opening and a common
// period, or gives the slow curve less than its opening.
fn convolve_by_rate(fast: Repeating, slow: Repeating) -> Repeating fails Overflow {
  proved require not slow.is_faster(fast)
  claim if succeeds { is_convolution(result, fast, slow) }

  first_lap = window(fast, slow, fast.start, fast.line.end)
  period = fast.common_period(slow)
  laps = Int(period / fast.period)
  var best = repeated(first_lap, laps, fast.period, fast.gain)
  proof laps_make_a_window(best, first_lap, fast, slow, laps, period)
  if fast.start > 0 { best = minimum(best, window(fast, slow, 0, fast.start)) }
  if slow.start > 0 { best = minimum(best, window(slow, fast, 0, slow.start)) }
  prove every t: Tick {
    if t.n >= 0 { best.value(t.n) == least_cost(fast, slow, t.n, 0, t.n + 1) }
  } by {
    windows_are_enough(fast, slow, period, t.n)
  }

  best
}

// Returns the cheapest of the splits that give f at least `from` ticks, and fewer than `to`.
fn window(f: Repeating, g: Repeating, from: Int, to: Int) -> Repeating fails Overflow {
  require 0 <= from < to <= f.line.end
  claim terminates
  claim if succeeds { is_window(result, f, g, from, to) }

  var plan = Plan(f, from, to, other_runs: g.line.corners.size)
  planned_window(f, g, from, to, edit plan)
}

fn planned_window(f: Repeating, g: Repeating, from: Int, to: Int, edit plan: Plan) -> Repeating
    fails Overflow {
  require 0 <= from < to <= f.line.end
  proved require keeps_windows(plan, f, g)
  decreases to - from
  claim terminates
  claim if succeeds {
    is_window(result, f, g, from, to) and keeps_windows(plan, f, g)
  }

  first = f.line.corner_before(from)
  last = f.line.corner_before(to - 1)
  if first == last {
    corner = f.line.corners[first]
    proof polyline.run_is_straight(f.line, first)
    proof polyline.stays_in_range(f.line, from)
    one_split = g.shifted(from, Int(f.at(from)))
    all_splits = repeated(one_split, to - from, 1, corner.slope)
    proof run_makes_a_window(all_splits, one_split, f, g, first, from, to)
    return all_splits
  }

  cut = plan.cut(f, from, to, first, last)
  if plan.spend_use(f, from, to, cut) is some(known) {
    again = known.window.shifted(from - known.from, f.work_between(known.from, from))
    proof window_comes_again(again, known, f, g, from, to)
    return again
  }

  // allow(deep-input): the depth is a few times the log of the corners, plus the plan's rounds.
  early = planned_window(f, g, from, cut.tick, edit plan)
  ticks = cut.tick - from
  whole = if plainly_never_grows_less(f, from, to, ticks, g, since: 0) {
    // f never grows less than g in that many ticks, so it never costs more to give them to g.
    proof early_splits_are_enough(early, f, g, from, cut.tick, to)
    early
  } else if cut.repeats > 1 {
    all = repeated(early, cut.repeats, ticks, f.work_between(from, cut.tick))
    prove every t: Tick { all.value(t.n) == least_cost(f, g, t.n, from, to) } by {
      repeats_make_a_window(early, f, g, from, to, cut.repeats, ticks, growth(f, ticks, from), t.n)
    }

    all
  } else {
    late = planned_window(f, g, cut.tick, to, edit plan)
    both = minimum(early, late)
    prove every t: Tick { both.value(t.n) == least_cost(f, g, t.n, from, to) } by {
      windows_join(f, g, t.n, from, cut.tick, to)
    }

    both
  }

  plan.keep(from, to, cut, whole)
  whole
}

// Returns the minimum of `count` repeats of a curve, each of which is `ticks` later and `work`
// higher than the one before it.
fn repeated(curve: Repeating, count: Int, ticks: Int, work: Int) -> Repeating fails Overflow {
  require count >= 1, ticks >= 1, work >= 0
  claim if succeeds { is_lowest(result, curve, count, ticks, work) }

  // A curve never falls, so if the repeats don't rise, the last of them is the lowest.
  if work == 0 {
    proof last_repeat_is_lowest(curve, count, ticks)
    return curve.shifted(narrow(i128(count - 1) * ticks), 0)
  }

  var best = curve, done = 1
  while done < count {
    // `best` is the minimum of the first `done` repeats.
    invariant 1 <= done <= count and is_lowest(best, curve, done, ticks, work)

    more = min(done, count - done)
    later = best.shifted(narrow(i128(more) * ticks), narrow(i128(more) * work))

    // If these repeats lower nothing, then neither will any that come after them.
    if first_above(best, later, 0) is none {
      proof no_later_repeat_is_lower(best, later, curve, done, more, count, ticks, work)
      return best
    }

    prove every t: Tick {
      lowest(curve, done + more, ticks, work, t.n) == min(best.value(t.n), later.value(t.n))
    } by {
      repeats_join(curve, done, more, ticks, work, t.n)
    }

    best = minimum(best, later)
    done += more
  }

  best
}
