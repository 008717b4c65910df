// Min-plus deconvolution: at each tick t, the greatest f(t + u) - g(u) over all the waits u.
//
// One wait gives f, shifted earlier and lower, and the deconvolution is the maximum of those
// curves. The maximum for a range of waits is called a window, as in convolution.stet. It's stored
// less the lead that f has at its first wait, which keeps it small, and never negative.

part proofs/deconvolution

import ./crossing { first_above }
import ./growth { cycles_in, growth, never_grows_less, plainly_never_grows_less }
import ./overflow { Overflow, narrow }
import ./plan { Known, Plan, comes_again }
import ./pointwise { is_higher_of, maximum, with_tail_of }
import ./polyline { Polyline }
import ./repeating { Repeating, Tick }

// How far f leads g after u ticks, if it has a head start of t more.
pub spec fn excess(f: Repeating, g: Repeating, t: Int, u: Int) -> Int {
  f.value(t + u) - g.value(u)
}

// No wait gives more than `most`, and some wait gives that.
pub spec fn is_greatest(most: Int, f: Repeating, g: Repeating, t: Int) -> Bool {
  (every u: Tick {
    if u.n >= 0 { excess(f, g, t, u.n) <= most }
  }) and any u: Tick { u.n >= 0 and excess(f, g, t, u.n) == most }
}

// Returns the deconvolution from tick 1 on, and 0 at tick 0.
pub fn deconvolution(f: Repeating, g: Repeating) -> Repeating fails Overflow {
  proved require not f.is_faster(g), f.value(0) == 0, g.value(0) == 0
  claim if succeeds { result.value(0) == 0 }
  claim if succeeds {
    every t: Tick {
      if t.n >= 1 { is_greatest(result.value(t.n), f, g, t.n) }
    }
  }

  // These laps of g pass f's opening and then a common period, and longer waits only give less.
  laps = f.start + f.period
  spec to = g.start + laps * g.period
  first_lap = window(f, g, g.start, g.line.end)
  var best = repeated(first_lap, laps, g.period, g.gain)
  proof laps_make_a_window(best, first_lap, f, g, laps)
  if g.start > 0 {
    best = maximum(window(f, g, 0, g.start), best, lead_gained(f, g, 0, g.start))
  }

  prove every t: Tick {
    if t.n >= 1 { is_greatest(best.value(t.n), f, g, t.n) }
  } by {
    window_is_enough(f, g, t.n, to)
  }

  from_zero(best)
}

// Returns the most that f leads by at the waits in from..to, less its lead at `from`.
fn window(f: Repeating, g: Repeating, from: Int, to: Int) -> Repeating fails Overflow {
  require 0 <= from < to <= g.line.end
  claim terminates
  claim if succeeds { result.is_in_step(f) and is_window(result, f, g, from, to) }

  // A wait may pass all of f's opening, so a window need only have the runs of its cycle.
  cycle_runs = f.line.corners[f.line.corner_before(f.start)..].size
  var plan = Plan(g, from, to, other_runs: cycle_runs)
  planned_window(f, g, from, to, edit plan)
}

fn planned_window(f: Repeating, g: Repeating, from: Int, to: Int, edit plan: Plan) -> Repeating
    fails Overflow {
  require 0 <= from < to <= g.line.end
  proved require keeps_windows(plan, f, g)
  decreases to - from
  claim terminates
  claim if succeeds { result.is_in_step(f) and is_window(result, f, g, from, to) }
  claim if succeeds { keeps_windows(plan, f, g) }

  first = g.line.corner_before(from)
  last = g.line.corner_before(to - 1)
  if first == last {
    proof polyline.run_is_straight(g.line, first)
    one_wait = f.after(from)
    all_waits = repeated(one_wait, to - from, 1, g.line.corners[first].slope)
    proof run_makes_a_window(all_waits, one_wait, f, g, first, from, to)
    return all_waits
  }

  cut = plan.cut(g, from, to, first, last)
  if plan.spend_use(g, from, to, cut) is some(known) { return moved(known, f, g, from, to) }

  // allow(deep-input): the depth is a few times the log of the corners, plus the plan's rounds.
  early = planned_window(f, g, from, cut.tick, edit plan)
  ticks = cut.tick - from
  whole = if plainly_never_grows_less(g, from, to, ticks, f, since: from) {
    // g never grows less than f in that many ticks, so it never gives more to wait them too.
    proof early_waits_are_enough(early, f, g, from, cut.tick, to)
    early
  } else if cut.repeats > 1 {
    all = repeated(early, cut.repeats, ticks, g.work_between(from, cut.tick))
    prove every t: Tick {
      if t.n >= 0 {
        all.value(t.n) + excess(f, g, 0, from) == most_excess(f, g, t.n, from, to)
      }
    } by {
      repeats_make_a_window(early, f, g, from, to, cut.repeats, ticks, growth(g, ticks, from), t.n)
    }

    all
  } else {
    late = planned_window(f, g, cut.tick, to, edit plan)
    both = maximum(early, late, lead_gained(f, g, from, cut.tick))
    proof windows_join(both, early, late, f, g, from, cut.tick, to)
    both
  }

  plan.keep(from, to, cut, whole)
  whole
}

// Returns the window of from..to, given that of an earlier part of g with the same slopes.
fn moved(known: Known, f: Repeating, g: Repeating, from: Int, to: Int) -> Repeating fails Overflow {
  proved require from < to, comes_again(g, known, from, to)
  proved require is_window(known.window, f, g, known.from, known.to)
  claim terminates
  claim if succeeds {
    result.is_in_step(known.window) and is_window(result, f, g, from, to)
  }

  shift = from - known.from
  base = narrow(known.window.at(shift) - (f.at(from) - f.at(known.from)))
  again = known.window.after(shift).shifted(0, base)
  prove every t: Tick {
    if t.n >= 0 {
      again.value(t.n) + excess(f, g, 0, from) == most_excess(f, g, t.n, from, to)
    }
  }

  again
}

fn lead_gained(f: Repeating, g: Repeating, from: Int, to: Int) -> Int fails Overflow {
  require 0 <= from <= to
  claim if succeeds { result == excess(f, g, 0, to) - excess(f, g, 0, from) }

  narrow((f.at(to) - f.at(from)) - (g.at(to) - g.at(from)))
}

// Returns the maximum of `count` repeats of a curve, each of which is `ticks` earlier and `work`
// lower than the one before it.
fn repeated(curve: Repeating, count: Int, ticks: Int, work: Int) -> Repeating fails Overflow {
  require count >= 1, ticks >= 1, work >= 0
  claim if succeeds {
    result.is_in_step(curve) and is_highest(result, curve, count, ticks, work)
  }

  var best = curve, done = 1
  while done < count {
    // `best` is the maximum of the first `done` repeats.
    invariant 1 <= done <= count and is_highest(best, curve, done, ticks, work)

    more = min(done, count - done)
    shift = narrow(i128(more) * ticks)
    earlier = best.after(shift)
    drop = narrow(i128(more) * work - best.at(shift))

    // If these repeats raise nothing, then neither will any that come after them.
    if first_above(earlier, best, 0, margin: drop) is none {
      prove every t: Tick {
        if t.n >= 0 { best.value(t.n) == highest(curve, count, ticks, work, t.n) }
      } by {
        no_later_repeat_is_higher(best, curve, done, more, count, ticks, work, t.n)
      }

      return best
    }

    prove every t: Tick {
      if t.n >= 0 {
        highest(curve, done + more, ticks, work, t.n)
          == max(best.value(t.n), earlier.value(t.n) - drop)
      }
    } by {
      repeats_join(best, curve, done, more, ticks, work, t.n)
    }

    best = maximum(best, earlier, narrow(-i128(drop)))
    done += more
  }

  best
}

// Returns the same curve, except that it's 0 at tick 0.
fn from_zero(take curve: Repeating) -> Repeating fails Overflow {
  claim if succeeds { result.value(0) == 0 }
  claim if succeeds {
    every t: Tick {
      if t.n >= 1 { result.value(t.n) == (old curve).value(t.n) }
    }
  }

  if curve.line.base == 0 { return curve }

  var line = Polyline.starting_at(0)
  line.extend(1, narrow(curve.at(1)))
  with_tail_of(curve, line)
}
