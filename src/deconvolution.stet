// Min-plus deconvolution: at each tick t, the greatest f(t + u) - g(u) over all the waits u.
//
// One wait gives a copy of f that's earlier and lower, and so the deconvolution is the maximum of
// such copies. The maximum for a range of waits is called a window, as in convolution.stet. It's
// stored less the lead that f has at its first wait, which keeps it small, and never negative.

import ./crossing { first_above }
import ./overflow { Overflow, narrow }
import ./pointwise { maximum, with_tail_of }
import ./polyline { Polyline }
import ./repeating { Repeating, Tick }

// How far f leads g after u ticks, if it has a head start of t more.
pub spec fn excess(f: Repeating, g: Repeating, t: Int, u: Int) -> Int {
  f.value(t + u) - g.value(u)
}

// No wait gives more than `most`, and some wait gives that.
pub spec fn is_greatest(most: Int, f: Repeating, g: Repeating, t: Int) -> Bool {
  (every u: Tick {
    if u.n >= 0 { excess(f, g, t, u.n) <= most }
  }) and any u: Tick { u.n >= 0 and excess(f, g, t, u.n) == most }
}

// Returns the deconvolution from tick 1 on, and 0 at tick 0.
pub fn deconvolution(f: Repeating, g: Repeating) -> Repeating fails Overflow {
  proved require not f.is_faster(g), f.value(0) == 0, g.value(0) == 0
  claim if succeeds { result.value(0) == 0 }
  claim if succeeds {
    every t: Tick {
      if t.n >= 1 { is_greatest(result.value(t.n), f, g, t.n) }
    }
  }

  // These laps of g pass f's opening and then a common period, and longer waits only give less.
  laps = f.start + f.period
  var best = repeated(window(f, g, g.start, g.line.end), laps, g.period, g.gain)
  if g.start > 0 {
    best = maximum(window(f, g, 0, g.start), best, lead_gained(f, g, 0, g.start))
  }

  from_zero(best)
}

// Returns the most that f leads by at the waits in from..to, less its lead at `from`.
fn window(f: Repeating, g: Repeating, from: Int, to: Int) -> Repeating fails Overflow {
  require 0 <= from < to <= g.line.end
  decreases to - from

  first = g.line.corner_before(from)
  last = g.line.corner_before(to - 1)
  if first == last {
    return repeated(f.after(from), to - from, 1, g.line.corners[first].slope)
  }

  middle = g.line.corners[(first + last + 1) / 2].tick

  // allow(deep-input): each call has half the corners, so the depth is the log of their number.
  maximum(window(f, g, from, middle), window(f, g, middle, to), lead_gained(f, g, from, middle))
}

fn lead_gained(f: Repeating, g: Repeating, from: Int, to: Int) -> Int fails Overflow {
  require from >= 0, to >= 0

  narrow((f.at(to) - f.at(from)) - (g.at(to) - g.at(from)))
}

// Returns the maximum of `count` copies of a curve, each of which is `ticks` earlier and `work`
// lower than the one before it.
fn repeated(curve: Repeating, count: Int, ticks: Int, work: Int) -> Repeating fails Overflow {
  require count >= 1, ticks >= 1, work >= 0

  var best = curve, done = 1
  while done < count {
    more = min(done, count - done)
    shift = narrow(i128(more) * ticks)
    earlier = best.after(shift)
    drop = narrow(i128(more) * work - best.at(shift))

    // If these copies raise nothing, then neither will any that come after them.
    if first_above(earlier, best, 0, margin: drop) is none { return best }

    best = maximum(best, earlier, narrow(-i128(drop)))
    done += more
  }

  best
}

// Returns the same curve, except that it's 0 at tick 0.
fn from_zero(take curve: Repeating) -> Repeating fails Overflow {
  if curve.line.base == 0 { return curve }

  var line = Polyline.starting_at(0)
  line.extend(1, narrow(curve.at(1)))
  with_tail_of(curve, line)
}
