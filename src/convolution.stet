// Min-plus convolution: at each tick t, the least f(s) + g(t - s) over all the splits s.
//
// One split gives a shifted copy of g, and so the convolution is the minimum of such copies. The
// minimum for a range of splits is called a window here. Where f is straight, or repeats, the next
// window is a shifted copy of the last, so that n splits take only log n minimums.

import ./crossing { first_above }
import ./overflow { Overflow, narrow }
import ./pointwise { minimum }
import ./repeating { Repeating }

pub fn convolution(f: Repeating, g: Repeating) -> Repeating fails Overflow {
  if f.outpaces(g) { convolve_by_rate(f, g) } else { convolve_by_rate(g, f) }
}

// If a split is in both tails, it costs no more to move a common period from the fast curve to the
// slow one. So some cheapest split either gives the fast curve less than its opening and a common
// period, or gives the slow curve less than its opening.
fn convolve_by_rate(fast: Repeating, slow: Repeating) -> Repeating fails Overflow {
  first_lap = window(fast, slow, fast.start, fast.line.end)
  laps = Int(fast.common_period(slow) / fast.period)
  var best = repeated(first_lap, laps, fast.period, fast.gain)
  if fast.start > 0 { best = minimum(best, window(fast, slow, 0, fast.start)) }
  if slow.start > 0 { best = minimum(best, window(slow, fast, 0, slow.start)) }
  best
}

// Returns the cheapest of the splits that give f at least `from` ticks, and fewer than `to`.
fn window(f: Repeating, g: Repeating, from: Int, to: Int) -> Repeating fails Overflow {
  require 0 <= from < to <= f.line.end
  decreases to - from

  first = f.line.corner_before(from)
  last = f.line.corner_before(to - 1)
  if first == last {
    stretch = f.line.stretch_at(from)
    return repeated(g.shifted(from, Int(stretch.work)), to - from, 1, stretch.slope)
  }

  // Merging halves keeps most of the minimums short.
  middle = f.line.corners[(first + last + 1) / 2].tick
  minimum(window(f, g, from, middle), window(f, g, middle, to))
}

// Returns the minimum of `count` copies of a curve, each of which is `ticks` later and `work`
// higher than the one before it.
fn repeated(take curve: Repeating, count: Int, ticks: Int, work: Int) -> Repeating fails Overflow {
  require count >= 1, ticks >= 1, work >= 0

  // A curve never falls, so if the copies don't rise, the last of them is the lowest.
  if work == 0 { return curve.shifted(narrow(i128(count - 1) * ticks), 0) }

  var best = curve, done = 1
  while done < count {
    more = min(done, count - done)
    later = best.shifted(narrow(i128(more) * ticks), narrow(i128(more) * work))

    // If these copies lower nothing, then neither will any that come after them.
    if first_above(best, later, 0) is none { break }
    best = minimum(best, later)
    done += more
  }

  best
}
