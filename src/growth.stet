// How much a curve grows in some number of ticks, wherever those begin. A convolution or a
// deconvolution can leave out the part of one curve that always grows by more than the other, and
// reuse its work on a part that repeats.

part proofs/growth

import ./polyline { Stretch }
import ./repeating { Repeating, Tick }

data GrowthRange { least: i128, most: i128 }

// The work that the `ticks` ticks after tick t add.
pub spec fn growth(curve: Repeating, ticks: Int, t: Int) -> Int {
  curve.value(t + ticks) - curve.value(t)
}

// The `ticks` ticks that lead up to any tick of f in from + ticks..to add at least as much as any
// that the other curve has from tick `since` on.
pub spec fn never_grows_less(
  f: Repeating,
  from: Int,
  to: Int,
  ticks: Int,
  other: Repeating,
  since: Int,
) -> Bool {
  every s in from..to - ticks {
    every t: Tick {
      if t.n >= since { growth(other, ticks, t.n) <= growth(f, ticks, s) }
    }
  }
}

// Whether that's plain from one pass over each curve.
pub fn plainly_never_grows_less(
  f: Repeating,
  from: Int,
  to: Int,
  ticks: Int,
  other: Repeating,
  since: Int,
) -> Bool {
  require 0 <= from < to, 1 <= ticks < to - from, since >= 0
  claim terminates
  claim if result { never_grows_less(f, from, to, ticks, other, since) }

  first = min(since, other.start)
  most = growth_range(other, ticks, first, other.line.end)?.most else return false
  prove every t: Tick {
    if t.n >= first { growth(other, ticks, t.n) <= most }
  } by {
    one_period_is_enough(other, ticks, first, most, t.n)
  }

  growth_range(f, ticks, from, to - ticks - 1) is some(own) and own.least >= most
}

// Each stretch of `period` ticks that begins in from..=last adds the same work.
pub spec fn cycles_in(curve: Repeating, period: Int, from: Int, last: Int) -> Bool {
  every t in from..=last { growth(curve, period, t) == growth(curve, period, last) }
}

// Whether that's plain from one pass over the curve.
pub fn plainly_cycles_in(curve: Repeating, period: Int, from: Int, last: Int) -> Bool {
  require period >= 1, 0 <= from <= last
  claim terminates
  claim if result { cycles_in(curve, period, from, last) }

  growth_range(curve, period, from, last) is some(found) and found.least == found.most
}

// Returns the least and the most that `ticks` ticks add, if they begin in from..=last. It gives up
// where a long run lines up with many laps of the tail, as that would take a visit to each.
fn growth_range(curve: Repeating, ticks: Int, from: Int, last: Int) -> GrowthRange? {
  require ticks >= 0, 0 <= from <= last
  claim terminates
  claim if result is some(found) {
    every t in from..=last { found.least <= growth(curve, ticks, t) <= found.most }
  }

  var hint: Size = 0, later_hint: Size = 0
  first = curve.stretch_near(from, edit later_hint, ahead: ticks).work - curve.at(from)
  var tick = from, least = first, most = first
  for _ in 0..=4 * curve.line.corners.size {
    invariant from <= tick <= last
    invariant every t in from..=tick { least <= growth(curve, ticks, t) <= most }

    if tick == last { return GrowthRange { least, most } }
    now = curve.stretch_near(tick, edit hint)
    later = curve.stretch_near(tick, edit later_hint, ahead: ticks)
    step = min(min(now.ticks, later.ticks), last - tick)
    work = later.work - now.work + i128(later.slope - now.slope) * step
    proof changes_evenly(curve, ticks, tick, now, later, step)
    (tick, least, most) = (tick + step, min(least, work), max(most, work))
  }

  none
}
