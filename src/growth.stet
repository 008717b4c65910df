// How much a curve grows in some number of ticks, wherever those begin. A convolution or a
// deconvolution can leave out the part of one curve that always grows by more than the other, and
// reuse its work on a part that repeats.

part proofs/growth

import ./polyline { Stretch }
import ./repeating { Repeating, Tick }

data Growth { least: i128, most: i128 }

// The work that the `ticks` ticks after tick t add.
pub spec fn added(curve: Repeating, ticks: Int, t: Int) -> Int {
  curve.value(t + ticks) - curve.value(t)
}

// The `ticks` ticks that lead up to any tick of f in from + ticks..to add at least as much as any
// that the other curve has from tick `since` on.
pub spec fn always_adds_more(
  f: Repeating,
  from: Int,
  to: Int,
  ticks: Int,
  other: Repeating,
  since: Int,
) -> Bool {
  every s in from..to - ticks {
    every t: Tick {
      if t.n >= since { added(other, ticks, t.n) <= added(f, ticks, s) }
    }
  }
}

// Whether that's plain from one pass over each curve.
pub fn outgrows(
  f: Repeating,
  from: Int,
  to: Int,
  ticks: Int,
  other: Repeating,
  since: Int,
) -> Bool {
  require 0 <= from < to, 1 <= ticks < to - from, since >= 0
  claim terminates
  claim if result { always_adds_more(f, from, to, ticks, other, since) }

  first = min(since, other.start)
  most = growth(other, ticks, first, other.line.end)?.most else return false
  prove every t: Tick {
    if t.n >= first { added(other, ticks, t.n) <= most }
  } by {
    one_period_is_enough(other, ticks, first, most, t.n)
  }

  growth(f, ticks, from, to - ticks - 1) is some(own) and own.least >= most
}

// Over from..to, the curve grows by `work` in every `ticks` ticks.
pub spec fn is_even(curve: Repeating, from: Int, to: Int, ticks: Int, work: Int) -> Bool {
  every t in from..to - ticks { curve.value(t + ticks) == curve.value(t) + work }
}

pub fn repeats_in(curve: Repeating, from: Int, to: Int, ticks: Int) -> Bool {
  require 0 <= from < to, 1 <= ticks < to - from
  claim terminates
  claim if result { is_even(curve, from, to, ticks, added(curve, ticks, from)) }

  growth(curve, ticks, from, to - ticks - 1) is some(found) and found.least == found.most
}

// Returns the least and the most that `ticks` ticks add, if they begin in from..=last. It gives up
// where a long run lines up with many laps of the tail, as that would take a visit to each.
fn growth(curve: Repeating, ticks: Int, from: Int, last: Int) -> Growth? {
  require ticks >= 0, 0 <= from <= last
  claim terminates
  claim if result is some(found) {
    every t in from..=last { found.least <= added(curve, ticks, t) <= found.most }
  }

  var hint: Size = 0, later_hint: Size = 0
  first = curve.stretch_near(from, edit later_hint, ahead: ticks).work - curve.at(from)
  var tick = from, least = first, most = first
  for _ in 0..=4 * curve.line.corners.size {
    invariant from <= tick <= last
    invariant every t in from..=tick { least <= added(curve, ticks, t) <= most }

    if tick == last { return Growth { least, most } }
    now = curve.stretch_near(tick, edit hint)
    later = curve.stretch_near(tick, edit later_hint, ahead: ticks)
    step = min(min(now.ticks, later.ticks), last - tick)
    work = later.work - now.work + i128(later.slope - now.slope) * step
    proof changes_evenly(curve, ticks, tick, now, later, step)
    (tick, least, most) = (tick + step, min(least, work), max(most, work))
  }

  none
}
