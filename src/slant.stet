// Straight lines with fractional slopes. If one that's over a curve stays under one that's under
// another, then those curves don't cross, however many corners they have.

part proofs/slant

import ./band
import ./polyline { Stretch }
import ./repeating { Repeating, Tick }

// Its height at tick t is whole + (carry + gain * t) / period, with no rounding.
pub data Slant { whole: i128, carry: Int, gain: Int, period: Int }
  where 0 <= carry < period and gain >= 0

// The height times the period, which is a whole number.
pub spec fn Slant.scaled(self, t: Int) -> Int { @whole * @period + @carry + @gain * t }

pub spec fn Slant.is_over(self, curve: Repeating, t: Int) -> Bool {
  curve.value(t) * @period <= @scaled(t)
}

pub spec fn Slant.is_under(self, curve: Repeating, t: Int) -> Bool {
  @scaled(t) <= curve.value(t) * @period
}

// It's no higher than the steepest curve could be, so an i128 holds its height.
pub spec fn Slant.is_in_range(self, t: Int) -> Bool {
  @scaled(t) <= (t + 1) * Int.max_value() * @period
}

// It has the curve's rate, and is never further from its tail than the work of one cycle.
spec fn Slant.follows(self, curve: Repeating) -> Bool {
  @gain == curve.gain and @period == curve.period and every t: Tick {
    if t.n >= curve.start {
      @is_in_range(t.n)
        and -@gain * @period <= @scaled(t.n) - curve.value(t.n) * @period <= @gain * @period
    }
  }
}

pub spec fn Slant.is_ceiling_of(self, curve: Repeating) -> Bool {
  @follows(curve) and every t: Tick {
    if t.n >= curve.start { @is_over(curve, t.n) }
  }
}

pub spec fn Slant.is_floor_of(self, curve: Repeating) -> Bool {
  @follows(curve) and every t: Tick {
    if t.n >= curve.start { @is_under(curve, t.n) }
  }
}

// Returns a line that's over a curve for `ticks` ticks, given its stretch at the first of them.
// There's none if the curve bends in its opening.
pub fn over(curve: Repeating, stretch: Stretch, from: Int, ticks: Int) -> Slant? {
  require from >= 0
  proved require curve.has_stretch(from, stretch)
  claim if result is some(line) {
    every t in from..=from + ticks { line.is_over(curve, t) and line.is_in_range(t) }
  }

  if ticks <= stretch.ticks { return along(stretch, from) }
  if from >= curve.start { ceiling(curve) } else { none }
}

// The same for a line that's under it, where the first tick is `ahead` ticks after `from`.
pub fn under(curve: Repeating, stretch: Stretch, from: Int, ticks: Int, ahead: Int) -> Slant? {
  require from >= 0, ahead >= 0
  proved require curve.has_stretch(from + ahead, stretch)
  claim if result is some(line) {
    every t in from + ahead..=from + ahead + ticks {
      line.is_under(curve, t) and line.is_in_range(t)
    }
  }

  if ticks <= stretch.ticks { return along(stretch, from, ahead) }
  if from >= curve.start - ahead { floor(curve) } else { none }
}

fn along(stretch: Stretch, from: Int, ahead: Int = 0) -> Slant {
  require from >= 0, ahead >= 0, stretch.work >= 0, stretch.slope >= 0

  whole = stretch.work - (i128(from) + ahead) * stretch.slope
  Slant { whole, carry: 0, gain: stretch.slope, period: 1 }
}

// Returns the lowest line of the curve's rate that's over all of its tail.
pub fn ceiling(curve: Repeating) -> Slant {
  claim result.is_ceiling_of(curve)

  line = edge(curve, curve.band.top)
  proof edge_follows_tail(curve, line)
  line
}

// Returns the highest one that's under it.
pub fn floor(curve: Repeating) -> Slant {
  claim result.is_floor_of(curve)

  line = edge(curve, curve.band.bottom)
  proof edge_follows_tail(curve, line)
  line
}

fn edge(curve: Repeating, offset: i128) -> Slant {
  claim result.whole * curve.period + result.carry == offset
  claim result.gain == curve.gain and result.period == curve.period

  (whole, carry) = (offset.floor_div(curve.period), Int(offset.floor_mod(curve.period)))
  Slant { whole, carry, gain: curve.gain, period: curve.period }
}

// At tick t, `low` is less than margin + 1 above what `high` comes to `wait` ticks later. Work is
// whole, so curves that lie between the two are at most `margin` apart.
pub spec fn clears(low: Slant, high: Slant, margin: Int, wait: Int, t: Int) -> Bool {
  low.scaled(t) * high.period < (high.scaled(t + wait) + (margin + 1) * high.period) * low.period
}

// The products in `clears` can pass an i128, so this compares whole parts, and then fractions.
pub fn is_clear_at(low: Slant, high: Slant, margin: Int, wait: Int, tick: Int) -> Bool {
  require wait >= 0, tick >= 0
  proved require low.is_in_range(tick) and high.is_in_range(tick + wait)
  claim result == clears(low, high, margin, wait, tick)

  (low_whole, low_part) = low.height(tick)
  (high_whole, high_part) = high.height(tick, ahead: wait)
  (low_whole, low_part * high.period) < (high_whole + margin + 1, high_part * low.period)
}

// Returns the whole part of the height, `ahead` ticks after `from`, and the rest times the period.
fn Slant.height(self, from: Int, ahead: Int = 0) -> (i128, i128) {
  require from >= 0, ahead >= 0
  proved require @is_in_range(from + ahead)
  claim result.0 * @period + result.1 == @scaled(from + ahead) and 0 <= result.1 < @period
  claim result.0 <= (from + ahead + 1) * Int.max_value()

  rise = @carry + (i128(from) + ahead) * @gain
  proof whole_part_is_in_range(self, from + ahead)
  (@whole + rise / @period, rise % @period)
}
