// A curve over all ticks: a polyline whose last stretch of ticks repeats forever. Unlike the
// package's Curve, it may begin above 0, as the partial results of a convolution do.

part proofs/repeating

import ./band { Band, band_of, is_band }
import ./overflow { Overflow, narrow }
import ./polyline { Polyline, Stretch }

// From tick `start` on, every `period` ticks add `gain` work. The line ends after the first period.
pub type Repeating {
  pub readonly line: Polyline,
  pub readonly start: Int,
  pub readonly period: Int,
  pub readonly gain: Int,
  pub readonly band: Band,
}
  claim @start >= 0 and @period >= 1 and @start + @period == @line.end
  claim @gain >= 0 and @gain == @line.top - @line.value(@start)
  claim is_band(@band, @line, @period, @gain)

// Any tick at all. A claim about every Int would stop at 2^63, and a tail doesn't.
pub spec data Tick { n: Int }

// The work at tick t. Before tick 0, it's the same as at 0.
pub spec fn Repeating.value(self, t: Int) -> Int {
  opaque

  decreases max(t, 0)
  claim if t <= @line.end { result == @line.value(t) }

  if t <= @line.end { @line.value(t) } else { @value(t - @period) + @gain }
}

pub spec fn Repeating.has_stretch(self, tick: Int, stretch: Stretch) -> Bool {
  0 <= stretch.work <= (tick + 1) * Int.max_value()
    and stretch.slope >= 0
    and stretch.ticks >= 1
    and stretch.work == @value(tick)
    and every t in tick..=tick + stretch.ticks {
      @value(t) == stretch.work + stretch.slope * (t - tick)
    }
}

// Repeats the last `period` ticks of the line.
pub fn Repeating.new(take line: Polyline, period: Int) -> Repeating {
  require 1 <= period <= line.end
  claim result.line == old line and result.period == period

  start = line.end - period
  gain = Int(line.top - line.stretch_at(start).work)
  Repeating { band: band_of(line, period, gain), line, start, period, gain }
}

// An i128 holds the work at any tick that an Int can count, so reading never fails.
pub fn Repeating.at(self, tick: Int) -> i128 {
  require tick >= 0
  claim result == @value(tick) and 0 <= result <= 1 << 126

  @stretch_at(tick).work
}

// Returns the work that's added between two ticks of the line.
pub fn Repeating.work_between(self, from: Int, to: Int) -> Int {
  require 0 <= from <= to <= @line.end
  claim result == @value(to) - @value(from) and result >= 0

  proof never_falls(self, from, to)
  Int(@at(to) - @at(from))
}

pub fn Repeating.stretch_at(self, tick: Int) -> Stretch {
  require tick >= 0
  claim @has_stretch(tick, result)

  var hint: Size = 0
  @stretch_near(tick, edit hint)
}

// The same, for a sweep that keeps a hint of where it last read. It reads `ahead` ticks after
// `from`, even if that's beyond the last Int.
pub inline fn Repeating.stretch_near(self, from: Int, edit hint: Size, ahead: Int = 0) -> Stretch {
  require from >= 0, ahead >= 0
  claim @has_stretch(from + ahead, result)

  tick = u64(from) + u64(ahead)
  laps = if tick < u64(@line.end) { u64(0) } else { (tick - u64(@start)) / u64(@period) }
  in_line = Int(tick - laps * u64(@period))
  first = @line.stretch_near(in_line, edit hint)
  is_endless = in_line >= @start and @has_straight_tail()
  ticks = if is_endless { Int.max_value() } else { first.ticks }
  proof stretch_comes_again(self, in_line, first, laps, tick)
  prove if is_endless {
    every t in tick..=tick + ticks { @value(t) == @value(tick) + first.slope * (t - tick) }
  } by {
    tail_is_straight(self, tick, first.slope, ticks)
  }

  Stretch { work: first.work + i128(laps) * @gain, slope: first.slope, ticks }
}

pub fn Repeating.has_straight_tail(self) -> Bool {
  @line.corners[@line.corners.size - 1].tick <= @start
}

// Extends a line up to tick `end` with this curve's slopes, `delay` ticks after the curve has them.
pub fn Repeating.copy_onto(self, edit line: Polyline, end: Int, delay: Int = 0) fails Overflow {
  require 0 <= delay <= line.end <= end

  claim terminates

  spec lift = old line.top - @value(old line.end - delay)
  claim succeeds == (@value(end - delay) + lift <= Int.max_value())
  claim if succeeds { line.end == end and line.base == old line.base }
  claim if succeeds {
    every t in 0..=old line.end { line.value(t) == (old line).value(t) }
  }

  claim if succeeds {
    every t in old line.end..=end { line.value(t) == @value(t - delay) + lift }
  }

  var hint: Size = 0
  while line.end < end {
    decreases end - line.end

    // The line only grows.
    invariant old line.end <= line.end <= end and line.base == old line.base

    // The line stays the same height above the curve.
    invariant line.top == @value(line.end - delay) + lift

    stretch = @stretch_near(line.end - delay, edit hint)
    ticks = min(stretch.ticks, end - line.end)
    proof never_falls(self, line.end + ticks - delay, end - delay)
    line.extend(ticks, stretch.slope)
  }
}

// Returns this curve moved `ticks` later and `work` higher. It's flat until it begins.
pub fn Repeating.shifted(self, ticks: Int, work: Int) -> Repeating fails Overflow {
  require ticks >= 0, work >= 0
  claim if succeeds { result.is_in_step(self) }
  claim if succeeds {
    every t: Tick { result.value(t.n) == @value(t.n - ticks) + work }
  } by {
    follows_forever(result, self, 0, ticks, work)
  }

  var line = Polyline.starting_at(narrow(i128(@line.base) + work))
  line.extend(ticks, 0)
  @copy_onto(edit line, narrow(i128(@line.end) + ticks), delay: ticks)
  Repeating(line, @period)
}

// Returns what's left of this curve after some ticks, moved down to begin at 0.
pub fn Repeating.after(self, ticks: Int) -> Repeating fails Overflow {
  require ticks >= 0
  claim if succeeds { result.is_in_step(self) }
  claim if succeeds {
    every t: Tick {
      if t.n >= 0 { result.value(t.n) == @value(ticks + t.n) - @value(ticks) }
    }
  }

  end = max(@start - ticks, 0) + @period
  var line = Polyline.starting_at(0), hint: Size = 0
  while line.end < end {
    decreases end - line.end

    stretch = @stretch_near(line.end, edit hint, ahead: ticks)
    line.extend(min(stretch.ticks, end - line.end), stretch.slope)
  }

  rest = Repeating(line, @period)
  proof many_laps(self, ticks + rest.start, 1)
  proof follows_forever(rest, self, 0, -ticks, -@value(ticks))
  rest
}

pub spec fn Repeating.is_in_step(self, other: Repeating) -> Bool {
  @period == other.period and @gain == other.gain
}

// Whether this curve grows faster than the other in the long run.
pub fn Repeating.outpaces(self, other: Repeating) -> Bool {
  claim result == @is_faster(other)

  i128(@gain) * other.period > i128(other.gain) * @period
}

// Returns the fewest ticks that make whole periods of both curves.
pub fn Repeating.common_period(self, other: Repeating) -> i128 {
  claim @has_period(result) and other.has_period(result)
  claim result == least_multiple(@period, other.period)

  if @period == other.period { return @period }
  i128(@period / @period.gcd(other.period)) * other.period
}

// The tick by which both curves have been through their openings, and then a common period.
pub spec fn Repeating.lap_end(self, other: Repeating) -> Int {
  max(@start, other.start) + least_multiple(@period, other.period)
}

spec fn least_multiple(a: Int, b: Int) -> Int {
  opaque

  if 1 <= a <= Int.max_value() and 1 <= b <= Int.max_value() { a / a.gcd(b) * b } else { 0 }
}

pub spec fn Repeating.is_faster(self, other: Repeating) -> Bool {
  opaque

  @gain * other.period > other.gain * @period
}

// These ticks are a whole number of periods.
pub spec fn Repeating.has_period(self, ticks: Int) -> Bool {
  opaque

  claim if result { ticks >= @period }

  ticks >= 1 and ticks % @period == 0
}

// The work that some whole periods add.
pub spec fn Repeating.gain_in(self, ticks: Int) -> Int {
  opaque

  ticks / @period * @gain
}
