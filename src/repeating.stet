// A curve over all ticks: a polyline whose last stretch of ticks repeats forever. Unlike the
// package's Curve, it may begin above 0, as the partial results of a convolution do.

import ./overflow { Overflow, narrow }
import ./polyline { Polyline, Stretch }

// From tick `start` on, every `period` ticks add `gain` work. The line ends after the first period.
pub type Repeating {
  pub readonly line: Polyline,
  pub readonly start: Int,
  pub readonly period: Int,
  pub readonly gain: Int,
}

// Repeats the last `period` ticks of the line.
pub fn Repeating.new(take line: Polyline, period: Int) -> Repeating {
  require 1 <= period <= line.end

  start = line.end - period
  gain = Int(line.top - line.stretch_at(start).work)
  Repeating { line, start, period, gain }
}

// An i128 holds the work at any tick that an Int can count, so reading never fails.
pub fn Repeating.at(self, tick: Int) -> i128 { @stretch_at(tick).work }

pub fn Repeating.stretch_at(self, tick: Int) -> Stretch {
  var hint: Size = 0
  @stretch_near(tick, edit hint)
}

// The same, for a sweep that keeps a hint of where it last read.
pub inline fn Repeating.stretch_near(self, tick: Int, edit hint: Size) -> Stretch {
  require tick >= 0

  laps = if tick < @line.end { 0 } else { (tick - @start) / @period }
  first = @line.stretch_near(tick - laps * @period, edit hint)
  ticks = if tick >= @start and @has_straight_tail() { Int.max_value() } else { first.ticks }
  Stretch { work: first.work + i128(laps) * @gain, slope: first.slope, ticks }
}

pub fn Repeating.has_straight_tail(self) -> Bool {
  @line.corners[@line.corners.size - 1].tick <= @start
}

// Extends a line up to tick `end` with this curve's slopes, `delay` ticks after the curve has them.
pub fn Repeating.copy_onto(self, edit line: Polyline, end: Int, delay: Int = 0) fails Overflow {
  require 0 <= delay <= line.end <= end

  var hint: Size = 0
  while line.end < end {
    stretch = @stretch_near(line.end - delay, edit hint)
    line.extend(min(stretch.ticks, end - line.end), stretch.slope)
  }
}

// Returns this curve moved `ticks` later and `work` higher. It's flat until it begins.
pub fn Repeating.shifted(self, ticks: Int, work: Int) -> Repeating fails Overflow {
  require ticks >= 0, work >= 0

  var line = Polyline.starting_at(narrow(i128(@line.base) + work))
  line.extend(ticks, 0)
  @copy_onto(edit line, narrow(i128(@line.end) + ticks), delay: ticks)
  Repeating(line, @period)
}

// Whether this curve grows faster than the other in the long run.
pub fn Repeating.outpaces(self, other: Repeating) -> Bool {
  i128(@gain) * other.period > i128(other.gain) * @period
}

// Returns the fewest ticks that make whole periods of both curves.
pub fn Repeating.common_period(self, other: Repeating) -> i128 {
  if @period == other.period { return @period }
  i128(@period / @period.gcd(other.period)) * other.period
}
