// The first ticks of a curve, stored as the corners where its slope changes. A long straight run
// costs no more than a short one.

import ./overflow { Overflow, narrow }

// From this tick until the next corner, the work grows by `slope` in each tick.
pub data Corner { tick: Int, work: Int, slope: Int }

// The work at some tick, and a slope that holds for at least the next `ticks` ticks.
pub data Stretch { work: i128, slope: Int, ticks: Int }

// It rises from `base` at tick 0 to `top` at tick `end`. No two corners in a row have the same
// slope, so polylines that have the same heights are equal.
pub type Polyline {
  pub readonly corners: List<Corner>,
  pub readonly base: Int,
  pub readonly end: Int,
  pub readonly top: Int,
}

pub fn Polyline.starting_at(base: Int) -> Polyline {
  require base >= 0

  Polyline { corners: [], base, end: 0, top: base }
}

// Adds `ticks` ticks, each with `slope` work.
pub fn Polyline.extend(edit self, ticks: Int, slope: Int) fails Overflow {
  require ticks >= 0, slope >= 0

  if ticks == 0 { return }
  end = narrow(i128(@end) + ticks)
  top = narrow(@top + i128(slope) * ticks)
  if @corners.last()?.slope != slope { @corners.push(Corner { tick: @end, work: @top, slope }) }
  (@end, @top) = (end, top)
}

pub fn Polyline.stretch_at(self, tick: Int) -> Stretch {
  var hint: Size = 0
  @stretch_near(tick, edit hint)
}

// `hint` remembers a corner from one call to the next, so that a sweep seldom has to search. Any
// hint gives the same answer.
pub inline fn Polyline.stretch_near(self, tick: Int, edit hint: Size) -> Stretch {
  require 0 <= tick < @end

  if not @is_in_run(tick, hint) {
    hint = if @is_in_run(tick, hint + 1) { hint + 1 } else { @corner_before(tick) }
  }

  corner = @corners[hint]
  work = corner.work + i128(corner.slope) * (tick - corner.tick)
  Stretch { work, slope: corner.slope, ticks: @run_end(hint) - tick }
}

// Returns the index of the last corner that's at or before a tick.
pub fn Polyline.corner_before(self, tick: Int) -> Size {
  require 0 <= tick < @end

  @corners.partition_point(corner => corner.tick <= tick) - 1
}

fn Polyline.is_in_run(self, tick: Int, index: Int) -> Bool {
  0 <= index < @corners.size and @corners[index].tick <= tick < @run_end(index)
}

fn Polyline.run_end(self, index: Size) -> Int {
  if index + 1 < @corners.size { @corners[index + 1].tick } else { @end }
}
