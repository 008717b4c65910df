// The first ticks of a curve, stored as the corners where its slope changes. A long straight run
// costs no more than a short one.

part proofs/polyline

import ./overflow { Overflow, narrow }

// From this tick until the next corner, the work grows by `slope` in each tick.
pub data Corner { tick: Int, work: Int, slope: Int }

// The work at some tick, and a slope that holds for at least the next `ticks` ticks.
pub data Stretch { work: i128, slope: Int, ticks: Int }

// It rises from `base` at tick 0 to `top` at tick `end`. No two corners in a row have the same
// slope, so polylines that have the same heights are equal.
pub type Polyline {
  pub readonly corners: List<Corner>,
  pub readonly base: Int,
  pub readonly end: Int,
  pub readonly top: Int,
}
  claim 0 <= @base <= @top and @end >= 0
  claim leads_to(@corners, @base, @end, @top)

// The height at tick t, which is what the claims of other modules are about.
pub spec fn Polyline.value(self, t: Int) -> Int {
  opaque

  claim if t <= 0 { result == @base } by { starts_at_base(@corners, @base, @end, @top, t) }
  claim if t == @end { result == @top }

  height(@corners, @base, t)
}

spec fn height(corners: [Corner], base: Int, t: Int) -> Int {
  last = corners.last() else return base
  if t >= last.tick { return last.work + last.slope * (t - last.tick) }
  height(corners[..corners.size - 1], base, t)
}

// The corners each bend, join up, and rise from `base` at tick 0 to `top` at tick `end`.
spec fn leads_to(corners: [Corner], base: Int, end: Int, top: Int) -> Bool {
  last = corners.last() else return end == 0 and top == base
  last.slope >= 0
    and (corners.size == 1 or corners[corners.size - 2].slope != last.slope)
    and 0 <= last.tick < end
    and top == last.work + last.slope * (end - last.tick)
    and leads_to(corners[..corners.size - 1], base, last.tick, last.work)
}

pub fn Polyline.starting_at(base: Int) -> Polyline {
  require base >= 0
  claim result.base == base and result.end == 0 and result.top == base

  Polyline { corners: [], base, end: 0, top: base }
}

// Adds `ticks` ticks, each with `slope` work.
pub fn Polyline.extend(edit self, ticks: Int, slope: Int) fails Overflow {
  require ticks >= 0, slope >= 0
  claim succeeds == (max(old @end + ticks, old @top + slope * ticks) <= Int.max_value())
  claim if succeeds { @base == old @base and @end == old @end + ticks }
  claim if succeeds { @top == old @top + slope * ticks }
  claim if succeeds {
    every t in 0..=old @end { @value(t) == (old self).value(t) }
  }

  claim if succeeds {
    every t in old @end..=@end { @value(t) == old @top + slope * (t - old @end) }
  }

  if ticks == 0 { return }
  end = narrow(i128(@end) + ticks)
  top = narrow(@top + i128(slope) * ticks)
  if @corners.last()?.slope != slope { @corners.push(Corner { tick: @end, work: @top, slope }) }
  (@end, @top) = (end, top)
}

pub fn Polyline.stretch_at(self, tick: Int) -> Stretch {
  require 0 <= tick < @end
  claim @has_stretch(tick, result)

  var hint: Size = 0
  @stretch_near(tick, edit hint)
}

// `hint` remembers a corner from one call to the next, so that a sweep seldom has to search. Any
// hint gives the same answer.
pub inline fn Polyline.stretch_near(self, tick: Int, edit hint: Size) -> Stretch {
  require 0 <= tick < @end
  claim @has_stretch(tick, result)

  if not @is_in_run(tick, hint) {
    hint = if @is_in_run(tick, hint + 1) { hint + 1 } else { @corner_before(tick) }
  }

  proof run_is_straight(self, hint)
  proof stays_in_range(self, tick)
  corner = @corners[hint]
  work = corner.work + i128(corner.slope) * (tick - corner.tick)
  Stretch { work, slope: corner.slope, ticks: @run_end(hint) - tick }
}

pub spec fn Polyline.has_stretch(self, tick: Int, stretch: Stretch) -> Bool {
  0 <= stretch.work <= @top
    and stretch.slope >= 0
    and 1 <= stretch.ticks <= @end - tick
    and stretch.work == @value(tick)
    and every t in tick..=tick + stretch.ticks {
      @value(t) == stretch.work + stretch.slope * (t - tick)
    }
}

// Returns the index of the last corner that's at or before a tick.
pub fn Polyline.corner_before(self, tick: Int) -> Size {
  require 0 <= tick < @end
  claim @run_has(result, tick)

  prove @corners.size > 0
  proof run_is_straight(self, 0)
  @corners.partition_point(corner => corner.tick <= tick) - 1
}

fn Polyline.is_in_run(self, tick: Int, index: Int) -> Bool {
  0 <= index < @corners.size and @corners[index].tick <= tick < @run_end(index)
}

pub fn Polyline.run_end(self, index: Size) -> Int {
  if index + 1 < @corners.size { @corners[index + 1].tick } else { @end }
}

pub spec fn Polyline.run_has(self, index: Int, t: Int) -> Bool {
  0 <= index < @corners.size and @corners[index].tick <= t < @run_end(index)
}
