// Finds where one curve first rises above another, or shows that it never does. This is the one
// place that decides how far into two infinite tails it's enough to look.

part proofs/crossing

import ./overflow { Overflow }
import ./polyline { Stretch }
import ./repeating { Repeating, Tick }
import ./slant { Slant, ceiling, clears, floor, is_clear_at }

// Trying a leap takes a binary search, which costs about as much as this many steps.
const leap_cost = 16

// f is at most `margin` above what g comes to `wait` ticks later, at each tick in from..to.
pub spec fn stays_under(
  f: Repeating,
  g: Repeating,
  margin: Int,
  wait: Int,
  from: Int,
  to: Int,
) -> Bool {
  every t in from..to { f.value(t) <= g.value(t + wait) + margin }
}

// The same, from one tick on forever.
pub spec fn always_under(f: Repeating, g: Repeating, margin: Int, wait: Int, from: Int) -> Bool {
  every t: Tick {
    if t.n >= from { f.value(t.n) <= g.value(t.n + wait) + margin }
  }
}

// By the last Int, the curves repeat together, or g leads by the work of both their cycles.
pub spec fn settles(f: Repeating, g: Repeating) -> Bool {
  last = Int.max_value()
  f.lap_end(g) <= last or g.value(last) - f.value(last) >= f.gain + g.gain
}

// Returns the first tick, at or after `from`, at which f is more than `margin` above what g comes
// to `wait` ticks later. The margin may be negative.
pub fn first_above(f: Repeating, g: Repeating, from: Int, margin: Int = 0, wait: Int = 0) -> Int?
    fails Overflow {
  require from >= 0, wait >= 0
  claim if succeeds and result is some(tick) {
    tick >= from
      and f.value(tick) > g.value(tick + wait) + margin
      and stays_under(f, g, margin, wait, from, tick)
  }

  claim if succeeds and result is none { always_under(f, g, margin, wait, from) }
  claim if fails and from == 0 and margin >= 0 { f.is_faster(g) or not settles(f, g) }

  // A crossing is usually near, so look there before working out how far away it could be.
  settled = max(from, max(f.start, g.start - wait))
  near = settled + min(max(f.period, g.period), Int.max_value() - settled)
  if search(f, g, margin, wait, from, near) is some(tick) { return tick }

  if f.outpaces(g) {
    tick = search_by_laps(f, g, margin, wait, near) else fail Overflow {}
    return tick
  }

  // After one common period, the gap only does again what it has done, or falls lower.
  lap_end = settled + f.common_period(g)
  proof one_lap_is_enough(f, g, margin, wait, from, settled, lap_end)
  if lap_end <= near { return none }
  if lap_end > Int.max_value() and not have_parted(f, g, margin, wait) { fail Overflow {} }
  search(f, g, margin, wait, near, Int(min(lap_end, Int.max_value())))
}

// The same as first_above, up to the last Int, where both curves are in their tails and f is the
// faster. It's closer in each lap than in the one before, so a lap with no crossing clears all the
// earlier ones, and most laps needn't be looked at.
fn search_by_laps(f: Repeating, g: Repeating, margin: Int, wait: Int, from: Int) -> Int? {
  require from >= 0, wait >= 0
  proved require f.is_faster(g), from >= max(f.start, g.start - wait)
  claim if result is some(tick) {
    tick >= from
      and f.value(tick) > g.value(tick + wait) + margin
      and stays_under(f, g, margin, wait, from, tick)
  }

  lap = f.common_period(g)
  var tick = from, leap: i128 = 0
  loop {
    // Nothing crosses before `tick`.
    invariant tick >= from and leap >= 0 and stays_under(f, g, margin, wait, from, tick)
    decreases (Int.max_value() - tick, leap)

    // Only a whole lap clears what was leapt over, so a leap leaves room for one.
    skipped = Int(max(min(leap, Int.max_value() - tick - lap), 0))
    start = tick + skipped
    end = Int(min(start + lap, Int.max_value()))
    if search(f, g, margin, wait, start, end) is some(crossing) {
      if skipped == 0 { return crossing }
      leap = if skipped > lap { skipped / 2 } else { 0 }
    } else {
      if end == Int.max_value() { return none }
      proof earlier_laps_are_clear(f, g, margin, wait, tick, start, lap)
      (tick, leap) = (end, 2 * i128(skipped) + lap)
    }
  }
}

// The same as first_above, for the ticks in from..=last.
fn search(f: Repeating, g: Repeating, margin: Int, wait: Int, from: Int, last: Int) -> Int? {
  require 0 <= from <= last, wait >= 0
  claim if result is some(tick) {
    tick >= from
      and f.value(tick) > g.value(tick + wait) + margin
      and stays_under(f, g, margin, wait, from, tick)
  }

  claim if result is none { stays_under(f, g, margin, wait, from, last + 1) }

  var tick = from, leap: i128 = 0, f_hint: Size = 0, g_hint: Size = 0
  loop {
    invariant from <= tick <= last and leap >= 0 and stays_under(f, g, margin, wait, from, tick)
    decreases last - tick

    low = f.stretch_near(tick, edit f_hint)
    high = g.stretch_near(tick, edit g_hint, ahead: wait)
    room = high.work + margin - low.work
    if room < 0 { return tick }
    if tick == last { return none }

    ticks = min(min(low.ticks, high.ticks), last - tick)
    closing = low.slope - high.slope
    proof lines_cross(f, g, margin, wait, tick, low, high, ticks)
    if i128(closing) * ticks > room { return tick + Int(room / closing) + 1 }

    // Leaps over many corners grow while they work, and shrink when they don't.
    far = tick + Int(min(leap, last - tick))
    is_worth_trying = far - tick > leap_cost * i128(ticks)
    if is_worth_trying and can_leap(f, g, margin, wait, tick, far, low, high) {
      leap = 2 * i128(far - tick)
      tick = far
    } else {
      leap = if is_worth_trying { leap / 2 } else { i128(far - tick) + ticks }
      tick += ticks
    }
  }
}

// Whether it's plain that f stays under g from one tick to another, given their stretches at the
// first. It doesn't look at the corners in between.
fn can_leap(
  f: Repeating,
  g: Repeating,
  margin: Int,
  wait: Int,
  from: Int,
  to: Int,
  low: Stretch,
  high: Stretch,
) -> Bool {
  require 0 <= from <= to, wait >= 0
  proved require f.has_stretch(from, low) and g.has_stretch(from + wait, high)
  claim if result { stays_under(f, g, margin, wait, from, to) }

  // Neither curve falls, so it's enough that f ends under where g begins.
  if f.at(to) <= high.work + margin {
    proof leap_is_safe(f, g, margin, wait, from, to)
    return true
  }

  // Curves that stay close need a line each, which is a straight run or the edge of a tail's band.
  over_f = slant.over(f, low, from, to - from) else return false
  under_g = slant.under(g, high, from, to - from, ahead: wait) else return false
  proof slants_keep_apart(f, g, over_f, under_g, margin, wait, from, to)
  is_clear_at(over_f, under_g, margin, wait, to)
    and is_clear_at(over_f, under_g, margin, wait, from)
}

// Whether f's band has fallen under g's by the last Int, given that f doesn't outpace g.
fn have_parted(f: Repeating, g: Repeating, margin: Int, wait: Int) -> Bool {
  require wait >= 0
  proved require not f.is_faster(g)
  claim if result { always_under(f, g, margin, wait, Int.max_value()) }
  claim if margin >= 0 and g.value(Int.max_value()) - f.value(Int.max_value()) >= f.gain + g.gain {
    result
  }

  (over_f, under_g) = (ceiling(f), floor(g))
  proof parted_for_good(f, g, over_f, under_g, margin, wait, Int.max_value())
  proof a_lead_is_clear(f, g, over_f, under_g, margin, wait, Int.max_value())
  is_clear_at(over_f, under_g, margin, wait, Int.max_value())
}
