// Many openings and cycles describe the same curve. Just one has the shortest of each, so keeping
// every curve in that form lets `==` compare them.

import ./overflow { Overflow, narrow }
import ./polyline { Polyline }
import ./repeating { Repeating }

pub fn shortest_form(curve: Repeating) -> Repeating fails Overflow {
  period = shortest_period(curve)
  start = repeats_from(curve, period)
  var line = Polyline.starting_at(curve.line.base)
  curve.copy_onto(edit line, narrow(i128(start) + period))
  Repeating(line, period)
}

// If a cycle is some number of copies of a shorter one, that number divides both its ticks and its
// work. Each copy has a corner too, unless the tail is straight.
fn shortest_period(curve: Repeating) -> Int fails Overflow {
  if curve.has_straight_tail() { return 1 }

  var period = curve.period, untried = curve.period.gcd(curve.gain)
  for copies in 2..=curve.line.corners.size {
    while untried % copies == 0 {
      untried /= copies
      if repeats_from(curve, period / copies) <= curve.start { period /= copies }
    }
  }

  period
}

// Returns the first tick from which each slope of the stored line comes again `period` ticks later.
fn repeats_from(curve: Repeating, period: Int) -> Int fails Overflow {
  require period >= 1

  var tick = 0, start = 0, hint: Size = 0, later_hint: Size = 0
  while tick < curve.line.end {
    now = curve.stretch_near(tick, edit hint)
    later = curve.stretch_near(narrow(i128(tick) + period), edit later_hint)
    tick += min(min(now.ticks, later.ticks), curve.line.end - tick)
    if now.slope != later.slope { start = tick }
  }

  start
}
