// Many openings and cycles describe the same curve. Just one has the shortest of each, so keeping
// every curve in that form lets `==` compare them.

part proofs/shortest

import ./overflow { Overflow, narrow }
import ./polyline { Polyline, Stretch }
import ./repeating { Repeating, Tick }

pub fn shortest_form(curve: Repeating) -> Repeating fails Overflow {
  claim if succeeds {
    every t: Tick { result.value(t.n) == curve.value(t.n) }
  } by {
    shorter_is_the_same(result, curve, t.n)
  }

  period = shortest_period(curve)
  start = repeats_from(curve, period)
  var line = Polyline.starting_at(curve.line.base)
  curve.copy_onto(edit line, narrow(i128(start) + period))
  Repeating(line, period)
}

// If a cycle is some number of copies of a shorter one, that number divides both its ticks and its
// work. Each copy has a corner too, unless the tail is straight.
fn shortest_period(curve: Repeating) -> Int {
  claim result >= 1 and cycles_from(curve, result, curve.start)

  if curve.has_straight_tail() { return 1 }

  var period = curve.period, untried = curve.period.gcd(curve.gain)
  for copies in 2..=curve.line.corners.size {
    invariant 1 <= untried <= period and cycles_from(curve, period, curve.start)

    while untried % copies == 0 {
      decreases untried

      untried /= copies
      shorter = period / copies
      if repeats_from(curve, shorter) <= curve.start {
        proof one_lap_shows_a_cycle(curve, shorter)
        period = shorter
      }
    }
  }

  period
}

// Returns the first tick from which each slope of the stored line comes again `period` ticks later.
fn repeats_from(curve: Repeating, period: Int) -> Int {
  require period >= 1
  claim 0 <= result <= curve.line.end and cycles_in(curve, period, result, curve.line.end)

  var tick = 0, start = 0, hint: Size = 0, later_hint: Size = 0
  while tick < curve.line.end {
    // No slope has differed since `start`.
    invariant 0 <= start <= tick <= curve.line.end and cycles_in(curve, period, start, tick)

    now = curve.stretch_near(tick, edit hint)
    later = curve.stretch_near(tick, edit later_hint, ahead: period)
    proof same_slopes_cycle(curve, period, tick, now, later)
    tick += min(min(now.ticks, later.ticks), curve.line.end - tick)
    if now.slope != later.slope { start = tick }
  }

  start
}
