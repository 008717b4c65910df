// Many openings and cycles describe the same curve. Just one has the shortest of each, so keeping
// every curve in that form lets `==` compare them.

part proofs/shortest, proofs/least_period

import ./divisors { are_coprime, divides }
import ./growth { cycles_in, growth }
import ./overflow { Overflow }
import ./polyline { Polyline, Stretch }
import ./repeating { Repeating, Tick }

// From tick `from` on, each stretch of `period` ticks adds the same work.
pub spec fn cycles_from(curve: Repeating, period: Int, from: Int) -> Bool {
  every t: Tick {
    if t.n >= from { growth(curve, period, t.n) == growth(curve, period, from) }
  }
}

pub spec data Cycle { start: Int, period: Int }

// The curve doesn't repeat from any earlier tick than its own start, or with any shorter period.
pub spec fn is_shortest(curve: Repeating) -> Bool {
  opaque

  every other: Cycle {
    if other.start >= 0 and other.period >= 1 and cycles_from(curve, other.period, other.start) {
      other.start >= curve.start and other.period >= curve.period
    }
  }
}

pub fn shortest_form(curve: Repeating) -> Repeating fails Overflow {
  claim succeeds and is_shortest(result)
  claim succeeds and result.start <= curve.start and result.period <= curve.period
  claim succeeds and every t: Tick { result.value(t.n) == curve.value(t.n) }

  period = shortest_period(curve)
  start = repeats_from(curve, period)

  // Neither is longer than the curve's own, so the new line can't overflow.
  proof repeating.never_falls(curve, start + period, curve.line.end)
  var line = Polyline.starting_at(curve.line.base)
  curve.copy_onto(edit line, start + period)
  shorter = Repeating(line, period)
  prove every t: Tick { shorter.value(t.n) == curve.value(t.n) }

  proof nothing_is_shorter(shorter, curve)
  shorter
}

// If a cycle is some number of repeats of a shorter one, that number divides both its ticks and its
// work. Each repeat has a corner too, unless the tail is straight.
fn shortest_period(curve: Repeating) -> Int {
  claim result == least_period(curve)
  claim terminates

  proof straight_tail_has_period_one(curve)
  if curve.has_straight_tail() { return 1 }

  var period = curve.period, untried = curve.period.gcd(curve.gain)
  proof repeats_divide_both(curve, untried)
  for repeats in 2..curve.line.corners.size + 1 {
    invariant is_narrowed(curve, period, untried) and has_no_factor_under(untried, repeats)

    while untried % repeats == 0 {
      invariant is_narrowed(curve, period, untried) and has_no_factor_under(untried, repeats)
      decreases untried

      proof one_factor_is_tried(curve, period, untried, repeats)
      untried /= repeats
      shorter = period / repeats
      if is_period(curve, shorter) { period = shorter }
    }
  }

  proof no_repeats_are_left(curve, period, untried)
  period
}

fn is_period(curve: Repeating, period: Int) -> Bool {
  require period >= 1
  claim result == cycles_from(curve, period, curve.start)

  start = repeats_from(curve, period)
  proof if start <= curve.start { one_lap_shows_a_cycle(curve, period) }
  start <= curve.start
}

// Returns the first tick from which each slope of the stored line comes again `period` ticks later.
fn repeats_from(curve: Repeating, period: Int) -> Int {
  require period >= 1
  claim 0 <= result <= curve.line.end and cycles_in(curve, period, result, curve.line.end)
  claim result == 0 or growth(curve, period, result - 1) != growth(curve, period, result)

  var tick = 0, start = 0, hint: Size = 0, later_hint: Size = 0
  while tick < curve.line.end {
    // No slope has differed since `start`.
    invariant 0 <= start <= tick <= curve.line.end and cycles_in(curve, period, start, tick)

    // The one just before it did, so no earlier start would do.
    invariant start == 0 or growth(curve, period, start - 1) != growth(curve, period, start)

    now = curve.stretch_near(tick, edit hint)
    later = curve.stretch_near(tick, edit later_hint, ahead: period)
    tick += min(min(now.ticks, later.ticks), curve.line.end - tick)
    if now.slope != later.slope { start = tick }
  }

  start
}
