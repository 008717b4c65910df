// The sum and the minimum of two curves, tick by tick.

import ./crossing { first_above }
import ./overflow { Overflow, narrow }
import ./polyline { Polyline }
import ./repeating { Repeating }

pub fn sum(f: Repeating, g: Repeating) -> Repeating fails Overflow {
  period = narrow(f.common_period(g))
  end = narrow(i128(max(f.start, g.start)) + period)
  var line = Polyline.starting_at(narrow(f.at(0) + g.at(0)))
  var f_hint: Size = 0, g_hint: Size = 0
  while line.end < end {
    a = f.stretch_near(line.end, edit f_hint)
    b = g.stretch_near(line.end, edit g_hint)
    line.extend(min(min(a.ticks, b.ticks), end - line.end), narrow(i128(a.slope) + b.slope))
  }

  Repeating(line, period)
}

// Copies whichever curve is lower, from one crossing to the next. Either the crossings end, and the
// tail is the lower curve's, or the rates are equal, and the crossings repeat.
pub fn minimum(f: Repeating, g: Repeating) -> Repeating fails Overflow {
  have_same_rate = not f.outpaces(g) and not g.outpaces(f)
  period = f.common_period(g)
  var line = Polyline.starting_at(min(f.line.base, g.line.base))
  var is_f_lower = f.line.base <= g.line.base
  while not (have_same_rate and line.end - period >= max(f.start, g.start)) {
    low = if is_f_lower { f } else { g }
    high = if is_f_lower { g } else { f }
    crossing = first_above(low, high, line.end) else return with_tail_of(low, line)
    low.copy_onto(edit line, crossing - 1)
    line.extend(1, narrow(high.at(crossing) - line.top))
    is_f_lower = not is_f_lower
  }

  Repeating(line, Int(period))
}

// Returns the line, followed by all of the curve that comes after it.
fn with_tail_of(curve: Repeating, take line: Polyline) -> Repeating fails Overflow {
  curve.copy_onto(edit line, narrow(i128(max(line.end, curve.start)) + curve.period))
  Repeating(line, curve.period)
}
