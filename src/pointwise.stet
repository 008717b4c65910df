// The sum and the minimum of two curves, tick by tick.

part proofs/pointwise

import ./crossing { first_above }
import ./overflow { Overflow, narrow }
import ./polyline { Polyline }
import ./repeating { Repeating, Tick }

pub fn sum(f: Repeating, g: Repeating) -> Repeating fails Overflow {
  claim if succeeds {
    every t: Tick { result.value(t.n) == f.value(t.n) + g.value(t.n) }
  } by {
    sum_repeats(result, f, g, t.n)
  }

  spec last = f.lap_end(g)
  claim succeeds == (max(last, f.value(last) + g.value(last)) <= Int.max_value())
  claim terminates

  period = narrow(f.common_period(g))
  end = narrow(i128(max(f.start, g.start)) + period)
  proof sum_never_falls(f, g, 0, end)
  var line = Polyline.starting_at(narrow(f.at(0) + g.at(0)))
  var f_hint: Size = 0, g_hint: Size = 0
  while line.end < end {
    decreases end - line.end
    invariant every t in 0..=line.end { line.value(t) == f.value(t) + g.value(t) }

    a = f.stretch_near(line.end, edit f_hint)
    b = g.stretch_near(line.end, edit g_hint)
    ticks = min(min(a.ticks, b.ticks), end - line.end)
    proof sum_never_falls(f, g, line.end + ticks, end)
    line.extend(ticks, narrow(i128(a.slope) + b.slope))
  }

  Repeating(line, period)
}

// Copies whichever curve is lower, from one crossing to the next. Either the crossings end, and the
// tail is the lower curve's, or the rates are equal, and the crossings repeat.
pub fn minimum(f: Repeating, g: Repeating) -> Repeating fails Overflow {
  claim if succeeds {
    every t: Tick { result.value(t.n) == min(f.value(t.n), g.value(t.n)) }
  }

  claim terminates

  have_same_rate = not f.outpaces(g) and not g.outpaces(f)
  period = f.common_period(g)
  var line = Polyline.starting_at(min(f.line.base, g.line.base))
  var is_f_lower = f.line.base <= g.line.base
  while not (have_same_rate and line.end - period >= max(f.start, g.start)) {
    decreases Int.max_value() - line.end
    invariant every t in 0..=line.end { line.value(t) == min(f.value(t), g.value(t)) }
    invariant line.top == if is_f_lower { f.value(line.end) } else { g.value(line.end) }

    low = if is_f_lower { f } else { g }
    high = if is_f_lower { g } else { f }
    crossing = first_above(low, high, line.end) else return with_tail_of(low, line)
    low.copy_onto(edit line, crossing - 1)
    proof repeating.never_falls(high, crossing - 1, crossing)
    line.extend(1, narrow(high.at(crossing) - line.top))
    is_f_lower = not is_f_lower
  }

  lower = Repeating(line, Int(period))
  prove every t: Tick { lower.value(t.n) == min(f.value(t.n), g.value(t.n)) } by {
    minimum_repeats(lower, f, g, t.n)
  }

  lower
}

// Returns the line, followed by all of the curve that comes after it.
fn with_tail_of(curve: Repeating, take line: Polyline) -> Repeating fails Overflow {
  proved require line.top == curve.value(line.end)
  claim if succeeds {
    every t: Tick {
      result.value(t.n)
        == if t.n <= old line.end { (old line).value(t.n) } else { curve.value(t.n) }
    }
  }

  spec from = line.end
  curve.copy_onto(edit line, narrow(i128(max(line.end, curve.start)) + curve.period))
  joined = Repeating(line, curve.period)
  proof repeating.follows_forever(joined, curve, from, 0, 0)
  joined
}
