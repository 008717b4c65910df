// The sum, the minimum and the maximum of two curves, tick by tick.

part proofs/pointwise

import ./crossing { always_under, first_above }
import ./overflow { Overflow, narrow }
import ./polyline { Polyline }
import ./repeating { Repeating, Tick }

pub fn sum(f: Repeating, g: Repeating) -> Repeating fails Overflow {
  claim if succeeds {
    every t: Tick { result.value(t.n) == f.value(t.n) + g.value(t.n) }
  } by {
    sum_repeats(result, f, g, t.n)
  }

  spec last = f.lap_end(g)
  claim succeeds == (max(last, f.value(last) + g.value(last)) <= Int.max_value())
  claim terminates

  period = narrow(f.common_period(g))
  end = narrow(i128(max(f.start, g.start)) + period)
  proof sum_never_falls(f, g, 0, end)
  var line = Polyline.starting_at(narrow(f.at(0) + g.at(0)))
  var f_hint: Size = 0, g_hint: Size = 0
  while line.end < end {
    decreases end - line.end
    invariant every t in 0..=line.end { line.value(t) == f.value(t) + g.value(t) }

    a = f.stretch_near(line.end, edit f_hint)
    b = g.stretch_near(line.end, edit g_hint)
    ticks = min(min(a.ticks, b.ticks), end - line.end)
    proof sum_never_falls(f, g, line.end + ticks, end)
    line.extend(ticks, narrow(i128(a.slope) + b.slope))
  }

  Repeating(line, period)
}

// Copies whichever curve is lower, from one crossing to the next. Either the crossings end, and the
// tail is the lower curve's, or the rates are equal, and the crossings repeat.
pub fn minimum(f: Repeating, g: Repeating) -> Repeating fails Overflow {
  claim if succeeds {
    every t: Tick { result.value(t.n) == min(f.value(t.n), g.value(t.n)) }
  }

  claim terminates

  have_same_rate = not f.outpaces(g) and not g.outpaces(f)
  period = f.common_period(g)
  lap_end = max(f.start, g.start) + period
  var line = Polyline.starting_at(min(f.line.base, g.line.base))
  var is_f_lower = f.line.base <= g.line.base
  while not (have_same_rate and line.end >= lap_end) {
    decreases Int.max_value() - line.end
    invariant every t in 0..=line.end { line.value(t) == min(f.value(t), g.value(t)) }
    invariant line.top == if is_f_lower { f.value(line.end) } else { g.value(line.end) }

    low = if is_f_lower { f } else { g }
    high = if is_f_lower { g } else { f }
    crossing = first_above(low, high, line.end) else return with_tail_of(low, line)
    if have_same_rate and crossing > lap_end {
      low.copy_onto(edit line, Int(lap_end))
      break
    }

    low.copy_onto(edit line, crossing - 1)
    proof repeating.never_falls(high, crossing - 1, crossing)
    line.extend(1, narrow(high.at(crossing) - line.top))
    is_f_lower = not is_f_lower
  }

  lower = Repeating(line, Int(period))
  prove every t: Tick { lower.value(t.n) == min(f.value(t.n), g.value(t.n)) } by {
    minimum_repeats(lower, f, g, t.n)
  }

  lower
}

// Returns the line, followed by all of the curve that comes after it.
pub fn with_tail_of(curve: Repeating, take line: Polyline) -> Repeating fails Overflow {
  proved require line.top == curve.value(line.end)
  claim if succeeds {
    every t: Tick {
      result.value(t.n)
        == if t.n <= old line.end { (old line).value(t.n) } else { curve.value(t.n) }
    }
  }

  spec from = line.end
  curve.copy_onto(edit line, narrow(i128(max(line.end, curve.start)) + curve.period))
  joined = Repeating(line, curve.period)
  proof repeating.follows_forever(joined, curve, from, 0, 0)
  joined
}

// Returns the higher of f and of g moved up by `lift`, which may be negative. The two have the same
// period and gain, so the result repeats as soon as they both do, or sooner.
pub fn maximum(f: Repeating, g: Repeating, lift: Int) -> Repeating fails Overflow {
  proved require f.is_in_step(g)
  claim if succeeds { result.is_in_step(f) and is_higher_of(result, f, g, lift) }
  claim terminates

  drop = narrow(-i128(lift))
  end = max(f.line.end, g.line.end)
  var line = Polyline.starting_at(narrow(max(f.at(0), g.at(0) + lift)))
  var is_f_higher = line.base == f.line.base
  loop {
    decreases end - line.end
    invariant line.end <= end
    invariant every t in 0..=line.end { line.value(t) == max(f.value(t), g.value(t) + lift) }
    invariant line.top == if is_f_higher { f.value(line.end) } else { g.value(line.end) + lift }

    high = if is_f_higher { f } else { g }
    low = if is_f_higher { g } else { f }
    crossing = first_above(low, high, line.end, margin: if is_f_higher { drop } else { lift })
    if crossing is some(tick) and tick <= end {
      high.copy_onto(edit line, tick - 1)
      proof repeating.never_falls(high, tick - 1, tick)
      line.extend(1, narrow(max(f.at(tick), g.at(tick) + lift) - line.top))
      is_f_higher = not is_f_higher
    } else {
      // If `high` stays on top for good, the other's opening doesn't matter, however long it is.
      last = if crossing is none { i128(max(line.end, high.start)) + f.period } else { end }
      high.copy_onto(edit line, Int(min(last, end)))
      higher = Repeating(line, f.period)
      prove settles_by(f, g, lift, higher.start)
      prove every t in 0..=higher.line.end {
        higher.line.value(t) == max(f.value(t), g.value(t) + lift)
      }

      proof maximum_repeats(higher, f, g, lift, 0)
      prove every t: Tick { higher.value(t.n) == max(f.value(t.n), g.value(t.n) + lift) } by {
        maximum_repeats(higher, f, g, lift, t.n)
      }

      return higher
    }
  }
}

pub spec fn is_higher_of(higher: Repeating, f: Repeating, g: Repeating, lift: Int) -> Bool {
  every t: Tick { higher.value(t.n) == max(f.value(t.n), g.value(t.n) + lift) }
}
