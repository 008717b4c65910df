// A steady rate in whole numbers. Each tick adds the whole part of the rate, and one more whenever
// the fractions that have been carried make up a unit.

part proofs/steady

import ./overflow { Overflow }
import ./polyline { Polyline }
import ./rate { Rate }
import ./repeating { Repeating, Tick }

// `work` is what t ticks of the rate come to, with the carry, rounded down.
pub spec fn is_steady(work: Int, rate: Rate, carry: Int, t: Int) -> Bool {
  0 <= carry + rate.work * t - work * rate.ticks < rate.ticks
}

// Adds one period of the rate, whose first t ticks add (carry + rate.work * t) / rate.ticks. It
// goes a run at a time, so 1 per billion ticks is as quick as 1 per 2.
pub fn add_period(edit line: Polyline, rate: Rate, carry: Int) fails Overflow {
  require 0 <= carry < rate.ticks
  claim terminates

  spec start = old line.end
  spec floor = old line.top
  claim succeeds == (max(start + rate.ticks, floor + rate.work) <= Int.max_value())
  claim if succeeds {
    line.end == start + rate.ticks and line.base == old line.base
  }

  claim if succeeds {
    every t in 0..=start { line.value(t) == (old line).value(t) }
  }

  claim if succeeds {
    every t in start..=line.end { is_steady(line.value(t) - floor, rate, carry, t - start) }
  }

  whole = rate.work / rate.ticks
  fraction = rate.work % rate.ticks
  shortfall = rate.ticks - fraction
  var carried = carry, left = rate.ticks
  while left > 0 {
    invariant left >= 0 and line.end == start + rate.ticks - left and line.base == old line.base
    decreases left

    // What's carried is the work that's due and not yet added, in parts of 1 / rate.ticks.
    invariant carried == carry + rate.work * (line.end - start) - (line.top - floor) * rate.ticks

    // A run lasts until one more tick would take what's carried outside 0..rate.ticks.
    (slope, change, lasts) = if fraction == 0 {
      (whole, 0, left)
    } else if carried < shortfall {
      (whole, fraction, (rate.ticks - 1 - carried) / fraction)
    } else {
      (whole + 1, -shortfall, carried / shortfall)
    }

    ticks = min(lasts, left)
    spec before = line
    proof run_stays_in_period(rate, carry, line.top - floor, line.end - start, slope, change, ticks)
    line.extend(ticks, slope)
    proof run_is_steady(before, line, rate, carry, start, floor, carried, slope, change, lasts)
    carried += change * ticks
    left -= ticks
  }
}
