// A steady rate in whole numbers. Each tick adds the whole part of the rate, and one more whenever
// the fractions that have been carried make up a unit.

import ./overflow { Overflow }
import ./polyline { Polyline }
import ./rate { Rate }

// Adds one period of the rate, whose first t ticks add (carry + rate.work * t) / rate.ticks. It
// goes a run at a time, so 1 per billion ticks is as quick as 1 per 2.
pub fn add_period(edit line: Polyline, rate: Rate, carry: Int) fails Overflow {
  require 0 <= carry < rate.ticks

  whole = rate.work / rate.ticks
  fraction = rate.work % rate.ticks
  if fraction == 0 { return line.extend(rate.ticks, whole) }

  shortfall = rate.ticks - fraction
  var carried = carry, left = rate.ticks
  while left > 0 {
    if carried < shortfall {
      ticks = min((rate.ticks - 1 - carried) / fraction, left)
      line.extend(ticks, whole)
      carried += ticks * fraction
      left -= ticks
    } else {
      ticks = min(carried / shortfall, left)
      line.extend(ticks, whole + 1)
      carried -= ticks * shortfall
      left -= ticks
    }
  }
}
