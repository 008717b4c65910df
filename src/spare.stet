// The service that's left when some traffic goes first: the most by which the service has led that
// traffic at any tick so far.

import ./crossing { first_above }
import ./overflow { Overflow, narrow }
import ./polyline { Polyline }
import ./repeating { Repeating }

// The result is level until the lead sets a new record, and then follows the lead while that grows.
pub fn best_lead(service: Repeating, traffic: Repeating) -> Repeating fails Overflow {
  require service.line.base == 0, traffic.line.base == 0

  settled = max(service.start, traffic.start)
  period = service.common_period(traffic)
  var line = Polyline.starting_at(0)
  while first_above(service, traffic, line.end, margin: line.top) is some(rise) {
    line.extend(rise - 1 - line.end, 0)
    line.extend(1, narrow(lead(service, traffic, rise) - line.top))

    served = service.stretch_at(rise)
    taken = traffic.stretch_at(rise)
    if served.slope > taken.slope {
      // Two straight tails would go on forever, and one period of them is enough.
      ticks = min(i128(min(served.ticks, taken.ticks)), max(settled - rise, 0) + period)
      line.extend(Int(ticks), served.slope - taken.slope)
    }

    // The lead is at a record. If it also was one period ago, then it repeats from there.
    start = line.end - period
    if start >= settled and line.stretch_at(Int(start)).work == lead(service, traffic, Int(start)) {
      return Repeating(line, Int(period))
    }
  }

  line.extend(1, 0)
  Repeating(line, 1)
}

fn lead(service: Repeating, traffic: Repeating, tick: Int) -> i128 {
  service.at(tick) - traffic.at(tick)
}
