// The service that's left when some traffic goes first: the most by which the service has led that
// traffic at any tick so far.

part proofs/spare

import ./crossing { always_under, first_above, stays_under }
import ./overflow { Overflow, narrow }
import ./polyline { Polyline, Stretch }
import ./repeating { Repeating, Tick }

// The largest lead at any tick from 0 to t.
pub spec fn record(service: Repeating, traffic: Repeating, t: Int) -> Int {
  decreases max(t, 0)
  claim every u in 0..=t { lead_at(service, traffic, u) <= result }
  claim if t >= 0 {
    any u in 0..=t { lead_at(service, traffic, u) == result }
  }

  now = lead_at(service, traffic, t)
  if t <= 0 { now } else { max(record(service, traffic, t - 1), now) }
}

pub spec fn lead_at(service: Repeating, traffic: Repeating, t: Int) -> Int {
  service.value(t) - traffic.value(t)
}

// The result is level until the lead sets a new record, and then follows the lead while that grows.
pub fn best_lead(service: Repeating, traffic: Repeating) -> Repeating fails Overflow {
  require service.line.base == 0, traffic.line.base == 0
  claim terminates
  claim if succeeds {
    every t: Tick {
      if t.n >= 0 { result.value(t.n) == record(service, traffic, t.n) }
    }
  }

  settled = max(service.start, traffic.start)
  period = service.common_period(traffic)
  var line = Polyline.starting_at(0)
  while first_above(service, traffic, line.end, margin: line.top) is some(rise) {
    decreases Int.max_value() - line.end
    invariant holds_records(line, service, traffic)

    proof record_stands(service, traffic, line.end, rise)
    line.extend(rise - 1 - line.end, 0)
    line.extend(1, narrow(lead(service, traffic, rise) - line.top))

    prove holds_records(line, service, traffic)
    prove line.top == lead_at(service, traffic, line.end)

    served = service.stretch_at(rise)
    taken = traffic.stretch_at(rise)
    if served.slope > taken.slope {
      // Two straight tails would go on forever, and one period of them is enough.
      ticks = min(i128(min(served.ticks, taken.ticks)), max(settled - rise, 0) + period)
      proof record_follows_lead(service, traffic, rise, served, taken, ticks)
      line.extend(Int(ticks), served.slope - taken.slope)
    }

    // The lead is at a record. If it also was one period ago, then it repeats from there.
    prove holds_records(line, service, traffic)
    prove line.top == lead_at(service, traffic, line.end)
    start = line.end - period
    if start >= settled and line.stretch_at(Int(start)).work == lead(service, traffic, Int(start)) {
      left = Repeating(line, Int(period))
      prove every t: Tick {
        if t.n >= 0 { left.value(t.n) == record(service, traffic, t.n) }
      } by {
        records_repeat(left, service, traffic, t.n)
      }

      return left
    }
  }

  proof record_stands(service, traffic, line.end, line.end + 2)
  line.extend(1, 0)
  left = Repeating(line, 1)
  prove every t: Tick {
    if t.n >= 0 { left.value(t.n) == record(service, traffic, t.n) }
  } by {
    last_record_stands(left, service, traffic, t.n)
  }

  left
}

fn lead(service: Repeating, traffic: Repeating, tick: Int) -> i128 {
  require tick >= 0

  service.at(tick) - traffic.at(tick)
}
