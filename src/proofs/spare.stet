part of spare

spec fn holds_records(line: Polyline, service: Repeating, traffic: Repeating) -> Bool {
  every t in 0..=line.end { line.value(t) == record(service, traffic, t) }
}

proof fn record_stands(service: Repeating, traffic: Repeating, from: Int, to: Int) {
  require 0 <= from < to, stays_under(service, traffic, record(service, traffic, from), 0, from, to)
  claim every t in from..to {
    record(service, traffic, t) == record(service, traffic, from)
  }

  decreases to

  if from < to - 1 { record_stands(service, traffic, from, to - 1) }
}

proof fn record_follows_lead(
  service: Repeating,
  traffic: Repeating,
  from: Int,
  served: Stretch,
  taken: Stretch,
  ticks: Int,
) {
  require from >= 0, record(service, traffic, from) == lead_at(service, traffic, from)
  require service.has_stretch(from, served), traffic.has_stretch(from, taken)
  require served.slope > taken.slope, 0 <= ticks <= min(served.ticks, taken.ticks)
  claim record(service, traffic, from + ticks) == lead_at(service, traffic, from + ticks)
  claim every t in from..=from + ticks {
    record(service, traffic, t)
      == record(service, traffic, from) + (served.slope - taken.slope) * (t - from)
  }

  decreases ticks

  if ticks > 0 {
    record_follows_lead(service, traffic, from, served, taken, ticks - 1)
  }
}

proof fn records_repeat(left: Repeating, service: Repeating, traffic: Repeating, t: Int) {
  require holds_records(left.line, service, traffic), t >= 0
  require service.has_period(left.period), traffic.has_period(left.period)
  require left.start >= max(service.start, traffic.start)
  require left.value(left.start) == lead_at(service, traffic, left.start)
  require left.value(left.line.end) == lead_at(service, traffic, left.line.end)
  claim left.value(t) == record(service, traffic, t)
  decreases t

  if t > left.line.end {
    earlier = t - left.period
    records_repeat(left, service, traffic, t - 1)
    records_repeat(left, service, traffic, earlier)
    records_repeat(left, service, traffic, earlier - 1)
    repeating.whole_laps(service, left.start, left.period)
    repeating.whole_laps(traffic, left.start, left.period)
    repeating.whole_laps(service, earlier, left.period)
    repeating.whole_laps(traffic, earlier, left.period)
  }
}

proof fn last_record_stands(left: Repeating, service: Repeating, traffic: Repeating, t: Int) {
  require holds_records(left.line, service, traffic), t >= 0, left.period == 1, left.gain == 0
  require always_under(service, traffic, left.line.top, 0, left.start)
  claim left.value(t) == record(service, traffic, t)
  claim if t >= left.start { left.value(t) == left.line.top }
  decreases t

  if t > left.line.end { last_record_stands(left, service, traffic, t - 1) }
}
