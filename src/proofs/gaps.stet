part of gaps

proof fn more_is_enough_too(
  gap: Gap,
  arrivals: Repeating,
  service: Repeating,
  less: Int,
  more: Int,
) {
  require less <= more
  claim if is_enough(gap, arrivals, service, less) { is_enough(gap, arrivals, service, more) }

  prove every t: Tick { service.value(t.n + less) <= service.value(t.n + more) } by {
    repeating.never_falls(service, t.n + less, t.n + more)
  }
}

proof fn nothing_is_enough(gap: Gap, arrivals: Repeating, service: Repeating) {
  spec stops_short = gap is :delay and service.gain == 0 and arrivals.line.top > service.line.top
  claim if arrivals.is_faster(service) or stops_short {
    every amount: Tick {
      if amount.n >= 0 { not is_enough(gap, arrivals, service, amount.n) }
    }
  }

  spec start = max(arrivals.start, service.start)
  if arrivals.is_faster(service) {
    prove every amount: Tick {
      if amount.n >= 0 { not is_enough(gap, arrivals, service, amount.n) }
    } by {
      overtakes(arrivals, service, amount.n, 0, start)
      overtakes(arrivals, service, 0, amount.n, start)
    }
  } else if stops_short {
    prove every amount: Tick {
      if amount.n >= 0 { not keeps_up(arrivals, service, amount.n, 0) }
    } by {
      stays_level(service, arrivals.line.end + amount.n)
    }
  }
}

proof fn something_is_enough(gap: Gap, arrivals: Repeating, service: Repeating) {
  require not arrivals.is_faster(service)
  require gap is :backlog or service.gain > 0 or arrivals.line.top <= service.line.top
  claim is_bounded(gap, arrivals, service)

  // No more can ever be waiting than arrives in the first lap.
  settled = max(arrivals.start, service.start)
  end = settled + arrivals.period * service.period
  work = arrivals.value(end)
  repeating.never_falls(arrivals, 0, end)
  prove every t in 0..end { arrivals.value(t) <= service.value(t) + work } by {
    repeating.never_falls(arrivals, t, end)
    repeating.never_falls(service, 0, t)
  }

  crossing.one_lap_is_enough(arrivals, service, work, 0, 0, settled, end)
  if gap is :backlog {
    amount_bounds(gap, arrivals, service, Tick { n: work })
  } else if service.gain > 0 {
    wait = service.start + work * service.period
    prove every t: Tick {
      if t.n >= 0 { arrivals.value(t.n) <= service.value(t.n + wait) }
    } by {
      repeating.never_falls(service, t.n, t.n + service.start)
      repeating.many_laps(service, t.n + service.start, work)
    }

    amount_bounds(gap, arrivals, service, Tick { n: wait })
  } else {
    prove every t: Tick {
      if t.n >= 0 { arrivals.value(t.n) <= service.value(t.n + service.line.end) }
    } by {
      stays_level(arrivals, t.n)
      repeating.never_falls(service, service.line.end, t.n + service.line.end)
    }

    amount_bounds(gap, arrivals, service, Tick { n: service.line.end })
  }
}

proof fn amount_bounds(gap: Gap, arrivals: Repeating, service: Repeating, amount: Tick) {
  require amount.n >= 0, is_enough(gap, arrivals, service, amount.n)
  claim is_bounded(gap, arrivals, service)
}

// The faster curve gains at least 1 in each common period, so no head start lasts.
proof fn overtakes(arrivals: Repeating, service: Repeating, ticks: Int, work: Int, t: Int) {
  require arrivals.is_faster(service), ticks >= 0, t >= max(arrivals.start, service.start)
  claim not keeps_up(arrivals, service, ticks, work)
  decreases max(service.value(t + ticks) + work - arrivals.value(t) + 1, 0)

  spec lap = arrivals.period * service.period
  if arrivals.value(t) <= service.value(t + ticks) + work {
    repeating.whole_laps(arrivals, t, lap)
    repeating.slower_gains_less(arrivals, service, lap)
    overtakes(arrivals, service, ticks, work, t + lap)
  }
}

proof fn stays_level(curve: Repeating, t: Int) {
  require curve.gain == 0, t >= 0
  claim curve.value(t) <= curve.line.top

  repeating.many_laps(curve, curve.line.end, t)
  repeating.never_falls(curve, t, curve.line.end + t * curve.period)
}
