// One stage that several flows share, given their curves as they reach it.

import ../minplus { Curve, Traffic, departures, leftover }
import ./overflow { Overflow }

// A flow at one stage of its route: its curve there, the service that it gets, and what leaves.
pub data Hop { stage: Text, arrivals: Traffic, service: Curve, departures: Traffic }

pub fn hop_through(stage: Str, arrivals: Traffic, service: Curve) -> Hop fails Overflow {
  left = match arrivals {
    :curve(curve) => departures(curve, service)
    :unbounded(_) => arrivals
  }

  Hop { stage, arrivals, service, departures: left }
}

// Returns each flow's service, which is the stage's leftover after all the other flows.
pub fn services(stage: Curve, flows: [Traffic]) -> List<Curve> fails Overflow {
  // Two flows with no curve leave nothing for anyone, so no sum has to fit.
  if flows.count(flow => flow is :unbounded(_)) >= 2 { return flows.map(_ => Curve.zero()) }

  // A flow's others are those before it and those after it, so this takes three sums for each flow.
  before = sums_before(flows)
  after = sums_before(flows.reversed())
  var left = List<Curve>()
  for at in 0..flows.size {
    left.push(match together(before[at], after[flows.size - 1 - at]) {
      :curve(others) => leftover(stage, others)
      :unbounded(_) => Curve.zero()
    })
  }

  left
}

// Returns, for each flow, the sum of those that come before it in the list.
fn sums_before(flows: [Traffic]) -> List<Traffic> fails Overflow {
  var sums = List<Traffic>()
  for at in 0..flows.size {
    sums.push(if at == 0 { :curve(Curve.zero()) } else { together(sums[at - 1], flows[at - 1]) })
  }

  sums
}

// Returns the sum of all the flows' curves, unless one of them has none.
pub fn total(flows: [Traffic]) -> Curve? fails Overflow {
  if flows.any(flow => flow is :unbounded(_)) { return none }

  var sum = Curve.zero()
  for flow in flows {
    if flow is :curve(curve) { sum = sum.plus(curve) }
  }

  sum
}

fn together(a: Traffic, b: Traffic) -> Traffic fails Overflow {
  :curve(first) = a else return a
  :curve(second) = b else return b
  :curve(first.plus(second))
}
