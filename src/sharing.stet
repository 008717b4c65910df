// One stage that several flows share, given their curves as they reach it. A flow that reaches it
// with no curve is given as none.

part proofs/sharing

import ../minplus { Curve, Traffic, are_departures, departures, leftover }
import ./overflow { Overflow }
import ./repeating { Tick }

// A flow at one stage of its route: its curve there, the service that it gets, and what leaves.
pub data Hop { stage: Text, arrivals: Traffic, service: Curve, departures: Traffic }

pub fn hop_through(stage: Text, arrivals: Traffic, service: Curve) -> Hop fails Overflow {
  claim if succeeds {
    is_hop(result, stage) and result.arrivals == arrivals and result.service == service
  }

  left = match arrivals {
    :curve(curve) => departures(curve, service)
    :unbounded(_) => arrivals
  }

  Hop { stage, arrivals, service, departures: left }
}

// Returns each flow's service, which is the stage's leftover after all the other flows.
pub fn services(stage: Curve, flows: [Curve?]) -> List<Curve> fails Overflow {
  claim if succeeds {
    result.size == flows.size and every at, left in result { is_left_for(left, stage, flows, at) }
  }

  // Two flows with no curve leave nothing for anyone, so no sum has to fit.
  if flows.find_where(flow => flow is none) != flows.find_last_where(flow => flow is none) {
    return List.filled(flows.size, Curve.zero())
  }

  // A flow's others are those before it and those after it, so this takes three sums for each flow.
  before = sums_before(flows)
  after = sums_before(flows.reversed())
  var left = List<Curve>()
  for at in 0..flows.size {
    invariant left.size == at
      and every done in 0..at { is_left_for(left[done], stage, flows, done) }

    others = together(before[at], after[flows.size - 1 - at])
    proof others_add_up(others, before[at], after[flows.size - 1 - at], flows, at)
    service = if others is some(traffic) { leftover(stage, traffic) } else { Curve.zero() }
    prove is_left_for(service, stage, flows, at)
    left.push(service)
  }

  left
}

// Returns, for each flow, the sum of those that come before it in the list.
fn sums_before(flows: [Curve?]) -> List<Curve?> fails Overflow {
  claim if succeeds {
    result.size == flows.size and every at, sum in result { is_sum(sum, flows[..at]) }
  }

  var sums = List<Curve?>()
  for at in 0..flows.size {
    invariant sums.size == at and every done in 0..at { is_sum(sums[done], flows[..done]) }

    sum: Curve? = if at == 0 { Curve.zero() } else { together(sums[at - 1], flows[at - 1]) }
    proof if at > 0 { one_more_flow(sum, sums[at - 1], flows, at - 1) }
    sums.push(sum)
  }

  sums
}

// Returns the sum of all the flows' curves, unless one of them has none.
pub fn total(flows: [Curve?]) -> Curve? fails Overflow {
  claim if succeeds { is_sum(result, flows) }

  if flows.any(flow => flow is none) { return none }

  var sum: Curve? = Curve.zero()
  for flow in flows { sum = together(sum, flow) }
  sum
}

fn together(a: Curve?, b: Curve?) -> Curve? fails Overflow {
  claim if succeeds { is_sum_of_two(result, a, b) }

  (try a).plus(try b)
}

pub spec fn is_hop(hop: Hop, stage: Text) -> Bool {
  hop.stage == stage and match hop.arrivals {
    :curve(curve) => are_departures(hop.departures, curve, hop.service)
    :unbounded(_) => hop.departures == hop.arrivals
  }
}

pub spec fn flow_work(flow: Curve?, t: Int) -> Int {
  if flow is some(curve) { curve.value(t) } else { 0 }
}

pub spec fn total_work(flows: [Curve?], t: Int) -> Int { flows.sum(flow => flow_work(flow, t)) }

pub spec fn is_sum(sum: Curve?, flows: [Curve?]) -> Bool {
  match sum {
    some(curve) => (every flow in flows { flow is not none })
      and every t: Tick { curve.value(t.n) == total_work(flows, t.n) }
    none => any flow in flows { flow is none }
  }
}

// How far the stage leads all the flows but one, after t ticks.
pub spec fn lead_for(stage: Curve, flows: [Curve?], at: Int, t: Int) -> Int {
  own = if 0 <= at < flows.size { flow_work(flows[at], t) } else { 0 }
  stage.value(t) - (total_work(flows, t) - own)
}

// A flow's service is the most by which the stage has led the others so far, or 0 if any of those
// has no curve.
pub spec fn is_left_for(left: Curve, stage: Curve, flows: [Curve?], at: Int) -> Bool {
  if any other in 0..flows.size { other != at and flows[other] is none } {
    return every t: Tick { left.value(t.n) == 0 }
  }

  every t: Tick {
    if t.n >= 0 {
      (every s in 0..=t.n { left.value(t.n) >= lead_for(stage, flows, at, s) })
        and any s in 0..=t.n { left.value(t.n) == lead_for(stage, flows, at, s) }
    }
  }
}
