// Why it changes no number which flow is the original. The rules are the same either way, and they
// leave no choice: feeders first, the curves that reach a stage fix its services and what leaves.

part of proved

proof fn same_visits(a: [Flow], b: [Flow], stage: Text, number: Size, steps: Size) {
  require differ_in_originals(a, b)
  claim visits_before(a, stage, number, steps) == visits_before(b, stage, number, steps)
  decreases (number, steps)

  if steps > 0 {
    same_visits(a, b, stage, number, steps - 1)
  } else if 0 < number <= a.size {
    same_visits(a, b, stage, number - 1, a[number - 1].route.size)
  }
}

proof fn same_carrier(a: [Flow], b: [Flow], number: Int, step: Int) {
  require differ_in_originals(a, b)
  claim carrier_of(a, number, step) == carrier_of(b, number, step)
}

proof fn same_carried(a: [Flow], b: [Flow], visits: [Visit]) {
  require differ_in_originals(a, b)
  claim streams_among(a, visits) == streams_among(b, visits)
  decreases visits.size

  if visits.last() is some(last) {
    same_carried(a, b, visits[..visits.size - 1])
    same_carrier(a, b, last.flow, last.step)
  }
}

proof fn same_streams(a: [Flow], b: [Flow], stage: Text) {
  require differ_in_originals(a, b), a.size <= 1 << 56
  claim streams_at(a, stage) == streams_at(b, stage)

  same_visits(a, b, stage, a.size, 0)
  same_carried(a, b, visits_to(a, stage))
}

proof fn rules_ignore_originals(network: Network, stages: [Stage], a: [Flow], b: [Flow]) {
  require differ_in_originals(a, b), a.size <= 1 << 56, follows_the_rules(network, stages, b)
  claim follows_the_rules(network, stages, a)

  prove every number, flow in network.flows {
    every step in 0..flow.hops.size { carrier_of(a, number, step) == carrier_of(b, number, step) }
  } by {
    same_carrier(a, b, number, step)
  }

  prove every stage in stages { streams_at(a, stage.name) == streams_at(b, stage.name) } by {
    same_streams(a, b, stage.name)
  }
}

spec fn both_follow(x: Network, y: Network, stages: [Stage], flows: [Flow]) -> Bool {
  flows.size <= 1 << 56
    and follows_the_rules(x, stages, flows)
    and follows_the_rules(y, stages, flows)
}

spec fn hops_of(network: Network) -> [List<Hop>] { network.flows.map(flow => flow.hops) }

spec fn is_same_hop(x: Network, y: Network, number: Int, step: Int) -> Bool {
  0 <= number < min(x.flows.size, y.flows.size)
    and 0 <= step < min(x.flows[number].hops.size, y.flows[number].hops.size)
    and x.flows[number].hops[step] == y.flows[number].hops[step]
}

// Each flow that takes the stage has the same hop there, or `back` steps before it.
spec fn agree_at(x: Network, y: Network, flows: [Flow], stage: Text, back: Size) -> Bool {
  every number, flow in flows {
    every step in back..flow.route.size {
      if flow.route[step] == stage { is_same_hop(x, y, number, step - back) }
    }
  }
}

proof fn one_service(f: Curve, g: Curve, stage: Curve, curves: [Curve?], at: Int) {
  require is_left_for(f, stage, curves, at), is_left_for(g, stage, curves, at)
  claim f == g

  equal_just_when_they_agree(f, g)
}

proof fn one_hop(p: Hop, q: Hop, stage: Text) {
  require is_hop(p, stage), is_hop(q, stage), p.arrivals == q.arrivals, p.service == q.service
  claim p == q

  if p.departures is :curve(f) and q.departures is :curve(g) { equal_just_when_they_agree(f, g) }
}

proof fn arrivals_agree(x: Network, y: Network, stages: [Stage], flows: [Flow], stage: Text) {
  require both_follow(x, y, stages, flows), agree_at(x, y, flows, stage, 1)
  claim every stream in streams_at(flows, stage) {
    is_visit_to(flows, stage, stream)
      and x.flows[stream.flow].hops[stream.step].arrivals
        == y.flows[stream.flow].hops[stream.step].arrivals
  }

  claim curves_at(streams_at(flows, stage), hops_of(x))
    == curves_at(streams_at(flows, stage), hops_of(y))

  streams_are_listed(flows, stage)
}

proof fn stage_agrees(x: Network, y: Network, stages: [Stage], flows: [Flow], at: Int) {
  require both_follow(x, y, stages, flows), 0 <= at < stages.size
  require agree_at(x, y, flows, stages[at].name, 1)
  claim agree_at(x, y, flows, stages[at].name, 0)

  stage = stages[at]
  streams = streams_at(flows, stage.name)
  streams_are_listed(flows, stage.name)
  arrivals_agree(x, y, stages, flows, stage.name)
  prove every place, stream in streams { is_same_hop(x, y, stream.flow, stream.step) } by {
    (p, q) = (x.flows[stream.flow].hops[stream.step], y.flows[stream.flow].hops[stream.step])
    one_service(p.service, q.service, stage.service, curves_at(streams, hops_of(x)), place)
    one_hop(p, q, stage.name)
  }
}

proof fn agree_in_turn(
  x: Network,
  y: Network,
  stages: [Stage],
  flows: [Flow],
  order: [Size],
  turns: Int,
) {
  require both_follow(x, y, stages, flows),
    is_in_order(order, stages, flows),
    0 <= turns <= order.size
  claim every turn in 0..turns { agree_at(x, y, flows, stages[order[turn]].name, 0) }
  decreases turns

  if turns > 0 {
    agree_in_turn(x, y, stages, flows, order, turns - 1)
    stage_agrees(x, y, stages, flows, order[turns - 1])
  }
}

proof fn hops_agree(x: Network, y: Network, stages: [Stage], flows: [Flow]) {
  require both_follow(x, y, stages, flows)
  claim hops_of(x) == hops_of(y)

  prove every order: Order {
    if is_in_order(order.turns, stages, flows) { hops_of(x) == hops_of(y) }
  } by {
    agree_in_turn(x, y, stages, flows, order.turns, order.turns.size)
    prove every at in 0..stages.size { agree_at(x, y, flows, stages[at].name, 0) }
    prove every number, flow in flows {
      every step in 0..flow.route.size { is_same_hop(x, y, number, step) }
    }
  }
}

proof fn one_flow_bounds(p: FlowBounds, q: FlowBounds, flow: Flow, sent: Curve) {
  require are_flow_bounds(p, flow, sent), are_flow_bounds(q, flow, sent), p.hops == q.hops
  claim p == q

  equal_just_when_they_agree(p.service, q.service)
}

proof fn one_load(p: Rate, q: Rate, flows: [Flow], streams: [Visit]) {
  require is_load(p, flows, streams), is_load(q, flows, streams)
  claim p == q

  // The streams have just one list of rates, and a list has just one sum.
  prove every a: List<Rate> {
    every b: List<Rate> {
      if are_source_rates(a, flows, streams) and are_source_rates(b, flows, streams) { a == b }
    }
  }

  prove every rates: List<Rate> {
    if rate.is_sum_of(p, rates) and rate.is_sum_of(q, rates) { p == q }
  } by {
    rate.one_sum(p, q, rates)
    equal_rates_are_equal(p, q)
  }
}

proof fn one_stage_bounds(
  p: StageBounds,
  q: StageBounds,
  stage: Stage,
  flows: [Flow],
  hops: [List<Hop>],
) {
  require are_stage_bounds(p, stage, flows, hops), are_stage_bounds(q, stage, flows, hops)
  claim p.load == q.load and p.rate == q.rate and p.buffer == q.buffer

  one_load(p.load, q.load, flows, streams_at(flows, stage.name))
  curves = curves_at(streams_at(flows, stage.name), hops)
  prove every f: Curve {
    every g: Curve {
      if is_sum(f, curves) and is_sum(g, curves) { f == g }
    }
  } by {
    equal_just_when_they_agree(f, g)
  }
}

proof fn rules_fix_the_numbers(x: Network, y: Network, stages: [Stage], flows: [Flow]) {
  require both_follow(x, y, stages, flows)
  claim have_same_numbers(x, y)

  hops_agree(x, y, stages, flows)
  prove every number, flow in flows { x.flows[number] == y.flows[number] } by {
    if source_curve(flows, flow) is some(sent) {
      one_flow_bounds(x.flows[number], y.flows[number], flow, sent)
    }
  }

  prove every at, stage in x.stages {
    stage.load == y.stages[at].load
      and stage.rate == y.stages[at].rate
      and stage.buffer == y.stages[at].buffer
  } by {
    one_stage_bounds(stage, y.stages[at], stages[at], flows, hops_of(x))
  }
}
