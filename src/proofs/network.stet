part of network

spec fn are_trails(hops: [List<Hop>], flows: [Flow]) -> Bool {
  hops.size == flows.size and every at, flow in flows {
    source_curve(flows, flow) is some(sent) and is_trail(hops[at], flow, sent)
  }
}

spec fn knows_copies(layout: Layout, flows: [Flow]) -> Bool {
  are_sources(layout.sources, flows) and are_carriers(layout.carriers, flows)
}

spec fn is_passed(stage: Stage, flows: [Flow], hops: [List<Hop>]) -> Bool {
  is_shared_out(stage.service, streams_at(flows, stage.name), hops)
    and every visit in visits_to(flows, stage.name) { is_reached(hops, visit) }
}

// A flow and its carrier were together at the step before too, so they arrive with the same curve.
proof fn carriers_hop_fits(hops: [List<Hop>], flows: [Flow], sources: [Source], visit: Visit) {
  require are_sources(sources, flows), are_trails(hops, flows), are_carried(hops, flows)
  require visit.flow < flows.size,
    hops[visit.flow].size == visit.step,
    visit.step < flows[visit.flow].route.size
  require has_carrier_passed(hops, flows, visit.flow, visit.step)

  spec carrier = carrier_of(flows, visit.flow, visit.step)
  spec flow = flows[visit.flow]
  claim is_hop(hops[carrier][visit.step], flow.route[visit.step])
  claim is_arriving(
    hops[carrier][visit.step].arrivals,
    sources[visit.flow].sent,
    hops[visit.flow],
    visit.step,
  )

  if visit.step > 0 {
    streams.together_have_one_carrier(flows, carrier, visit.flow, visit.step - 1)
  }
}

// Hops are only ever added.
spec fn extends(hops: [List<Hop>], before: [List<Hop>]) -> Bool {
  hops.size == before.size and every at, trail in before {
    trail.size <= hops[at].size and every step, hop in trail { hops[at][step] == hop }
  }
}

spec fn has_hop(hops: [List<Hop>], visit: Visit, arrivals: Traffic, service: Curve) -> Bool {
  is_reached(hops, visit)
    and hops[visit.flow][visit.step].arrivals == arrivals
    and hops[visit.flow][visit.step].service == service
}

proof fn sharing_lasts(service: Curve, streams: [Visit], before: [List<Hop>], hops: [List<Hop>]) {
  require is_shared_out(service, streams, before), extends(hops, before)
  claim is_shared_out(service, streams, hops)

  prove every stream in streams { curve_at(stream, hops) == curve_at(stream, before) }
}

proof fn trail_is_whole(stages: [Stage], flows: [Flow], hops: [List<Hop>], at: Int) {
  require 0 <= at < flows.size <= 1 << 56, are_routed(stages, flows), are_trails(hops, flows)
  require every stage in stages { is_passed(stage, flows, hops) }

  claim hops[at].size == flows[at].route.size

  route = flows[at].route
  routes.visits_are_listed(flows, route[route.size - 1])
}
