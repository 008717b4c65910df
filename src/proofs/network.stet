part of network

spec fn are_trails(hops: [List<Hop>], flows: [Flow]) -> Bool {
  hops.size == flows.size
    and every at, flow in flows { is_trail(hops[at], flow, source_curve(flows, flow)) }
}

// Hops are only ever added.
spec fn extends(hops: [List<Hop>], before: [List<Hop>]) -> Bool {
  hops.size == before.size and every at, trail in before {
    trail.size <= hops[at].size and every step, hop in trail { hops[at][step] == hop }
  }
}

spec fn has_hop(hops: [List<Hop>], visit: Visit, arrivals: Traffic, service: Curve) -> Bool {
  is_reached(hops, visit)
    and hops[visit.flow][visit.step].arrivals == arrivals
    and hops[visit.flow][visit.step].service == service
}

proof fn sharing_lasts(service: Curve, visits: [Visit], before: [List<Hop>], hops: [List<Hop>]) {
  require is_shared_out(service, visits, before), extends(hops, before)
  claim is_shared_out(service, visits, hops)

  prove every visit in visits { curve_at(visit, hops) == curve_at(visit, before) }
}

proof fn trail_is_whole(stages: [Stage], flows: [Flow], hops: [List<Hop>], at: Int) {
  require 0 <= at < flows.size <= 1 << 56, are_routed(stages, flows), are_trails(hops, flows)
  require every stage in stages {
    is_shared_out(stage.service, visits_to(flows, stage.name), hops)
  }

  claim hops[at].size == flows[at].route.size

  route = flows[at].route
  routes.visits_are_listed(flows, route[route.size - 1])
}
