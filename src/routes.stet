// Checks a network's names and routes, and finds who comes to each stage, and an order in which to
// work the stages out.

part proofs/routes

import graph { Graph }
import ./inputs { Flow, InvalidNetwork, Stage, UnknownStage }

// A flow's position in the list of flows, and a stage's position in that flow's route.
pub data Visit { flow: Size, step: Size }

pub fn first_repeat(names: [Text]) -> Text? {
  claim if result is none {
    every i in 0..names.size {
      every j in 0..i { names[j] != names[i] }
    }
  }

  var seen = Set<Text>()
  for name in names {
    if not seen.add(name) { return name }
  }

  none
}

pub fn visits_by_stage(
  stages: [Stage],
  flows: [Flow],
  positions: Map<Text, Size>,
) -> List<List<Visit>> fails InvalidNetwork {
  proved require are_positions(positions, stages)
  claim if succeeds {
    has_visits(result, stages, flows) and are_routed(stages, flows)
  }

  var visits = List.filled(stages.size, List<Visit>())
  for number, flow in flows {
    invariant has_visits_before(visits, stages, flows, number, 0)
      and are_routed(stages, flows[..number])

    if flow.route.is_empty() { fail :empty_route(flow.name) }
    for step, name in flow.route {
      invariant has_visits_before(visits, stages, flows, number, step)

      at = positions.get(name)
        else fail :unknown_stage(UnknownStage { flow: flow.name, stage: name })
      visits[at].push(Visit { flow: number, step })
    }
  }

  visits
}

pub fn feeders_first(stages: [Stage], flows: [Flow], positions: Map<Text, Size>) -> List<Size>
    fails InvalidNetwork {
  proved require are_positions(positions, stages), are_routed(stages, flows)
  claim if succeeds { is_in_order(result, stages, flows) }

  var feeds = List<(Int, Int)>()
  for number, flow in flows {
    invariant every earlier in 0..number {
      has_feeds(feeds, positions, flows[earlier].route, flows[earlier].route.size)
    }

    for step in 1..flow.route.size {
      invariant has_feeds(feeds, positions, flow.route, step)

      feeds.push((positions[flow.route[step]], positions[flow.route[step - 1]]))
    }
  }

  sorted(stages, feeds)
}

// Each feed is a stage, and one that a flow comes to it from.
fn sorted(stages: [Stage], feeds: [(Int, Int)]) -> List<Size> fails InvalidNetwork {
  claim if succeeds {
    has_each(result, stages.size) and follows_feeds(result, feeds)
  }

  fed_by = Graph.from_edges(stages.size, feeds) else panic("routes have under 2^30 steps in all")
  order = fed_by.reverse_toposort() catch cycle {
    at = cycle.nodes.first() else panic("a cycle isn't empty")
    fail :loop_through(stages.get(at)?.name else panic("a cycle is made of stages"))
  }

  order.map(at => Size(at))
}

pub spec fn have_own_names(flows: [Flow]) -> Bool {
  every a in 0..flows.size {
    every b in 0..a { flows[a].name != flows[b].name }
  }
}

// Every visit to a stage, in the order that the flows are listed.
pub spec fn visits_to(flows: [Flow], stage: Text) -> [Visit] {
  count = Size.of(flows.size) else return []
  visits_before(flows, stage, count, 0)
}

// The visits of the flows before `number`, and then those of its own first `steps` steps.
pub spec fn visits_before(flows: [Flow], stage: Text, number: Size, steps: Size) -> [Visit] {
  decreases (number, steps)

  if steps == 0 {
    if number == 0 or number > flows.size { return [] }
    return visits_before(flows, stage, number - 1, flows[number - 1].route.size)
  }

  earlier = visits_before(flows, stage, number, steps - 1)
  visit = Visit { flow: number, step: steps - 1 }
  if is_visit_to(flows, stage, visit) { earlier + [visit] } else { earlier }
}

pub spec fn is_visit_to(flows: [Flow], stage: Text, visit: Visit) -> Bool {
  visit.flow < flows.size
    and visit.step < flows[visit.flow].route.size
    and flows[visit.flow].route[visit.step] == stage
}

pub spec fn has_visits(visits: [List<Visit>], stages: [Stage], flows: [Flow]) -> Bool {
  visits.size == stages.size
    and every at, stage in stages { visits[at] == visits_to(flows, stage.name) }
}

pub spec fn are_routed(stages: [Stage], flows: [Flow]) -> Bool {
  every flow in flows {
    flow.route.size >= 1 and every name in flow.route { is_listed(stages, name) }
  }
}

pub spec fn is_listed(stages: [Stage], name: Text) -> Bool {
  any stage in stages { stage.name == name }
}

// The order has every stage, and each comes after those from which a flow goes to it.
pub spec fn is_in_order(order: [Size], stages: [Stage], flows: [Flow]) -> Bool {
  has_each(order, stages.size) and every turn in 0..order.size {
    every flow in flows {
      every step in 1..flow.route.size {
        if flow.route[step] == stages[order[turn]].name {
          any earlier in 0..turn { stages[order[earlier]].name == flow.route[step - 1] }
        }
      }
    }
  }
}

pub spec fn has_each(order: [Size], count: Int) -> Bool {
  (every at in order { at < count }) and every at in 0..count {
    any turn in 0..order.size { order[turn] == at }
  }
}
