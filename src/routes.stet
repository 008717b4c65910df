// Checks a network's names and routes, and finds who comes to each stage, and an order in which to
// work the stages out.

part proofs/routes

import graph { Graph }
import ../minplus { Curve }
import ./lines { is_one_line, on_one_line }
import ./streams { Carriers, are_carriers }

pub data Stage { name: Text, service: Curve }

// `arrivals` is the flow's curve at its source, and `route` names the stages that it takes in turn.
// If it names an `original`, it's a copy of that flow, and needs no curve. It can't have another.
pub data Flow { name: Text, arrivals: Curve?, route: List<Text>, original: Text? = none }

// A flow that's sent as one with its original, and copied where their routes part. It has the
// original's curve, and has to begin at the same stage.
pub fn Flow.copy_of(original: Str, name: Str, route: [Text]) -> Flow {
  claim result.name == name and result.route == route
  claim result.original == original and result.arrivals is none

  Flow { name, arrivals: none, route, original }
}

// The name of the flow that's sent: this one, or else its original.
pub fn Flow.source(self) -> Str { @original else @name }

// Why some stages and flows don't make a network.
pub type InvalidNetwork =
  | repeated_stage(Text)
  | repeated_flow(Text)
  | empty_route(Text)
  | unknown_stage(UnknownStage)
  | loop_through(Text)
  | unknown_original(Text)
  | copy_of_copy(Text)
  | begins_elsewhere(Text)
  | no_curve(Text)
  | other_curve(Text)

pub data UnknownStage { flow: Text, stage: Text }

InvalidNetwork is Shown {
  fn text(self) -> Text {
    claim is_one_line(result)

    sentence = match self {
      :repeated_stage(name) => "two stages are called {name}"
      :repeated_flow(name) => "two flows are called {name}"
      :empty_route(flow) => "flow {flow} has an empty route"
      :unknown_stage(step) => "flow {step.flow} takes stage {step.stage}, which isn't listed"
      :loop_through(stage) => "the routes lead from stage {stage} back to itself"
      :unknown_original(flow) => "flow {flow} is a copy of a flow that isn't listed"
      :copy_of_copy(flow) => "flow {flow} is a copy of a copy, or of itself"
      :begins_elsewhere(flow) => "flow {flow} begins at another stage than its original"
      :no_curve(flow) => "flow {flow} has neither a curve nor an original"
      :other_curve(flow) => "flow {flow} has a curve that isn't its original's"
    }

    on_one_line(sentence)
  }
}

// A flow's position in the list of flows, and a stage's position in that flow's route.
pub data Visit { flow: Size, step: Size }

// Stages go by their positions in the caller's list. Each has its visits, and comes in `order`
// after every stage that feeds it.
pub data Layout {
  visits: List<List<Visit>>,
  order: List<Size>,
  sources: List<Size>,  // This has, for each flow, its original's position, or else its own.
  carriers: Carriers,
}

// Returns the curve with which the flow at some position is sent.
pub fn Layout.sent(self, flows: [Flow], number: Size) -> read Curve {
  proved require are_sources(@sources, flows), number < flows.size
  claim result == source_curve(flows, flows[number])

  flows[@sources[number]].arrivals else panic("a source has a curve")
}

pub fn layout_of(stages: [Stage], flows: [Flow]) -> Layout fails InvalidNetwork {
  claim if succeeds {
    has_visits(result.visits, stages, flows) and are_routed(stages, flows)
  }

  claim if succeeds { is_in_order(result.order, stages, flows) }
  claim if succeeds {
    are_sources(result.sources, flows) and are_carriers(result.carriers, flows)
  }

  if first_repeat(stages.map(stage => stage.name)) is some(name) { fail :repeated_stage(name) }
  if first_repeat(flows.map(flow => flow.name)) is some(name) { fail :repeated_flow(name) }

  var positions = Map<Text, Size>()
  for at, stage in stages { positions[stage.name] = at }

  visits = visits_by_stage(stages, flows, positions)
  sources = sources_of(flows)
  order = feeders_first(stages, flows, positions)
  Layout { visits, order, carriers: Carriers(flows, sources), sources }
}

fn sources_of(flows: [Flow]) -> List<Size> fails InvalidNetwork {
  proved require have_own_names(flows)
  claim if succeeds { are_sources(result, flows) }

  var positions = Map<Str, Size>()
  for number, flow in flows { positions[flow.name] = number }

  var sources = List<Size>()
  prove every name, at in positions { at < flows.size and flows[at].name == name }
  for number, flow in flows {
    invariant sources.size == number
      and every done, source in sources { is_source(flows, source, flows[done]) }

    source = positions.get(flow.source()) else fail :unknown_original(flow.name)
    if flows[source].original is not none { fail :copy_of_copy(flow.name) }
    if flows[source].route.first() != flow.route.first() { fail :begins_elsewhere(flow.name) }
    if flows[source].arrivals is none { fail :no_curve(flows[source].name) }
    if flow.arrivals is not none and flow.arrivals != flows[source].arrivals {
      fail :other_curve(flow.name)
    }

    sources.push(source)
  }

  sources
}

fn first_repeat(names: [Text]) -> Text? {
  claim if result is none {
    every i in 0..names.size {
      every j in 0..i { names[j] != names[i] }
    }
  }

  var seen = Set<Text>()
  for name in names {
    if not seen.add(name) { return name }
  }

  none
}

fn visits_by_stage(stages: [Stage], flows: [Flow], positions: Map<Text, Size>) -> List<List<Visit>>
    fails InvalidNetwork {
  proved require are_positions(positions, stages)
  claim if succeeds {
    has_visits(result, stages, flows) and are_routed(stages, flows)
  }

  var visits = List.filled(stages.size, List<Visit>())
  for number, flow in flows {
    invariant has_visits_before(visits, stages, flows, number, 0)
      and are_routed(stages, flows[..number])

    if flow.route.is_empty() { fail :empty_route(flow.name) }
    for step, name in flow.route {
      invariant has_visits_before(visits, stages, flows, number, step)
      invariant every passed in 0..step { is_listed(stages, flow.route[passed]) }

      at = positions.get(name)
        else fail :unknown_stage(UnknownStage { flow: flow.name, stage: name })
      visits[at].push(Visit { flow: number, step })
    }
  }

  visits
}

fn feeders_first(stages: [Stage], flows: [Flow], positions: Map<Text, Size>) -> List<Size>
    fails InvalidNetwork {
  proved require are_positions(positions, stages), are_routed(stages, flows)
  claim if succeeds { is_in_order(result, stages, flows) }

  var feeds = List<(Int, Int)>()
  for number, flow in flows {
    invariant every earlier in 0..number {
      has_feeds(feeds, positions, flows[earlier].route, flows[earlier].route.size)
    }

    for step in 1..flow.route.size {
      invariant has_feeds(feeds, positions, flow.route, step)

      feeds.push((positions[flow.route[step]], positions[flow.route[step - 1]]))
    }
  }

  sorted(stages, feeds)
}

// Each feed is a stage, and one that a flow comes to it from.
fn sorted(stages: [Stage], feeds: [(Int, Int)]) -> List<Size> fails InvalidNetwork {
  claim if succeeds {
    has_each(result, stages.size) and follows_feeds(result, feeds)
  }

  fed_by = Graph.from_edges(stages.size, feeds) else panic("routes have under 2^30 steps in all")
  order = fed_by.reverse_toposort() catch cycle {
    at = cycle.nodes.first() else panic("a cycle isn't empty")
    fail :loop_through(stages.get(at)?.name else panic("a cycle is made of stages"))
  }

  order.map(at => Size(at))
}

// A flow's curve at its source, which for a copy is its original's.
pub spec fn source_curve(flows: [Flow], flow: Flow) -> Curve? {
  original = flow.original else return flow.arrivals
  flows.first_where(other => other.name == original)?.arrivals
}

pub spec fn have_own_names(flows: [Flow]) -> Bool {
  every a in 0..flows.size {
    every b in 0..a { flows[a].name != flows[b].name }
  }
}

pub spec fn are_sources(sources: [Size], flows: [Flow]) -> Bool {
  have_own_names(flows)
    and sources.size == flows.size
    and every number, source in sources { is_source(flows, source, flows[number]) }
}

pub spec fn is_source(flows: [Flow], source: Size, flow: Flow) -> Bool {
  source < flows.size
    and flows[source].name == flow.source()
    and flows[source].original is none
    and flows[source].arrivals is not none
    and flows[source].arrivals == source_curve(flows, flow)
    and (flow.arrivals is none or flow.arrivals == flows[source].arrivals)
}

// Every visit to a stage, in the order that the flows are listed.
pub spec fn visits_to(flows: [Flow], stage: Text) -> [Visit] {
  count = Size.of(flows.size) else return []
  visits_before(flows, stage, count, 0)
}

// The visits of the flows before `number`, and then those of its own first `steps` steps.
pub spec fn visits_before(flows: [Flow], stage: Text, number: Size, steps: Size) -> [Visit] {
  decreases (number, steps)

  if steps == 0 {
    if number == 0 or number > flows.size { return [] }
    return visits_before(flows, stage, number - 1, flows[number - 1].route.size)
  }

  earlier = visits_before(flows, stage, number, steps - 1)
  visit = Visit { flow: number, step: steps - 1 }
  if is_visit_to(flows, stage, visit) { earlier + [visit] } else { earlier }
}

pub spec fn is_visit_to(flows: [Flow], stage: Text, visit: Visit) -> Bool {
  visit.flow < flows.size
    and visit.step < flows[visit.flow].route.size
    and flows[visit.flow].route[visit.step] == stage
}

pub spec fn has_visits(visits: [List<Visit>], stages: [Stage], flows: [Flow]) -> Bool {
  visits.size == stages.size
    and every at, stage in stages { visits[at] == visits_to(flows, stage.name) }
}

pub spec fn are_routed(stages: [Stage], flows: [Flow]) -> Bool {
  every flow in flows {
    flow.route.size >= 1 and every name in flow.route { is_listed(stages, name) }
  }
}

pub spec fn is_listed(stages: [Stage], name: Text) -> Bool {
  any stage in stages { stage.name == name }
}

// The order has every stage, and each comes after those from which a flow goes to it.
pub spec fn is_in_order(order: [Size], stages: [Stage], flows: [Flow]) -> Bool {
  has_each(order, stages.size) and every turn in 0..order.size {
    every flow in flows {
      every step in 1..flow.route.size {
        if flow.route[step] == stages[order[turn]].name {
          any earlier in 0..turn { stages[order[earlier]].name == flow.route[step - 1] }
        }
      }
    }
  }
}

pub spec fn has_each(order: [Size], count: Int) -> Bool {
  (every at in order { at < count }) and every at in 0..count {
    any turn in 0..order.size { order[turn] == at }
  }
}
