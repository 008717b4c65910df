// Checks a network's names and routes, and finds who comes to each stage, and an order in which to
// work the stages out.

import graph { Graph }
import ../minplus { Curve }

pub data Stage { name: Text, service: Curve }

// `arrivals` is the flow's curve at its source, and `route` names the stages that it takes in turn.
pub data Flow { name: Text, arrivals: Curve, route: List<Text> }

// Why some stages and flows don't make a network.
pub type InvalidNetwork =
  | repeated_stage(Text)
  | repeated_flow(Text)
  | empty_route(Text)
  | unknown_stage(UnknownStage)
  | loop_through(Text)

pub data UnknownStage { flow: Text, stage: Text }

InvalidNetwork is Shown {
  fn text(self) -> Text {
    match self {
      :repeated_stage(name) => "two stages are called {name}"
      :repeated_flow(name) => "two flows are called {name}"
      :empty_route(flow) => "flow {flow} has an empty route"
      :unknown_stage(step) => "flow {step.flow} takes stage {step.stage}, which isn't listed"
      :loop_through(stage) => "the routes lead from stage {stage} back to itself"
    }
  }
}

// A flow's position in the list of flows, and a stage's position in that flow's route.
pub data Visit { flow: Size, step: Size }

// Stages go by their positions in the caller's list. Each has its visits, and comes in `order`
// after every stage that feeds it.
pub data Layout { visits: List<List<Visit>>, order: List<Size> }

pub fn layout_of(stages: [Stage], flows: [Flow]) -> Layout fails InvalidNetwork {
  if first_repeat(stages.map(stage => stage.name)) is some(name) { fail :repeated_stage(name) }
  if first_repeat(flows.map(flow => flow.name)) is some(name) { fail :repeated_flow(name) }

  var positions = Map<Text, Size>()
  for at, stage in stages { positions[stage.name] = at }

  var visits = List.filled(stages.size, List<Visit>()), feeds = List<(Int, Int)>()
  for number, flow in flows {
    if flow.route.is_empty() { fail :empty_route(flow.name) }
    var previous: Size? = none
    for step, name in flow.route {
      at = positions.get(name)
        else fail :unknown_stage(UnknownStage { flow: flow.name, stage: name })
      visits[at].push(Visit { flow: number, step })
      if previous is some(feeder) { feeds.push((at, feeder)) }
      previous = at
    }
  }

  fed_by = Graph.from_edges(stages.size, feeds) else panic("routes have under 2^30 steps in all")
  order = fed_by.reverse_toposort() catch cycle { fail :loop_through(stages[cycle.nodes[0]].name) }
  Layout { visits, order: order.map(at => Size(at)) }
}

fn first_repeat(names: [Text]) -> Text? {
  var seen = Set<Text>()
  for name in names {
    if not seen.add(name) { return name }
  }

  none
}
