// Follows flows through a network of shared stages.

import ../minplus { Bound, Curve, Rates, Traffic, backlog_bound, chain, delay_bound }
import ./invalid { Invalid }
import ./overflow { Overflow }
import ./rate { Rate, in_lowest_terms, sum_of }
import ./routes { Flow, InvalidNetwork, Layout, Stage, Visit, layout_of }
import ./sharing { Hop, hop_through, services, total }

// All that has been worked out for some stages and flows, in the order that they were listed.
pub type Network { pub readonly flows: List<FlowBounds>, pub readonly stages: List<StageBounds> }

pub data FlowBounds {
  name: Text,
  hops: List<Hop>,      // It has one for each stage of its route.
  departures: Traffic,  // This is its curve as it leaves the network.
  service: Curve,       // The bounds are for this chain of its services.
  backlog: Bound,
  delay: Bound,
}

pub data StageBounds {
  name: Text,
  load: Rate,  // This is the sum of its flows' long-run rates at their sources.
  rate: Rate,
  buffer: Bound,
  flows_with_no_curve: List<Text>,
}

pub fn Network.new(stages: [Stage], flows: [Flow]) -> Network fails InvalidNetwork | Overflow {
  layout = layout_of(stages, flows)
  hops = follow(stages, flows, layout)

  var stage_bounds = List<StageBounds>(), flow_bounds = List<FlowBounds>()
  for at, stage in stages {
    stage_bounds.push(bounds_of_stage(stage, layout.visits[at], flows, hops))
  }

  for at, flow in flows { flow_bounds.push(bounds_of_flow(flow, hops[at])) }

  Network { flows: flow_bounds, stages: stage_bounds }
}

// Returns each flow's hops. A stage's turn comes once all of its flows have been followed up to it.
fn follow(stages: [Stage], flows: [Flow], layout: Layout) -> List<List<Hop>> fails Overflow {
  var hops = List.filled(flows.size, List<Hop>())
  for at in layout.order { pass(stages[at], layout.visits[at], flows, edit hops) }
  hops
}

// Takes each flow that visits a stage through it.
fn pass(stage: Stage, visits: [Visit], flows: [Flow], edit hops: List<List<Hop>>) fails Overflow {
  arrivals = visits.map(visit => arriving(flows[visit.flow], hops[visit.flow], visit.step))
  left = services(stage.service, arrivals)
  for at, visit in visits {
    hops[visit.flow].push(hop_through(stage.name, arrivals[at], left[at]))
  }
}

// Returns a flow's curve after it has passed `step` stages.
fn arriving(flow: Flow, hops: [Hop], step: Size) -> Traffic {
  if step == 0 { :curve(flow.arrivals) } else { hops[step - 1].departures }
}

fn bounds_of_flow(flow: Flow, hops: [Hop]) -> FlowBounds fails Overflow {
  service = chain(hops.map(hop => hop.service)) catch Invalid(_) { panic("no route is empty") }
  FlowBounds {
    name: flow.name,
    hops,
    departures: arriving(flow, hops, hops.size),
    backlog: backlog_bound(flow.arrivals, service),
    delay: delay_bound(flow.arrivals, service),
    service,
  }
}

fn bounds_of_stage(stage: Stage, visits: [Visit], flows: [Flow], hops: [List<Hop>]) -> StageBounds
    fails Overflow {
  arrivals = visits.map(visit => hops[visit.flow][visit.step].arrivals)
  var load = in_lowest_terms(0, 1), flows_with_no_curve = List<Text>()
  for at, visit in visits {
    load = sum_of(load, flows[visit.flow].arrivals.rate())
    if arrivals[at] is :unbounded(_) { flows_with_no_curve.push(flows[visit.flow].name) }
  }

  // A flow keeps its rate from stage to stage, so an overload shows without adding up the curves.
  rate = stage.service.rate()
  buffer: Bound = if not is_above(load, rate) and total(arrivals) is some(all) {
    backlog_bound(all, stage.service)
  } else {
    :unbounded(Rates { arrivals: load, service: rate })
  }

  StageBounds { name: stage.name, load, rate, buffer, flows_with_no_curve }
}

pub fn Network.flow(self, name: Str) -> read FlowBounds? {
  @flows.first_where(flow => flow.name == name)
}

pub fn Network.stage(self, name: Str) -> read StageBounds? {
  @stages.first_where(stage => stage.name == name)
}

// Returns the flow's hop at a stage, if that's on its route.
pub fn FlowBounds.at(self, stage: Str) -> read Hop? { @hops.first_where(hop => hop.stage == stage) }

// Returns the stages whose load is above their own rate.
pub fn Network.overloaded(self) -> List<StageBounds> {
  @stages.filter(stage => stage.is_overloaded())
}

pub fn StageBounds.is_overloaded(self) -> Bool { is_above(@load, @rate) }

fn is_above(a: Rate, b: Rate) -> Bool { i128(a.work) * b.ticks > i128(b.work) * a.ticks }

// The report has a line for each flow, and then one for each stage.
Network is Shown {
  fn text(self) -> Text {
    (@flows.map(flow => "{flow}") + @stages.map(stage => "{stage}")).join("\n")
  }
}

FlowBounds is Shown {
  fn text(self) -> Text { "flow {@name}: backlog {@backlog}, delay {@delay}" }
}

StageBounds is Shown {
  fn text(self) -> Text {
    var line = "stage {@name}: buffer {@buffer}"
    if @is_overloaded() { line.add(", overloaded with {@load} against {@rate}") }
    if not @flows_with_no_curve.is_empty() {
      line.add(", reached with no curve by {@flows_with_no_curve.join(", ")}")
    }

    line
  }
}
