// Follows flows through a network of shared stages.

part proofs/network

import ../minplus {
  Bound, Curve, Rates, Traffic, backlog_bound, chain, delay_bound, is_backlog, is_cheapest_sharing,
  is_delay,
}
import ./inputs { Flow, InvalidNetwork, Stage }
import ./invalid { Invalid }
import ./layout { Layout, layout_of }
import ./lines { is_one_line, on_one_line }
import ./overflow { Overflow }
import ./rate { Rate, is_sum_of, sum_of_all }
import ./repeating { Tick }
import ./routes {
  Visit, are_routed, has_visits, have_own_names, is_in_order, is_visit_to, visits_to,
}
import ./sharing { Hop, hop_through, is_hop, is_left_for, is_sum, services, total, total_work }
import ./sources { Source, are_sources, is_source, source_curve }
import ./streams {
  Carriers, are_carriers, are_together, carrier_of, streams_are_found, streams_are_listed,
  streams_at,
}

// All that has been worked out for some stages and flows, in the order that they were listed.
pub type Network { pub readonly flows: List<FlowBounds>, pub readonly stages: List<StageBounds> }

pub data FlowBounds {
  name: Text,
  hops: List<Hop>,      // It has one for each stage of its route.
  departures: Traffic,  // This is its curve as it leaves the network.
  service: Curve,       // The bounds are for this chain of its services.
  backlog: Bound,
  delay: Bound,
}

pub data StageBounds {
  name: Text,
  load: Rate,  // This is the sum of its flows' long-run rates, with copies counted once.
  rate: Rate,
  buffer: Bound,
  flows_with_no_curve: List<Text>,
}

pub fn Network.new(stages: [Stage], flows: [Flow]) -> Network fails InvalidNetwork | Overflow {
  claim if succeeds { follows_the_rules(result, stages, flows) }
  claim if succeeds {
    every flow in flows {
      any source in 0..flows.size { is_source(flows, source, flow) }
    }
  }

  layout = layout_of(stages, flows)
  hops = follow(stages, flows, layout)

  var stage_bounds = List<StageBounds>(), flow_bounds = List<FlowBounds>()
  for at, stage in stages {
    invariant stage_bounds.size == at
    invariant every done in 0..at {
      are_stage_bounds(stage_bounds[done], stages[done], flows, hops)
    }

    stage_bounds.push(bounds_of_stage(stage, layout.visits[at], flows, layout, hops))
  }

  for at, flow in flows {
    invariant flow_bounds.size == at
    invariant every done in 0..at {
      flow_bounds[done].hops == hops[done]
        and source_curve(flows, flows[done]) is some(sent)
        and are_flow_bounds(flow_bounds[done], flows[done], sent)
    }

    flow_bounds.push(bounds_of_flow(flow, layout.sources[at].sent, hops[at]))
  }

  Network { flows: flow_bounds, stages: stage_bounds }
}

// Returns each flow's hops. A stage's turn comes once all of its flows have been followed up to it.
fn follow(stages: [Stage], flows: [Flow], layout: Layout) -> List<List<Hop>> fails Overflow {
  proved require has_visits(layout.visits, stages, flows), are_routed(stages, flows)
  proved require is_in_order(layout.order, stages, flows), knows_copies(layout, flows)
  claim if succeeds { are_trails(result, flows) and are_carried(result, flows) }
  claim if succeeds {
    every at, flow in flows { result[at].size == flow.route.size }
  }

  claim if succeeds {
    every stage in stages { is_passed(stage, flows, result) }
  }

  var hops = List.filled(flows.size, List<Hop>())
  for turn, at in layout.order {
    // Each flow has been followed some way, in step with its carrier, and past all earlier stages.
    invariant are_trails(hops, flows) and are_carried(hops, flows)
    invariant every done in layout.order[..turn] { is_passed(stages[done], flows, hops) }

    spec before = hops
    proof routes.visits_are_listed(flows, stages[at].name)
    proof streams_are_listed(flows, stages[at].name)
    proof streams_are_found(layout.carriers, flows, stages[at].name, layout.visits[at])
    pass(stages[at], layout.carriers.streams(layout.visits[at]), flows, layout, edit hops)
    spec passed = hops
    ride_along(layout.visits[at], flows, layout, edit hops)
    proof sharing_lasts(stages[at].service, streams_at(flows, stages[at].name), passed, hops)
    prove is_passed(stages[at], flows, hops) and extends(hops, before)
  }

  prove every at in 0..stages.size { is_passed(stages[at], flows, hops) }

  prove every at, flow in flows { hops[at].size == flow.route.size } by {
    trail_is_whole(stages, flows, hops, at)
  }

  hops
}

// Takes each of a stage's streams through it. A stream is given as its carrier's visit.
fn pass(stage: Stage, streams: [Visit], flows: [Flow], layout: Layout, edit hops: List<List<Hop>>)
    fails Overflow {
  proved require knows_copies(layout, flows), are_trails(hops, flows), are_carried(hops, flows)
  proved require every stream in streams {
    is_visit_to(flows, stage.name, stream)
      and carrier_of(flows, stream.flow, stream.step) == stream.flow
  }

  claim if succeeds {
    are_trails(hops, flows) and are_carried(hops, flows) and extends(hops, old hops)
  }

  claim if succeeds { is_shared_out(stage.service, streams, hops) }

  arrivals = streams.map(
    stream => arriving(layout.sources[stream.flow].sent, hops[stream.flow], stream.step)
  )
  curves = arrivals.map(traffic => curve_of(traffic))
  left = services(stage.service, curves)

  for at, stream in streams {
    invariant every done in 0..at { has_hop(hops, streams[done], arrivals[done], left[done]) }

    if hops[stream.flow].size != stream.step { panic("a flow passes each stage once, and in turn") }
    hops[stream.flow].push(hop_through(stage.name, arrivals[at], left[at]))
  }

  prove curves_at(streams, hops) == curves
}

// `visits` has every flow at a stage. Each that isn't a carrier gets the hop that its carrier made.
fn ride_along(visits: [Visit], flows: [Flow], layout: Layout, edit hops: List<List<Hop>>) {
  proved require knows_copies(layout, flows), are_trails(hops, flows), are_carried(hops, flows)
  proved require every visit in visits {
    visit.flow < flows.size
      and visit.step < flows[visit.flow].route.size
      and has_carrier_passed(hops, flows, visit.flow, visit.step)
  }

  claim are_trails(hops, flows) and are_carried(hops, flows) and extends(hops, old hops)
  claim every visit in visits { is_reached(hops, visit) }

  for visit in visits {
    invariant are_trails(hops, flows) and are_carried(hops, flows) and extends(hops, old hops)

    carrier = layout.carriers.of(visit)
    if carrier == visit.flow { continue }
    if hops[visit.flow].size != visit.step { panic("a flow passes each stage once, and in turn") }
    proof carriers_hop_fits(hops, flows, layout.sources, visit)
    hops[visit.flow].push(hops[carrier][visit.step])
  }
}

// Returns a flow's curve after it has passed `step` stages.
fn arriving(sent: Curve, hops: [Hop], step: Size) -> Traffic {
  claim is_arriving(result, sent, hops, step)

  if step == 0 { return :curve(sent) }
  hops.get(step - 1)?.departures else panic("the stages that feed a stage come before it")
}

fn curve_of(traffic: Traffic) -> Curve? {
  if traffic is :curve(curve) { curve } else { none }
}

fn bounds_of_flow(flow: Flow, sent: Curve, hops: [Hop]) -> FlowBounds fails Overflow {
  proved require is_trail(hops, flow, sent), hops.size == flow.route.size
  claim if succeeds { result.hops == hops and are_flow_bounds(result, flow, sent) }

  service = chain(hops.map(hop => hop.service)) catch Invalid(_) { panic("no route is empty") }
  FlowBounds {
    name: flow.name,
    hops,
    departures: arriving(sent, hops, hops.size),
    backlog: backlog_bound(sent, service),
    delay: delay_bound(sent, service),
    service,
  }
}

fn bounds_of_stage(
  stage: Stage,
  visits: [Visit],
  flows: [Flow],
  layout: Layout,
  hops: [List<Hop>],
) -> StageBounds fails Overflow {
  proved require knows_copies(layout, flows), hops.size == flows.size
  proved require visits == visits_to(flows, stage.name), is_passed(stage, flows, hops)
  claim if succeeds { are_stage_bounds(result, stage, flows, hops) }

  proof streams_are_found(layout.carriers, flows, stage.name, visits)
  streams = layout.carriers.streams(visits)
  curves = streams.map(stream => curve_of(hops[stream.flow][stream.step].arrivals))
  prove curves == curves_at(streams, hops)
  rates = streams.map(stream => layout.sources[stream.flow].sent.rate())
  prove are_source_rates(rates, flows, streams)
  load = sum_of_all(rates)
  flows_with_no_curve = visits
    .filter(visit => hops[visit.flow][visit.step].arrivals is :unbounded(_))
    .map(visit => flows[visit.flow].name)

  // A flow keeps its rate from stage to stage, so an overload shows without adding up the curves.
  rate = stage.service.rate()
  buffer: Bound = if not is_above(load, rate) and total(curves) is some(all) {
    backlog_bound(all, stage.service)
  } else {
    :unbounded(Rates { arrivals: load, service: rate })
  }

  StageBounds { name: stage.name, load, rate, buffer, flows_with_no_curve }
}

pub fn Network.flow(self, name: Str) -> read FlowBounds? {
  @flows.first_where(flow => flow.name == name)
}

pub fn Network.stage(self, name: Str) -> read StageBounds? {
  @stages.first_where(stage => stage.name == name)
}

// Returns the flow's hop at a stage, if that's on its route.
pub fn FlowBounds.at(self, stage: Str) -> read Hop? { @hops.first_where(hop => hop.stage == stage) }

// Returns the stages whose load is above their own rate.
pub fn Network.overloaded(self) -> List<StageBounds> {
  @stages.filter(stage => stage.is_overloaded())
}

pub fn StageBounds.is_overloaded(self) -> Bool { is_above(@load, @rate) }

fn is_above(a: Rate, b: Rate) -> Bool { i128(a.work) * b.ticks > i128(b.work) * a.ticks }

// The report has a line for each flow, and then one for each stage.
Network is Shown {
  fn text(self) -> Text {
    (@flows.map(flow => "{flow}") + @stages.map(stage => "{stage}")).join("\n")
  }
}

FlowBounds is Shown {
  fn text(self) -> Text {
    claim is_one_line(result)

    on_one_line("flow {@name}: backlog {@backlog}, delay {@delay}")
  }
}

StageBounds is Shown {
  fn text(self) -> Text {
    claim is_one_line(result)

    var line = "stage {@name}: buffer {@buffer}"
    if @is_overloaded() { line.add(", overloaded with {@load} against {@rate}") }
    if not @flows_with_no_curve.is_empty() {
      line.add(", reached with no curve by {@flows_with_no_curve.join(", ")}")
    }

    on_one_line(line)
  }
}

// The claims above are written in terms of these definitions, which are never compiled.

pub spec fn follows_the_rules(network: Network, stages: [Stage], flows: [Flow]) -> Bool {
  hops = network.flows.map(flow => flow.hops)
  network.flows.size == flows.size
    and network.stages.size == stages.size
    and have_own_names(flows)
    and are_routed(stages, flows)
    and has_no_loop(stages, flows)
    and are_carried(hops, flows)
    and (every at, flow in flows {
      source_curve(flows, flow) is some(sent) and are_flow_bounds(network.flows[at], flow, sent)
    })
    and every at, stage in stages {
      is_shared_out(stage.service, streams_at(flows, stage.name), hops)
        and are_stage_bounds(network.stages[at], stage, flows, hops)
    }
}

// Until their routes part, a flow and its copies have the same hops.
pub spec fn are_carried(hops: [List<Hop>], flows: [Flow]) -> Bool {
  every number, trail in hops {
    every step, hop in trail {
      has_carrier_passed(hops, flows, number, step)
        and hop == hops[carrier_of(flows, number, step)][step]
    }
  }
}

pub spec fn has_carrier_passed(hops: [List<Hop>], flows: [Flow], number: Int, step: Int) -> Bool {
  carrier = carrier_of(flows, number, step)
  0 <= carrier < hops.size and 0 <= step < hops[carrier].size
}

pub spec data Order { turns: List<Size> }

pub spec fn has_no_loop(stages: [Stage], flows: [Flow]) -> Bool {
  any order: Order { is_in_order(order.turns, stages, flows) }
}

pub spec fn are_flow_bounds(bounds: FlowBounds, flow: Flow, sent: Curve) -> Bool {
  bounds.name == flow.name
    and bounds.hops.size == flow.route.size
    and is_trail(bounds.hops, flow, sent)
    and is_arriving(bounds.departures, sent, bounds.hops, flow.route.size)
    and is_cheapest_sharing(bounds.service, bounds.hops.map(hop => hop.service))
    and is_backlog(bounds.backlog, sent, bounds.service)
    and is_delay(bounds.delay, sent, bounds.service)
}

// The hops follow the start of the flow's route, and what leaves each is what reaches the next.
pub spec fn is_trail(hops: [Hop], flow: Flow, sent: Curve) -> Bool {
  hops.size <= flow.route.size and every step, hop in hops {
    is_hop(hop, flow.route[step]) and is_arriving(hop.arrivals, sent, hops, step)
  }
}

pub spec fn is_arriving(traffic: Traffic, sent: Curve, hops: [Hop], step: Int) -> Bool {
  if step == 0 { return traffic is :curve(curve) and curve == sent }
  0 < step <= hops.size and traffic == hops[step - 1].departures
}

// Each stream has a hop at the stage, with the service that the others leave it.
pub spec fn is_shared_out(service: Curve, streams: [Visit], hops: [List<Hop>]) -> Bool {
  every at, stream in streams {
    is_reached(hops, stream)
      and is_left_for(hops[stream.flow][stream.step].service, service, curves_at(streams, hops), at)
  }
}

pub spec fn is_reached(hops: [List<Hop>], visit: Visit) -> Bool {
  visit.flow < hops.size and visit.step < hops[visit.flow].size
}

pub spec fn curves_at(streams: [Visit], hops: [List<Hop>]) -> [Curve?] {
  streams.map(stream => curve_at(stream, hops))
}

pub spec fn curve_at(stream: Visit, hops: [List<Hop>]) -> Curve? {
  if is_reached(hops, stream) and hops[stream.flow][stream.step].arrivals is :curve(curve) {
    curve
  } else {
    none
  }
}

// The load is the sum of the streams' rates at their sources.
pub spec fn is_load(load: Rate, flows: [Flow], streams: [Visit]) -> Bool {
  any rates: List<Rate> {
    are_source_rates(rates, flows, streams) and is_sum_of(load, rates)
  }
}

pub spec fn are_source_rates(rates: [Rate], flows: [Flow], streams: [Visit]) -> Bool {
  rates.size == streams.size and every at, stream in streams {
    stream.flow < flows.size
      and source_curve(flows, flows[stream.flow]) is some(sent)
      and rates[at] == sent.rate()
  }
}

// The buffer is the least that's enough, unless the stage is overloaded or no buffer would be.
pub spec fn are_stage_bounds(
  bounds: StageBounds,
  stage: Stage,
  flows: [Flow],
  hops: [List<Hop>],
) -> Bool {
  curves = curves_at(streams_at(flows, stage.name), hops)
  is_overloaded = bounds.load.work * bounds.rate.ticks > bounds.rate.work * bounds.load.ticks
  bounds.name == stage.name
    and bounds.rate == stage.service.rate()
    and is_load(bounds.load, flows, streams_at(flows, stage.name))
    and match bounds.buffer {
      :at_most(room) => room >= 0
        and not is_overloaded
        and is_room_enough(room, stage.service, curves)
        and every less in 0..room { not is_room_enough(less, stage.service, curves) }
      :unbounded(rates) => rates.service == bounds.rate
        and (if is_overloaded or is_sum(none, curves) {
          rates.arrivals == bounds.load
        } else {
          any sum: Curve { is_sum(sum, curves) and rates.arrivals == sum.rate() }
        })
        and (is_overloaded or every room: Tick {
          room.n < 0 or not is_room_enough(room.n, stage.service, curves)
        })
    }
}

pub spec fn is_room_enough(room: Int, service: Curve, curves: [Curve?]) -> Bool {
  (every curve in curves { curve is not none }) and every t: Tick {
    if t.n >= 0 { total_work(curves, t.n) <= service.value(t.n) + room }
  }
}
