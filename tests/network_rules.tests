// Checks networks against their rules, followed word for word with the calls for single stages.
// This model has no order of stages, shares no sums and takes no shortcuts.

import minplus {
  Bound, Curve, Flow, Network, Rate, Rates, Stage, Traffic, backlog_bound, chain, delay_bound,
  departures, leftover,
}
import random
import ./model { NetworkSketch }

data Rules { stages: List<Stage>, flows: List<Flow> }

fn nothing() -> Curve { Curve.token_bucket(0, Rate(0)) }

// A flow's curve after it has passed `step` stages.
fn Rules.curve(self, flow: Flow, step: Int) -> Traffic {
  if step == 0 { return :curve(flow.arrivals) }
  before = @curve(flow, step - 1)
  :curve(curve) = before else return before
  departures(curve, @service(flow, flow.route[step - 1]))
}

fn Rules.service(self, flow: Flow, name: Str) -> Curve {
  stage = @stages.first_where(stage => stage.name == name) else panic("routes take listed stages")
  others = @sum(@flows.filter(other => other.name != flow.name), name) else return nothing()
  leftover(stage.service, others)
}

// The sum of these flows' curves at a stage, or none if one of them reaches it with no curve.
fn Rules.sum(self, flows: [Flow], stage: Text) -> Curve? {
  var sum = nothing()
  for flow in flows {
    step = flow.route.find(stage) else continue
    :curve(curve) = @curve(flow, step) else return none
    sum = sum.plus(curve)
  }

  sum
}

fn Rules.check_flow(self, network: Network, flow: Flow) {
  found = network.flow(flow.name) else panic("the flow is listed")
  services = flow.route.map(stage => @service(flow, stage))
  for step, stage in flow.route {
    hop = found.at(stage) else panic("the stage is on its route")
    expect hop.arrivals == @curve(flow, step) and hop.service == services[step]
    expect hop.departures == @curve(flow, step + 1)
  }

  expect found.departures == @curve(flow, flow.route.size) and found.service == chain(services)
  expect found.backlog == backlog_bound(flow.arrivals, chain(services))
  expect found.delay == delay_bound(flow.arrivals, chain(services))
}

fn Rules.check_stage(self, network: Network, stage: Stage) {
  found = network.stage(stage.name) else panic("the stage is listed")
  var sources = nothing(), without_curve = List<Text>()
  for flow in @flows {
    step = flow.route.find(stage.name) else continue
    sources = sources.plus(flow.arrivals)
    if @curve(flow, step) is :unbounded(_) { without_curve.push(flow.name) }
  }

  (load, rate) = (sources.rate(), stage.service.rate())
  expect found.load == load and found.rate == rate and found.flows_with_no_curve == without_curve
  expect network.overloaded().has(found) == (load.work * rate.ticks > rate.work * load.ticks)
  expect found.buffer == match @sum(@flows, stage.name) {
    some(sum) => backlog_bound(sum, stage.service)
    none => Bound.unbounded(Rates { arrivals: load, service: rate })
  }
}

test "a network's numbers follow its rules, in any order" (sketch: NetworkSketch, seed: u64) {
  var stages = sketch.stage_list(), flows = sketch.flow_list(), rng = random.new(seed)
  rng.shuffle(edit stages)
  rng.shuffle(edit flows)
  network = Network(stages, flows)
  expect network.stages.map(stage => stage.name) == stages.map(stage => stage.name)
  expect network.flows.map(flow => flow.name) == flows.map(flow => flow.name)

  rules = Rules { stages, flows }
  for flow in flows { rules.check_flow(network, flow) }
  for stage in stages { rules.check_stage(network, stage) }
}
