// Checks networks against their rules, followed word for word with the calls for single stages.
// This model has no order of stages, shares no sums and takes no shortcuts.

import minplus {
  Bound, Curve, Flow, Network, Rate, Rates, Stage, Traffic, backlog_bound, chain, delay_bound,
  departures, leftover,
}
import random
import ./helpers { batches, bucket, copy_of, flow, server }
import ./model { FewCopies, NetworkSketch }

data Rules { stages: List<Stage>, flows: List<Flow> }

fn nothing() -> Curve { Curve.token_bucket(0, Rate(0)) }

fn Rules.original(self, flow: Flow) -> Flow {
  name = flow.original else return flow
  @flows.first_where(other => other.name == name) else panic("the original is listed")
}

fn Rules.sent(self, flow: Flow) -> Curve {
  @original(flow).arrivals else panic("an original has a curve")
}

// The work that a flow brings to a stage, as who sent it and the way that it came.
fn Rules.work(self, flow: Flow, stage: Text) -> List<Text>? {
  [@original(flow).name] + flow.route[..try flow.route.find(stage)]
}

// Those of the flows that take a stage, with any that bring the same work counted once.
fn Rules.counted(self, flows: [Flow], stage: Text) -> List<Flow> {
  var by_work = Map<List<Text>, Flow>()
  for flow in flows {
    if @work(flow, stage) is some(work) { by_work[work] = flow }
  }

  by_work.values()
}

// A flow's curve after it has passed `step` stages.
fn Rules.curve(self, flow: Flow, step: Int) -> Traffic {
  if step == 0 { return :curve(@sent(flow)) }
  before = @curve(flow, step - 1)
  :curve(curve) = before else return before
  departures(curve, @service(flow, flow.route[step - 1]))
}

fn Rules.service(self, flow: Flow, name: Str) -> Curve {
  stage = @stages.first_where(stage => stage.name == name) else panic("routes take listed stages")
  others = @flows.filter(other => @work(other, name) != @work(flow, name))
  leftover(stage.service, @sum(others, name) else return nothing())
}

// The sum of these flows' curves at a stage, or none if one of them reaches it with no curve.
fn Rules.sum(self, flows: [Flow], stage: Text) -> Curve? {
  var sum = nothing()
  for flow in @counted(flows, stage) {
    step = flow.route.find(stage) else continue
    :curve(curve) = @curve(flow, step) else return none
    sum = sum.plus(curve)
  }

  sum
}

fn Rules.check_flow(self, network: Network, flow: Flow) {
  found = network.flow(flow.name) else panic("the flow is listed")
  services = flow.route.map(stage => @service(flow, stage))
  for step, stage in flow.route {
    hop = found.at(stage) else panic("the stage is on its route")
    expect hop.arrivals == @curve(flow, step) and hop.service == services[step]
    expect hop.departures == @curve(flow, step + 1)
  }

  expect found.departures == @curve(flow, flow.route.size) and found.service == chain(services)
  expect found.backlog == backlog_bound(@sent(flow), chain(services))
  expect found.delay == delay_bound(@sent(flow), chain(services))
}

fn Rules.check_stage(self, network: Network, stage: Stage) {
  found = network.stage(stage.name) else panic("the stage is listed")
  var sources = nothing(), without_curve = List<Text>()
  for flow in @counted(@flows, stage.name) { sources = sources.plus(@sent(flow)) }
  for flow in @flows {
    step = flow.route.find(stage.name) else continue
    if @curve(flow, step) is :unbounded(_) { without_curve.push(flow.name) }
  }

  (load, rate) = (sources.rate(), stage.service.rate())
  expect found.load == load and found.rate == rate and found.flows_with_no_curve == without_curve
  expect network.overloaded().has(found) == (load.work * rate.ticks > rate.work * load.ticks)
  expect found.buffer == match @sum(@flows, stage.name) {
    some(sum) => backlog_bound(sum, stage.service)
    none => Bound.unbounded(Rates { arrivals: load, service: rate })
  }
}

fn check_shuffled(take stages: List<Stage>, take flows: List<Flow>, seed: u64) {
  var rng = random.new(seed)
  rng.shuffle(edit stages)
  rng.shuffle(edit flows)
  network = Network(stages, flows)
  expect network.stages.map(stage => stage.name) == stages.map(stage => stage.name)
  expect network.flows.map(flow => flow.name) == flows.map(flow => flow.name)

  rules = Rules { stages, flows }
  for flow in flows { rules.check_flow(network, flow) }
  for stage in stages { rules.check_stage(network, stage) }
}

test "a network's numbers follow its rules, in any order" (sketch: NetworkSketch, seed: u64) {
  check_shuffled(sketch.stage_list(), sketch.flow_list(), seed)
}

test "a network with copies follows its rules, in any order" (
  sketch: NetworkSketch,
  copies: FewCopies,
  seed: u64,
) {
  check_shuffled(sketch.stage_list(), sketch.flows_with(copies), seed)
}

// Drawn routes seldom part and meet again, so this tries every way to.
test "three flows from one source follow the rules, on any routes from the first stage" {
  stages = List.filled_by(4, at => server("{at}", if at == 1 { 2 } else { 7 }, latency: at))
  routes = ["0", "0 1", "0 2", "0 3", "0 1 2", "0 1 3", "0 2 3", "0 1 2 3"]
  flows: List<Flow> = [
    flow("x", batches(4, per: 2), each(routes)),
    copy_of("x", "y", each(routes)),
    copy_of("x", "z", each(routes)),
    flow("other", bucket(3, 1), "1 3"),
  ]

  check_shuffled(stages, flows, seed: 1)
}

test "any copy could as well be the original" (sketch: NetworkSketch, copies: FewCopies) {
  rules = Rules { stages: sketch.stage_list(), flows: sketch.flows_with(copies) }
  network = Network(rules.stages, rules.flows)
  for heir in rules.flows {
    original = rules.original(heir)
    flows = rules.flows.map(flow => {
      if rules.original(flow) != original { return flow }
      if flow != heir { return Flow.copy_of(heir.name, flow.name, flow.route) }
      Flow { name: heir.name, arrivals: original.arrivals, route: heir.route }
    })

    again = Network(rules.stages, flows)
    expect again.flows == network.flows and again.stages == network.stages
  }
}
