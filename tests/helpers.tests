// Short ways to write a network and to read its results, which all the tests of networks share.

import minplus { Bound, Curve, Flow, InvalidNetwork, Network, Rate, Rates, Stage }

pub fn bucket(burst: Int, work: Int, per: Int = 1) -> Curve {
  Curve.token_bucket(burst, Rate(work, per))
}

pub fn batches(size: Int, per: Int) -> Curve { Curve.batch_arrivals(size, period: per) }

pub fn server(name: Str, rate: Int, latency: Int) -> Stage {
  Stage { name, service: Curve.rate_latency(Rate(rate), latency) }
}

// Here and below, several names are written as one text, with spaces between them.
pub fn servers(names: Str, rate: Int, latency: Int) -> List<Stage> {
  names.words().map(name => server(name, rate, latency))
}

pub fn flow(name: Str, arrivals: Curve, route: Str) -> Flow {
  Flow { name, arrivals, route: route.words().map(stage => Text(stage)) }
}

pub fn copy_of(original: Str, name: Str, route: Str) -> Flow {
  Flow.copy_of(original, name, route.words().map(stage => Text(stage)))
}

// These two are for tests in which the curves hardly matter.
pub fn slow_stages(names: Str = "A B C D") -> List<Stage> { servers(names, 1, latency: 1) }
pub fn trickle(name: Str, route: Str) -> Flow { flow(name, bucket(1, 1, per: 9), route) }

// The test that calls this is run with the flows as they're listed, and again with them reversed.
pub fn in_either_order(flows: [Flow]) -> List<Flow> {
  if each(false, true) { flows.reversed() } else { flows }
}

pub fn refusal(stages: [Stage], flows: [Flow]) -> InvalidNetwork? {
  _ = Network(stages, flows) catch InvalidNetwork(why) { return why }
  none
}

pub fn sentence(why: InvalidNetwork?) -> Text? { "{try why}" }

// Returns a flow's backlog, and then its delay.
pub fn bounds_of(network: Network, name: Str) -> List<Bound> {
  found = network.flow(name) else panic("the flow is listed")
  [found.backlog, found.delay]
}

pub fn buffers_of(network: Network, names: Str) -> List<Bound> {
  names.words().map(name => network.stage(name)?.buffer else panic("the stage is listed"))
}

pub fn loads_of(network: Network) -> List<Rate> { network.stages.map(stage => stage.load) }

// Returns the name, the load and the rate of each overloaded stage.
pub fn overloads_of(network: Network) -> List<(Text, Rate, Rate)> {
  network.overloaded().map(stage => (stage.name, stage.load, stage.rate))
}

pub fn at_most(amounts: [Int]) -> List<Bound> { amounts.map(amount => Bound.at_most(amount)) }

pub fn rates(arrivals: Int, service: Int) -> Rates {
  Rates { arrivals: Rate(arrivals), service: Rate(service) }
}

// Returns the report's words for a bound that's unbounded at these rates.
pub fn unbounded(arrivals: Int, service: Int) -> Text {
  "unbounded (arrivals {arrivals} per tick, service {service} per tick)"
}

// The parcel line of README.md.
pub fn parcel_stages() -> List<Stage> {
  [
    Stage { name: "sorter", service: Curve.batch_service(40, period: 120) },
    server("scanner", 1, latency: 2),
    server("belt", 2, latency: 45),
    Stage { name: "lift", service: Curve.batch_service(12, period: 20) },
  ]
}

pub fn parcel_flows() -> List<Flow> {
  [
    flow("express", bucket(5, 1, per: 4), "sorter scanner"),
    flow("vans", batches(30, per: 60), "scanner belt lift"),
  ]
}

// Flow x overloads A, and then starves y at B, which starves z at C. Flow w is out of their way.
pub fn overloaded_network() -> Network {
  stages = [server("A", 1, 0), server("B", 10, 1), server("C", 10, 1), server("D", 2, 3)]
  Network(stages, [
    flow("x", bucket(1, 2), "A B"),
    flow("y", bucket(3, 1), "D B C"),
    flow("z", bucket(7, 0), "C"),
    flow("w", bucket(2, 1, per: 2), "D"),
  ])
}
