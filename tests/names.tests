// A name may be any text, and never breaks a line of the report or of a refusal.

import minplus { Curve, Flow, InvalidNetwork, Network, Rate, Stage }

fn server(name: Str, rate: Int) -> Stage {
  Stage { name, service: Curve.rate_latency(Rate(rate), latency: 1) }
}

fn flow(name: Str, route: [Text]) -> Flow {
  Flow { name, arrivals: Curve.batch_arrivals(60, period: 10), route }
}

fn refusal(stages: [Stage], flows: [Flow]) -> Text? {
  _ = Network(stages, flows) catch InvalidNetwork(why) { return "{why}" }
  none
}

test "a name can't add a line to the report" {
  x = flow("x\nstage a: buffer at most 0", ["a"])
  network = Network([server("a", 10)], [x])
  expect "{network}".lines() == [
    `flow x\nstage a: buffer at most 0: backlog at most 60, delay at most 6`,
    "stage a: buffer at most 60",
  ]

  expect network.flow(x.name)?.name == x.name
  expect refusal([server("a", 10)], [x, x]) == `two flows are called x\nstage a: buffer at most 0`
}
