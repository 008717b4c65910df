// A copy has no curve of its own, and no flow gets numbers for a curve that it wasn't given.

import minplus { Curve, Flow, InvalidNetwork, Network, Rate, Stage }

fn stage_a() -> Stage {
  Stage { name: "a", service: Curve.rate_latency(Rate(10), latency: 1) }
}

fn batches(size: Int) -> Curve { Curve.batch_arrivals(size, period: 10) }

fn flow_x() -> Flow { Flow { name: "x", arrivals: batches(60), route: ["a"] } }

fn copy_y() -> Flow { Flow.copy_of("x", name: "y", route: ["a"]) }

fn refusal_beside_x(y: Flow) -> Text? {
  flows = each([flow_x(), y], [y, flow_x()])
  _ = Network([stage_a()], flows) catch InvalidNetwork(why) { return "{why}" }
  none
}

test "a copy reaches a stage with its original's curve, and shows no other" {
  network = Network([stage_a()], [flow_x(), copy_y()])
  expect "{network}".lines() == [
    "flow x: backlog at most 60, delay at most 6",
    "flow y: backlog at most 60, delay at most 6",
    "stage a: buffer at most 60",
  ]

  expect network.flow("y")?.at("a")?.arrivals == :curve(batches(60))
  expect copy_y().arrivals is none
}

test "a flow with an original and another curve is refused" {
  y = Flow { name: "y", arrivals: batches(each(90, 0)), route: ["a"], original: "x" }
  expect refusal_beside_x(y) == "flow y has a curve that isn't its original's"
}

test "so is a copy whose original has been cleared" {
  expect refusal_beside_x(Flow { ..copy_y(), original: none })
    == "flow y has neither a curve nor an original"
}

test "a flow that's given a curve of no work is accepted" {
  network = Network([stage_a()], [Flow { name: "y", arrivals: batches(0), route: ["a"] }])
  expect "{network.flows[0]}" == "flow y: backlog at most 0, delay at most 0"
}
