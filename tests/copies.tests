// Copies of a flow: how they're counted, which curve they have, and when they're refused.

import minplus { Curve, Flow, InvalidNetwork, Network, Rate, Stage, UnknownStage, leftover }
import ./helpers {
  at_most, batches, bounds_of, bucket, buffers_of, copy_of, flow, in_either_order, loads_of,
  overloads_of, parcel_flows, parcel_stages, refusal, sentence, server, slow_stages, trickle,
  unbounded,
}

fn studio(more: [Flow]) -> Network {
  stages = [server("uplink", 10, 1), server("east", 8, 2), server("west", 7, 4)]
  Network(stages, [flow("screen", batches(60, per: 10), "uplink east")] + more)
}

test "a flow and its copy count once at a stage" {
  network = studio([copy_of("screen", "tape", "uplink west")])
  expect bounds_of(network, "screen") == at_most([60, 10])
  expect bounds_of(network, "tape") == at_most([78, 13])
  expect buffers_of(network, "uplink east west") == at_most([60, 60, 78])
  expect loads_of(network) == [Rate(6), Rate(6), Rate(6)] and network.overloaded().is_empty()
}

test "an ordinary flow with the same curve still counts twice" {
  network = studio([flow("tape", batches(60, per: 10), "uplink west")])
  expect overloads_of(network) == [("uplink", Rate(12), Rate(10))]
}

test "a flow and its copy are one flow to others, and no traffic to each other" {
  (uplink, alarm) = (server("uplink", 10, 1).service, bucket(5, 1))
  network = studio([copy_of("screen", "tape", "uplink west"), flow("alarm", alarm, "uplink west")])
  expect network.flow(each("screen", "tape"))?.at("uplink")?.service == leftover(uplink, alarm)
  expect network.flow("alarm")?.at("uplink")?.service == leftover(uplink, batches(60, per: 10))

  expect bounds_of(network, "screen") == at_most([61, 11])
  expect bounds_of(network, "tape") == at_most([103, 18])
  expect bounds_of(network, "alarm") == at_most([93, 93])
  expect buffers_of(network, "uplink east west") == at_most([66, 61, 103])
  expect loads_of(network) == [Rate(7), Rate(6), Rate(7)]
}

test "copies that part twice have the same numbers in either order, whichever is the original" {
  stages = [
    server("A", 6, latency: 1),
    server("B", 5, latency: 2),
    server("C", 4, latency: 0),
    Stage { name: "D", service: Curve.batch_service(12, period: 3) },
    server("E", 3, latency: 3),
  ]

  s = flow("s", batches(6, per: 6), "B E")
  flows = each(
    [flow("p", bucket(4, 2), "A C"), copy_of("p", "q", "A B D"), copy_of("p", "r", "A B E"), s],
    [copy_of("r", "p", "A C"), copy_of("r", "q", "A B D"), flow("r", bucket(4, 2), "A B E"), s],
  )

  for network in [Network(stages, flows), Network(stages.reversed(), flows.reversed())] {
    expect bounds_of(network, "p") == at_most([6, 2])
    expect bounds_of(network, "q") == at_most([16, 7])
    expect bounds_of(network, "r") == at_most([31, 16])
    expect bounds_of(network, "s") == at_most([31, 31])
    expect buffers_of(network, "A B C D E") == at_most([6, 16, 4, 16, 31])
    expect network.stage("B")?.load == Rate(3)
    expect network.flow("q")?.departures == :curve(bucket(16, 2))
  }
}

test "a copy that stops early, or goes all the way, changes nothing for anyone else" {
  network = Network(
    parcel_stages(),
    parcel_flows()
      + [copy_of("vans", "tally", "scanner"), copy_of("vans", "twin", "scanner belt lift")],
  )

  expect bounds_of(network, "tally") == at_most([51, 88])
  expect bounds_of(network, each("vans", "twin")) == at_most([84, 160])
  expect bounds_of(network, "express") == at_most([43, 156])
  expect buffers_of(network, "sorter scanner belt lift") == at_most([35, 66, 70, 84])
}

test "copies that overload a stage are each named after it, and don't starve each other" {
  stages = [server("A", 10, 1), server("B", 1, 0), server("C", 10, 1), server("D", 10, 1)]
  network = Network(stages, [
    copy_of("x", "y", "A B C"),
    flow("x", bucket(1, 2), "A D"),
    copy_of("x", "z", "A B C"),
  ])

  expect "{network}".lines() == [
    "flow y: backlog {unbounded(2, 1)}, delay {unbounded(2, 1)}",
    "flow x: backlog at most 5, delay at most 2",
    "flow z: backlog {unbounded(2, 1)}, delay {unbounded(2, 1)}",
    "stage A: buffer at most 3",
    "stage B: buffer {unbounded(2, 1)}, overloaded with 2 per tick against 1 per tick",
    "stage C: buffer {unbounded(2, 10)}, reached with no curve by y, z",
    "stage D: buffer at most 5",
  ]

  expect network.overloaded().map(stage => stage.name) == ["B"]
  expect network.flow(each("y", "z"))?.at("C")?.service == stages[2].service
}

test "one flow goes through a hub to 1,000 ports" {
  var stages: List<Stage> = [server("hub", 10, latency: 1)]
  var flows: List<Flow> = [flow("to 1", batches(60, per: 10), "hub 1")]
  for number in 1..=1000 { stages.push(server("{number}", 8, latency: 2)) }
  for number in 2..=1000 { flows.push(copy_of("to 1", "to {number}", "hub {number}")) }

  network = Network(stages, flows)
  expect network.flows.count(found => [found.backlog, found.delay] == at_most([60, 10])) == 1000
  expect network.stages.count(stage => stage.buffer == :at_most(60)) == 1001
  expect network.stage("hub")?.load == Rate(6)
}

test "copies that part and meet again count twice from there on" {
  stages = ["A", "B", "C", "D", "E"].map(name => server(name, 10, latency: 1))
  route = each("A C D E", "A D E")
  network = Network(stages, [flow("x", bucket(4, 2), "A B D E"), copy_of("x", "y", route)])
  expect ["A", "B", "D", "E"].map(name => network.stage(name)?.load else Rate(0))
    == [Rate(2), Rate(2), Rate(4), Rate(4)]

  // Each has become bucket 6 after one stage, and bucket 8 after two.
  expect network.flow("y")?.at("D")?.service == leftover(stages[3].service, bucket(8, 2))
  expect buffers_of(network, "D") == at_most([if route == "A D E" { 18 } else { 20 }])
}

test "a copy reaches a stage with its original's curve, and shows no other" {
  y = copy_of("x", "y", "a")
  network = Network([server("a", 10, 1)], [flow("x", batches(60, per: 10), "a"), y])
  expect "{network}".lines() == [
    "flow x: backlog at most 60, delay at most 6",
    "flow y: backlog at most 60, delay at most 6",
    "stage a: buffer at most 60",
  ]

  expect network.flow("y")?.at("a")?.arrivals == :curve(batches(60, per: 10))
  expect y.arrivals is none
}

test "a copy has its original's curve, whichever is listed first" {
  x = trickle("x", "A B")
  y = each(copy_of("x", "y", "A C"), Flow { ..trickle("y", "A C"), original: "x" })
  network = Network(slow_stages(), each([x, y], [y, x]))
  expect network.flow("y")?.at("A")?.arrivals == :curve(bucket(1, 1, per: 9))
  expect network.stage("C")?.load == Rate(1, per: 9)
}

test "a flow with an original and another curve is refused" {
  y = Flow { ..flow("y", batches(each(90, 0), per: 10), "a"), original: "x" }
  why = refusal([server("a", 10, 1)], in_either_order([flow("x", batches(60, per: 10), "a"), y]))
  expect sentence(why) == "flow y has a curve that isn't its original's"
}

test "a copy whose original has been cleared is refused" {
  y = Flow { ..copy_of("x", "y", "a"), original: none }
  why = refusal([server("a", 10, 1)], in_either_order([flow("x", batches(60, per: 10), "a"), y]))
  expect sentence(why) == "flow y has neither a curve nor an original"
}

test "a flow that's given a curve of no work is accepted" {
  network = Network([server("a", 10, 1)], [flow("y", batches(0, per: 10), "a")])
  expect "{network.flows[0]}" == "flow y: backlog at most 0, delay at most 0"
}

// The refusal of some copies that are listed before or after x, which takes A and B.
fn refusal_beside_x(copies: [Flow]) -> InvalidNetwork? {
  refusal(slow_stages("A B"), in_either_order([trickle("x", "A B")] + copies))
}

test "a copy needs a listed original that isn't a copy, and has to begin where that does" {
  (why, copies) = each(
    (InvalidNetwork.unknown_original("y"), [copy_of("w", "y", "A B")]),
    (InvalidNetwork.copy_of_copy("y"), [copy_of("y", "y", "A B")]),
    (InvalidNetwork.begins_elsewhere("y"), [copy_of("x", "y", "B")]),
    (InvalidNetwork.begins_elsewhere("y"), [copy_of("x", "y", "B A")]),
  )

  expect refusal_beside_x(copies) == why
}

test "a copy of a copy is refused, and not the copy that it names" {
  expect refusal_beside_x([copy_of("z", "y", "A B"), copy_of("x", "z", "A")]) == :copy_of_copy("y")
}

test "of two flows that are copies of each other, the first is refused" {
  why = refusal([server("a", 10, 1)], [copy_of("y", "x", "a"), copy_of("x", "y", "a")])
  expect sentence(why) == "flow x is a copy of a copy, or of itself"
}

test "a copy's name and route are checked like any flow's" {
  expect refusal_beside_x([copy_of("x", "y", "")]) == :empty_route("y")
  expect refusal_beside_x([copy_of("x", "x", "A")]) == :repeated_flow("x")
  expect refusal_beside_x([copy_of("x", "y", "A B A")]) is some(:loop_through("A" | "B"))
  expect refusal_beside_x([copy_of("x", "y", "A E")])
    == :unknown_stage(UnknownStage { flow: "y", stage: "E" })
}

test "a copy isn't blamed for its original's route" {
  y = copy_of("x", "y", "A")
  expect refusal(slow_stages(), [y, trickle("x", "")]) == :empty_route("x")
  expect refusal(slow_stages(), [y, trickle("x", "E")])
    == :unknown_stage(UnknownStage { flow: "x", stage: "E" })
}

test "a copy isn't blamed when its original has no curve" {
  y = each(copy_of("x", "y", "A"), Flow { ..trickle("y", "A"), original: "x" })
  expect refusal(slow_stages(), [y, Flow { ..trickle("x", "A"), arrivals: none }]) == :no_curve("x")
}
