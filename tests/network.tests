import minplus { Bound, Curve, Flow, Network, Overflow, Rate, Rates, Stage, leftover }
import ./helpers {
  at_most, batches, bounds_of, bucket, buffers_of, copy_of, flow, loads_of, overloads_of, rates,
  server, unbounded,
}

fn parcel_stages() -> List<Stage> {
  [
    Stage { name: "sorter", service: Curve.batch_service(40, period: 120) },
    server("scanner", 1, latency: 2),
    server("belt", 2, latency: 45),
    Stage { name: "lift", service: Curve.batch_service(12, period: 20) },
  ]
}

fn parcel_flows() -> List<Flow> {
  [
    flow("express", bucket(5, 1, per: 4), "sorter scanner"),
    flow("vans", batches(30, per: 60), "scanner belt lift"),
  ]
}

test "a flow that an earlier stage has bunched up holds the others up for longer" {
  stages = parcel_stages()
  network = Network(stages, parcel_flows())
  express = network.flow("express") else panic("it's listed")
  expect express.at("sorter")?.arrivals == :curve(bucket(5, 1, per: 4))
  expect express.at("sorter")?.service == stages[0].service
  expect express.at("scanner")?.arrivals is some(:curve(c)) and c.at(1) == 35 and c.at(2) == 36
  expect express.at("belt") is none and network.flow("belt") is none
  expect bounds_of(network, "express") == at_most([43, 156])
  expect bounds_of(network, "vans") == at_most([84, 160])
  expect buffers_of(network, "sorter scanner belt lift") == at_most([35, 66, 70, 84])
  expect network.overloaded().is_empty()
}

test "flows that part and meet again have the same numbers in either order" {
  stages = [
    server("A", 3, latency: 2),
    server("B", 4, latency: 1),
    Stage { name: "C", service: Curve.batch_service(10, period: 2) },
    server("D", 1, latency: 0),
  ]

  flows = [
    flow("x", bucket(4, 1), "A B C"),
    flow("y", batches(6, per: 6), "A C"),
    flow("z", bucket(2, 1, per: 2), "B C"),
  ]

  for network in [Network(stages, flows), Network(stages.reversed(), flows.reversed())] {
    expect bounds_of(network, "x") == at_most([12, 11])
    expect bounds_of(network, "y") == at_most([12, 12])
    expect bounds_of(network, "z") == at_most([7, 11])
    expect buffers_of(network, "A B C D") == at_most([12, 12, 25, 0])
    expect network.flow("x")?.departures == :curve(bucket(12, 1))
  }
}

fn overloaded_network() -> Network {
  stages = [server("A", 1, 0), server("B", 10, 1), server("C", 10, 1), server("D", 2, 3)]
  Network(stages, [
    flow("x", bucket(1, 2), "A B"),
    flow("y", bucket(3, 1), "D B C"),
    flow("z", bucket(7, 0), "C"),
    flow("w", bucket(2, 1, per: 2), "D"),
  ])
}

test "an overload spreads along the routes, and no further" {
  network = overloaded_network()
  expect overloads_of(network) == [("A", Rate(2), Rate(1))]

  expect bounds_of(network, "x") == [:unbounded(rates(2, 1)), :unbounded(rates(2, 1))]
  expect bounds_of(network, "y") == [:unbounded(rates(1, 0)), :unbounded(rates(1, 0))]
  expect bounds_of(network, "z") == [:at_most(7), :unbounded(rates(0, 0))]
  expect bounds_of(network, "w") == at_most([7, 11])
  expect buffers_of(network, "A B C D")
    == [:unbounded(rates(2, 1)), :unbounded(rates(3, 10)), :unbounded(rates(1, 10)), :at_most(10)]

  expect network.stages.map(stage => stage.flows_with_no_curve.join(" ")) == ["", "x", "y", ""]
  expect network.flow("y")?.at("B")?.service == bucket(0, 0)
  expect network.flow("x")?.at("B")?.service.rate() == Rate(9)
  expect network.flow("x")?.departures == :unbounded(rates(2, 1))
  expect network.flow("z")?.departures == :curve(bucket(7, 0))
}

test "the report has a line for each flow and each stage, in the order listed" {
  expect "{overloaded_network()}".lines() == [
    "flow x: backlog {unbounded(2, 1)}, delay {unbounded(2, 1)}",
    "flow y: backlog {unbounded(1, 0)}, delay {unbounded(1, 0)}",
    "flow z: backlog at most 7, delay {unbounded(0, 0)}",
    "flow w: backlog at most 7, delay at most 11",
    "stage A: buffer {unbounded(2, 1)}, overloaded with 2 per tick against 1 per tick",
    "stage B: buffer {unbounded(3, 10)}, reached with no curve by x",
    "stage C: buffer {unbounded(1, 10)}, reached with no curve by y",
    "stage D: buffer at most 10",
  ]
}

test "a stage can be overloaded, and also be reached by flows with no curve" {
  flows = [flow("y", bucket(1, 1), "A B"), flow("x", bucket(1, 1), "A B")]
  network = Network([server("B", 1, 0), server("A", 1, 0)], flows)
  expect network.overloaded().map(stage => stage.name) == ["B", "A"]
  expect "{network.stages[0]}"
    == "stage B: buffer {unbounded(2, 1)}, overloaded with 2 per tick "
      + "against 1 per tick, reached with no curve by y, x"
}

test "a network with no stages and no flows has nothing to report" {
  network = Network([], [])
  expect "{network}" == "" and network.overloaded().is_empty()
}

test "a stage that two flows reach with no curve adds up nobody's curves" {
  // The sum of the batches would repeat only after more ticks than an Int can count.
  (p, q) = (4_000_000_007, 4_000_000_009)
  network = Network(
    [server("A", 1, 0), server("B", 10, 1)],
    [
      flow("p", batches(p, per: p), "B"),
      flow("q", batches(q, per: q), "B"),
      flow("x", bucket(1, 1), "A B"),
      flow("y", bucket(1, 1), "A B"),
    ],
  )

  expect network.flows.all(found => found.at("B")?.service == bucket(0, 0))
  expect buffers_of(network, "B") == [:unbounded(rates(4, 10))]
}

test "a flow crosses 40 stages, and meets others that have crossed up to three" {
  stages = List.filled_by(40, at => server("{at + 1}", 10, latency: 2))
  var flows = List<Flow>()
  for first in 1..=37 {
    route = "{first} {first + 1} {first + 2} {first + 3}"
    for letter in ["a", "b", "c"] {
      flows.push(flow("{first}{letter}", batches(3, per: 20), route))
    }
  }

  flows.push(flow("long", bucket(4, 1, per: 2), stages.map(stage => stage.name).join(" ")))
  network = Network(stages, flows)
  expect bounds_of(network, "long") == at_most([204, 402])
  expect buffers_of(network, "1 20 37 40") == at_most([14, 136, 297, 255])
}

test "a curve that grows too large on its way is reported" {
  stages = [server("A", 2, latency: 1 << 60), server("B", 2, latency: 1 << 60)]
  expect Network(stages, [flow("x", bucket(1 << 62, 2), "A")]).flows[0].backlog == :at_most(3 << 61)
  expect Network(stages, [flow("x", bucket(1 << 62, 2), "A B")]) fails Overflow {}
}

fn studio(more: [Flow]) -> Network {
  stages = [server("uplink", 10, 1), server("east", 8, 2), server("west", 7, 4)]
  Network(stages, [flow("screen", batches(60, per: 10), "uplink east")] + more)
}

test "a flow and its copy count once at a stage" {
  network = studio([copy_of("screen", "tape", "uplink west")])
  expect bounds_of(network, "screen") == at_most([60, 10])
  expect bounds_of(network, "tape") == at_most([78, 13])
  expect buffers_of(network, "uplink east west") == at_most([60, 60, 78])
  expect loads_of(network) == [Rate(6), Rate(6), Rate(6)] and network.overloaded().is_empty()
}

test "an ordinary flow with the same curve still counts twice" {
  network = studio([flow("tape", batches(60, per: 10), "uplink west")])
  expect overloads_of(network) == [("uplink", Rate(12), Rate(10))]
}

test "a flow and its copy are one flow to others, and no traffic to each other" {
  (uplink, alarm) = (server("uplink", 10, 1).service, bucket(5, 1))
  network = studio([copy_of("screen", "tape", "uplink west"), flow("alarm", alarm, "uplink west")])
  expect network.flow(each("screen", "tape"))?.at("uplink")?.service == leftover(uplink, alarm)
  expect network.flow("alarm")?.at("uplink")?.service == leftover(uplink, batches(60, per: 10))

  expect bounds_of(network, "screen") == at_most([61, 11])
  expect bounds_of(network, "tape") == at_most([103, 18])
  expect bounds_of(network, "alarm") == at_most([93, 93])
  expect buffers_of(network, "uplink east west") == at_most([66, 61, 103])
  expect loads_of(network) == [Rate(7), Rate(6), Rate(7)]
}

test "copies that part twice have the same numbers in either order, whichever is the original" {
  stages = [
    server("A", 6, latency: 1),
    server("B", 5, latency: 2),
    server("C", 4, latency: 0),
    Stage { name: "D", service: Curve.batch_service(12, period: 3) },
    server("E", 3, latency: 3),
  ]

  s = flow("s", batches(6, per: 6), "B E")
  flows = each(
    [flow("p", bucket(4, 2), "A C"), copy_of("p", "q", "A B D"), copy_of("p", "r", "A B E"), s],
    [copy_of("r", "p", "A C"), copy_of("r", "q", "A B D"), flow("r", bucket(4, 2), "A B E"), s],
  )

  for network in [Network(stages, flows), Network(stages.reversed(), flows.reversed())] {
    expect bounds_of(network, "p") == at_most([6, 2])
    expect bounds_of(network, "q") == at_most([16, 7])
    expect bounds_of(network, "r") == at_most([31, 16])
    expect bounds_of(network, "s") == at_most([31, 31])
    expect buffers_of(network, "A B C D E") == at_most([6, 16, 4, 16, 31])
    expect network.stage("B")?.load == Rate(3)
    expect network.flow("q")?.departures == :curve(bucket(16, 2))
  }
}

test "a copy that stops early, or goes all the way, changes nothing for anyone else" {
  network = Network(
    parcel_stages(),
    parcel_flows()
      + [copy_of("vans", "tally", "scanner"), copy_of("vans", "twin", "scanner belt lift")],
  )

  expect bounds_of(network, "tally") == at_most([51, 88])
  expect bounds_of(network, each("vans", "twin")) == at_most([84, 160])
  expect bounds_of(network, "express") == at_most([43, 156])
  expect buffers_of(network, "sorter scanner belt lift") == at_most([35, 66, 70, 84])
}

test "copies that overload a stage are each named after it, and don't starve each other" {
  stages = [server("A", 10, 1), server("B", 1, 0), server("C", 10, 1), server("D", 10, 1)]
  network = Network(stages, [
    copy_of("x", "y", "A B C"),
    flow("x", bucket(1, 2), "A D"),
    copy_of("x", "z", "A B C"),
  ])

  expect "{network}".lines() == [
    "flow y: backlog {unbounded(2, 1)}, delay {unbounded(2, 1)}",
    "flow x: backlog at most 5, delay at most 2",
    "flow z: backlog {unbounded(2, 1)}, delay {unbounded(2, 1)}",
    "stage A: buffer at most 3",
    "stage B: buffer {unbounded(2, 1)}, overloaded with 2 per tick against 1 per tick",
    "stage C: buffer {unbounded(2, 10)}, reached with no curve by y, z",
    "stage D: buffer at most 5",
  ]

  expect network.overloaded().map(stage => stage.name) == ["B"]
  expect network.flow(each("y", "z"))?.at("C")?.service == stages[2].service
}

test "one flow goes through a hub to 1,000 ports" {
  var stages: List<Stage> = [server("hub", 10, latency: 1)]
  var flows: List<Flow> = [flow("to 1", batches(60, per: 10), "hub 1")]
  for number in 1..=1000 { stages.push(server("{number}", 8, latency: 2)) }
  for number in 2..=1000 { flows.push(copy_of("to 1", "to {number}", "hub {number}")) }

  network = Network(stages, flows)
  expect network.flows.count(found => [found.backlog, found.delay] == at_most([60, 10])) == 1000
  expect network.stages.count(stage => stage.buffer == :at_most(60)) == 1001
  expect network.stage("hub")?.load == Rate(6)
}

test "copies that part and meet again count twice from there on" {
  stages = ["A", "B", "C", "D", "E"].map(name => server(name, 10, latency: 1))
  route = each("A C D E", "A D E")
  network = Network(stages, [flow("x", bucket(4, 2), "A B D E"), copy_of("x", "y", route)])
  expect ["A", "B", "D", "E"].map(name => network.stage(name)?.load else Rate(0))
    == [Rate(2), Rate(2), Rate(4), Rate(4)]

  // Each has become bucket 6 after one stage, and bucket 8 after two.
  expect network.flow("y")?.at("D")?.service == leftover(stages[3].service, bucket(8, 2))
  expect buffers_of(network, "D") == at_most([if route == "A D E" { 18 } else { 20 }])
}

test "a log overloads a store that a backup almost fills" {
  store = Stage { name: "store", service: Curve.batch_service(2_000_000_001, period: 3600) }
  network = Network(
    [server("link", 2_000_000_000, latency: 60), store],
    [
      flow("backup", batches(2_000_000_000, per: 3600), "link store"),
      flow("log", bucket(0, 1), "store"),
    ],
  )

  backup: Bound =
    :unbounded(Rates { arrivals: Rate(5_000_000, per: 9), service: Rate(666_665_467, per: 1200) })
  log: Bound = :unbounded(Rates { arrivals: Rate(1), service: Rate(1, per: 3600) })
  expect bounds_of(network, "backup") == [backup, backup]
  expect bounds_of(network, "log") == [log, log]

  (load, rate) = (Rate(5_000_009, per: 9), Rate(666_666_667, per: 1200))
  expect overloads_of(network) == [("store", load, rate)]
  expect buffers_of(network, "link store")
    == [:at_most(2_000_000_000), :unbounded(Rates { arrivals: load, service: rate })]
}

// A tick is a microsecond and work is in bytes, so this is 100 Mbit/s.
fn link(name: Str) -> Stage {
  Stage { name, service: Curve.rate_latency(Rate(25, per: 2), 10) }
}

test "two sensors share two links" {
  message = batches(100, per: 100_000)
  network = Network([link("a"), link("b")], [flow("x", message, "a b"), flow("y", message, "a b")])
  expect bounds_of(network, "x") == at_most([100, 44])
  expect bounds_of(network, "y") == at_most([100, 44])
  expect buffers_of(network, "a b") == at_most([200, 200])
}

test "two flows of different periods share three links" {
  network = Network(
    [link("a"), link("b"), link("c")],
    [
      flow("x", batches(100, per: 100_000), "a b c"),
      flow("y", batches(1500, per: 50_000), "a b c"),
    ],
  )

  expect bounds_of(network, "x") == at_most([100, 398])
  expect bounds_of(network, "y") == at_most([1500, 174])
  expect buffers_of(network, "a b c") == at_most([1600, 1600, 1600])
}

test "a camera shares two links with a small flow" {
  network = Network(
    [link("a"), link("b")],
    [flow("x", batches(100_000, per: 40_000), "a b"), flow("y", bucket(1500, 1), "a b")],
  )

  expect bounds_of(network, "x") == at_most([100_000, 9674])
  expect bounds_of(network, "y") == at_most([17_520, 16_140])
  expect buffers_of(network, "a b") == at_most([101_510, 109_520])
}

test "two token buckets with rates of five digits share a link" {
  network = Network(
    [server("a", 125, latency: 10)],
    [
      flow("x", bucket(1500, 43_211, per: 100_000), "a"),
      flow("y", bucket(1500, 25_033, per: 100_000), "a"),
    ],
  )

  expect bounds_of(network, "x") == at_most([1510, 34])
  expect bounds_of(network, "y") == at_most([1506, 34])
  expect buffers_of(network, "a") == at_most([3008])
}
