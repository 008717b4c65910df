// The curves, bounds and buffers of networks whose stages keep up with their flows.

import minplus { Curve, Flow, Network, Overflow, Stage, backlog_bound, chain }
import ./helpers {
  at_most, batches, bounds_of, bucket, buffers_of, flow, parcel_flows, parcel_stages, server,
  servers,
}

test "a flow that an earlier stage has bunched up holds the others up for longer" {
  stages = parcel_stages()
  network = Network(stages, parcel_flows())
  express = network.flow("express") else panic("it's listed")
  expect express.at("sorter")?.arrivals == :curve(bucket(5, 1, per: 4))
  expect express.at("sorter")?.service == stages[0].service
  expect express.at("scanner")?.arrivals is some(:curve(c)) and c.at(1) == 35 and c.at(2) == 36
  expect express.at("belt") is none and network.flow("belt") is none
  expect bounds_of(network, "express") == at_most([43, 156])
  expect bounds_of(network, "vans") == at_most([84, 160])
  expect buffers_of(network, "sorter scanner belt lift") == at_most([35, 66, 70, 84])
  expect network.overloaded().is_empty()
}

test "flows that part and meet again have the same numbers in either order" {
  stages = [
    server("A", 3, latency: 2),
    server("B", 4, latency: 1),
    Stage { name: "C", service: Curve.batch_service(10, period: 2) },
    server("D", 1, latency: 0),
  ]

  flows = [
    flow("x", bucket(4, 1), "A B C"),
    flow("y", batches(6, per: 6), "A C"),
    flow("z", bucket(2, 1, per: 2), "B C"),
  ]

  for network in [Network(stages, flows), Network(stages.reversed(), flows.reversed())] {
    expect bounds_of(network, "x") == at_most([12, 11])
    expect bounds_of(network, "y") == at_most([12, 12])
    expect bounds_of(network, "z") == at_most([7, 11])
    expect buffers_of(network, "A B C D") == at_most([12, 12, 25, 0])
    expect network.flow("x")?.departures == :curve(bucket(12, 1))
  }
}

test "a flow crosses 40 stages, and meets others that have crossed up to three" {
  stages = List.filled_by(40, at => server("{at + 1}", 10, latency: 2))
  var flows = List<Flow>()
  for first in 1..=37 {
    route = "{first} {first + 1} {first + 2} {first + 3}"
    for letter in ["a", "b", "c"] {
      flows.push(flow("{first}{letter}", batches(3, per: 20), route))
    }
  }

  flows.push(flow("long", bucket(4, 1, per: 2), stages.map(stage => stage.name).join(" ")))
  network = Network(stages, flows)
  expect bounds_of(network, "long") == at_most([204, 402])
  expect buffers_of(network, "1 20 37 40") == at_most([14, 136, 297, 255])
}

test "a curve that grows too large on its way is reported" {
  stages = [server("A", 2, latency: 1 << 60), server("B", 2, latency: 1 << 60)]
  expect Network(stages, [flow("x", bucket(1 << 62, 2), "A")]).flows[0].backlog == :at_most(3 << 61)
  expect Network(stages, [flow("x", bucket(1 << 62, 2), "A B")]) fails Overflow {}
}

test "where flows share a long route, the bounds grow by a factor at each stage" {
  (stages, arrivals) = (servers("a b c d e", 10, latency: 1), bucket(5, 3))
  network = Network(stages, ["x", "y", "z"].map(name => flow(name, arrivals, "a b c d e")))
  expect bounds_of(network, each("x", "y", "z")) == at_most([962, 321])
  expect buffers_of(network, "a b c d e") == at_most([24, 69, 180, 459, 1155])

  line = chain(stages.map(stage => stage.service))
  expect backlog_bound(arrivals.plus(arrivals).plus(arrivals), line) == :at_most(60)
}

test "a plain delay in a network can have a rate of 10^12, but the largest rate overflows" {
  (b, x) = (server("b", 2, latency: 3), flow("x", bucket(5, 1), "a b"))
  network = Network([server("a", 1_000_000_000_000, latency: 5), b], [x])
  expect bounds_of(network, "x") == at_most([13, 10])
  expect buffers_of(network, "a b") == at_most([10, 13])
  expect Network([server("a", Int.max_value(), latency: 5), b], [x]) fails Overflow {}
}
