// A stage's load, and what an overload does to the rest of a network.

import minplus { Bound, Curve, Network, Overflow, Rate, Rates, Stage }
import ./helpers {
  at_most, batches, bounds_of, bucket, buffers_of, flow, loads_of, overloaded_network, overloads_of,
  rates, server, slow_stages, unbounded,
}

test "a stage is overloaded only if its flows' rates add up to more than its own" {
  flows = [
    flow("x", bucket(1, 1, per: 6), "A B C"),
    flow("y", bucket(1, 5, per: 6), "A B"),
    flow("z", bucket(1, 1, per: 10), "B"),
  ]

  network = Network(slow_stages(), flows)
  expect loads_of(network) == [Rate(1), Rate(11, per: 10), Rate(1, per: 6), Rate(0)]
  expect overloads_of(network) == [("B", Rate(11, per: 10), Rate(1))]
  expect network.stage("C")?.load == Rate(1, per: 6) and network.stage("E") is none
}

test "a stage that's exactly full isn't overloaded, and its flows have bounds" {
  flows = [flow("x", bucket(4, 1), "a"), flow("y", bucket(2, 2), "a")]
  network = Network([server("a", 3, latency: 2)], flows)
  expect network.overloaded().is_empty() and buffers_of(network, "a") == at_most([12])
  expect bounds_of(network, "x") == at_most([12, 12])
  expect bounds_of(network, "y") == at_most([12, 6])
}

test "a stage that stops short of a burst isn't overloaded, though the delay is unbounded" {
  stage = Stage { name: "a", service: Curve.from_totals([0, 0, 4, 4], period: 1) }
  network = Network([stage], [flow("x", bucket(9, 0), "a")])
  expect bounds_of(network, "x") == [:at_most(9), :unbounded(rates(0, 0))]
  expect network.overloaded().is_empty() and buffers_of(network, "a") == at_most([9])
}

test "a load that's too large is reported" {
  (slow, slower) = (bucket(1, 1, per: 4_000_000_007), bucket(1, 1, per: 4_000_000_009))
  expect Network(slow_stages(), [flow("x", slow, "A"), flow("y", slower, "A")]) fails Overflow {}

  // The product of these periods doesn't fit either, but their sum's does.
  network = Network(slow_stages(), [flow("x", slow, "A"), flow("y", slow, "A")])
  expect network.stage("A")?.load == Rate(2, per: 4_000_000_007)
}

test "an overload spreads along the routes, and no further" {
  network = overloaded_network()
  expect overloads_of(network) == [("A", Rate(2), Rate(1))]

  expect bounds_of(network, "x") == [:unbounded(rates(2, 1)), :unbounded(rates(2, 1))]
  expect bounds_of(network, "y") == [:unbounded(rates(1, 0)), :unbounded(rates(1, 0))]
  expect bounds_of(network, "z") == [:at_most(7), :unbounded(rates(0, 0))]
  expect bounds_of(network, "w") == at_most([7, 11])
  expect buffers_of(network, "A B C D")
    == [:unbounded(rates(2, 1)), :unbounded(rates(3, 10)), :unbounded(rates(1, 10)), :at_most(10)]

  expect network.stages.map(stage => stage.flows_with_no_curve.join(" ")) == ["", "x", "y", ""]
  expect network.flow("y")?.at("B")?.service == bucket(0, 0)
  expect network.flow("x")?.at("B")?.service.rate() == Rate(9)
  expect network.flow("x")?.departures == :unbounded(rates(2, 1))
  expect network.flow("z")?.departures == :curve(bucket(7, 0))
}

test "a stage can be overloaded, and also be reached by flows with no curve" {
  flows = [flow("y", bucket(1, 1), "A B"), flow("x", bucket(1, 1), "A B")]
  network = Network([server("B", 1, 0), server("A", 1, 0)], flows)
  expect network.overloaded().map(stage => stage.name) == ["B", "A"]
  expect "{network.stages[0]}"
    == "stage B: buffer {unbounded(2, 1)}, overloaded with 2 per tick "
      + "against 1 per tick, reached with no curve by y, x"
}

test "a stage that two flows reach with no curve adds up nobody's curves" {
  // The sum of the batches would repeat only after more ticks than an Int can count.
  (p, q) = (4_000_000_007, 4_000_000_009)
  network = Network(
    [server("A", 1, 0), server("B", 10, 1)],
    [
      flow("p", batches(p, per: p), "B"),
      flow("q", batches(q, per: q), "B"),
      flow("x", bucket(1, 1), "A B"),
      flow("y", bucket(1, 1), "A B"),
    ],
  )

  expect network.flows.all(found => found.at("B")?.service == bucket(0, 0))
  expect buffers_of(network, "B") == [:unbounded(rates(4, 10))]
}

test "a log overloads a store that a backup almost fills" {
  store = Stage { name: "store", service: Curve.batch_service(2_000_000_001, period: 3600) }
  network = Network(
    [server("link", 2_000_000_000, latency: 60), store],
    [
      flow("backup", batches(2_000_000_000, per: 3600), "link store"),
      flow("log", bucket(0, 1), "store"),
    ],
  )

  backup: Bound =
    :unbounded(Rates { arrivals: Rate(5_000_000, per: 9), service: Rate(666_665_467, per: 1200) })
  log: Bound = :unbounded(Rates { arrivals: Rate(1), service: Rate(1, per: 3600) })
  expect bounds_of(network, "backup") == [backup, backup]
  expect bounds_of(network, "log") == [log, log]

  (load, rate) = (Rate(5_000_009, per: 9), Rate(666_666_667, per: 1200))
  expect overloads_of(network) == [("store", load, rate)]
  expect buffers_of(network, "link store")
    == [:at_most(2_000_000_000), :unbounded(Rates { arrivals: load, service: rate })]
}
