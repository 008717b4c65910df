// Small networks in bytes and microseconds, whose leftovers have a run for almost every tick.

import minplus { Curve, Network, Rate, Stage }
import ./helpers { at_most, batches, bounds_of, bucket, buffers_of, flow, server }

// A tick is a microsecond and work is in bytes, so this is 100 Mbit/s.
fn link(name: Str) -> Stage {
  Stage { name, service: Curve.rate_latency(Rate(25, per: 2), 10) }
}

test "two sensors share two links" {
  message = batches(100, per: 100_000)
  network = Network([link("a"), link("b")], [flow("x", message, "a b"), flow("y", message, "a b")])
  expect bounds_of(network, "x") == at_most([100, 44])
  expect bounds_of(network, "y") == at_most([100, 44])
  expect buffers_of(network, "a b") == at_most([200, 200])
}

test "two flows of different periods share three links" {
  network = Network(
    [link("a"), link("b"), link("c")],
    [
      flow("x", batches(100, per: 100_000), "a b c"),
      flow("y", batches(1500, per: 50_000), "a b c"),
    ],
  )

  expect bounds_of(network, "x") == at_most([100, 398])
  expect bounds_of(network, "y") == at_most([1500, 174])
  expect buffers_of(network, "a b c") == at_most([1600, 1600, 1600])
}

test "a camera shares two links with a small flow" {
  network = Network(
    [link("a"), link("b")],
    [flow("x", batches(100_000, per: 40_000), "a b"), flow("y", bucket(1500, 1), "a b")],
  )

  expect bounds_of(network, "x") == at_most([100_000, 9674])
  expect bounds_of(network, "y") == at_most([17_520, 16_140])
  expect buffers_of(network, "a b") == at_most([101_510, 109_520])
}

test "two token buckets with rates of five digits share a link" {
  network = Network(
    [server("a", 125, latency: 10)],
    [
      flow("x", bucket(1500, 43_211, per: 100_000), "a"),
      flow("y", bucket(1500, 25_033, per: 100_000), "a"),
    ],
  )

  expect bounds_of(network, "x") == at_most([1510, 34])
  expect bounds_of(network, "y") == at_most([1506, 34])
  expect buffers_of(network, "a") == at_most([3008])
}
