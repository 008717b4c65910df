// A copy has no curve of its own, and no flow gets numbers for a curve that it wasn't given.

import minplus { Flow, Network }
import ./helpers { batches, copy_of, flow, in_either_order, refusal, sentence, server }

test "a copy reaches a stage with its original's curve, and shows no other" {
  y = copy_of("x", "y", "a")
  network = Network([server("a", 10, 1)], [flow("x", batches(60, per: 10), "a"), y])
  expect "{network}".lines() == [
    "flow x: backlog at most 60, delay at most 6",
    "flow y: backlog at most 60, delay at most 6",
    "stage a: buffer at most 60",
  ]

  expect network.flow("y")?.at("a")?.arrivals == :curve(batches(60, per: 10))
  expect y.arrivals is none
}

test "a flow with an original and another curve is refused" {
  y = Flow { ..flow("y", batches(each(90, 0), per: 10), "a"), original: "x" }
  why = refusal([server("a", 10, 1)], in_either_order([flow("x", batches(60, per: 10), "a"), y]))
  expect sentence(why) == "flow y has a curve that isn't its original's"
}

test "so is a copy whose original has been cleared" {
  y = Flow { ..copy_of("x", "y", "a"), original: none }
  why = refusal([server("a", 10, 1)], in_either_order([flow("x", batches(60, per: 10), "a"), y]))
  expect sentence(why) == "flow y has neither a curve nor an original"
}

test "a flow that's given a curve of no work is accepted" {
  network = Network([server("a", 10, 1)], [flow("y", batches(0, per: 10), "a")])
  expect "{network.flows[0]}" == "flow y: backlog at most 0, delay at most 0"
}
