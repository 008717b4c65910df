// The words of a network's report and refusals. A name may be any text, and never breaks a line.

import minplus { Flow, InvalidNetwork, Network, UnknownStage }
import ./helpers { batches, flow, overloaded_network, refusal, sentence, server, unbounded }

test "the report has a line for each flow and each stage, in the order listed" {
  expect "{overloaded_network()}".lines() == [
    "flow x: backlog {unbounded(2, 1)}, delay {unbounded(2, 1)}",
    "flow y: backlog {unbounded(1, 0)}, delay {unbounded(1, 0)}",
    "flow z: backlog at most 7, delay {unbounded(0, 0)}",
    "flow w: backlog at most 7, delay at most 11",
    "stage A: buffer {unbounded(2, 1)}, overloaded with 2 per tick against 1 per tick",
    "stage B: buffer {unbounded(3, 10)}, reached with no curve by x",
    "stage C: buffer {unbounded(1, 10)}, reached with no curve by y",
    "stage D: buffer at most 10",
  ]
}

test "a network with no stages and no flows has nothing to report" {
  network = Network([], [])
  expect "{network}" == "" and network.overloaded().is_empty()
}

test "a name can't add a line to the report" {
  x = flow("x\nstage a: buffer at most 0", batches(60, per: 10), "a")
  network = Network([server("a", 10, 1)], [x])
  expect "{network}".lines() == [
    `flow x\nstage a: buffer at most 0: backlog at most 60, delay at most 6`,
    "stage a: buffer at most 60",
  ]

  expect network.flow(x.name)?.name == x.name
  expect sentence(refusal([server("a", 10, 1)], [x, x]))
    == `two flows are called x\nstage a: buffer at most 0`
}

test "two names that look alike in the report are still two flows" {
  flows = [flow("x\ny", batches(30, per: 10), "a"), flow(`x\ny`, batches(20, per: 10), "a")]
  network = Network([server("a", 10, 1)], flows)
  expect "{network}".lines() == [
    `flow x\ny: backlog at most 30, delay at most 5`,
    `flow x\ny: backlog at most 20, delay at most 5`,
    "stage a: buffer at most 50",
  ]
}

type Picks = List<u8> where it.size <= 6

// Returns a name, and how it should be shown.
fn name_of(first: Str, picks: Picks) -> (Text, Text) {
  pieces = [("\n", `\n`), ("\r", `\r`), (`\`, `\`), ("n", "n"), ("\t", "\t"), ("é", "é")]
  picked = picks.map(pick => pieces[Int(pick) % pieces.size])
  (first + picked.map(piece => piece.0).join(""), first + picked.map(piece => piece.1).join(""))
}

test "any names leave one line for each flow and stage" (p: Picks, q: Picks, r: Picks) {
  ((x, shown_x), (a, shown_a), (b, shown_b)) = (name_of("x", p), name_of("a", q), name_of("b", r))
  arrivals = batches(60, per: 10)
  network =
    Network([server(a, 1, 1), server(b, 10, 1)], [Flow { name: x, arrivals, route: [a, b] }])
  plain = Network([server("<a>", 1, 1), server("<b>", 10, 1)], [flow("<x>", arrivals, "<a> <b>")])
  expect "{network}"
    == "{plain}".replace("<x>", shown_x).replace("<a>", shown_a).replace("<b>", shown_b)
  expect "{network}".lines().size == 3
  expect network.flow(x)?.at(b)?.stage == b and network.stage(b)?.flows_with_no_curve == [x]
}

fn all_refusals(flow: Text, stage: Text) -> List<InvalidNetwork> {
  [
    :repeated_stage(stage),
    :repeated_flow(flow),
    :empty_route(flow),
    :unknown_stage(UnknownStage { flow, stage }),
    :loop_through(stage),
    :unknown_original(flow),
    :copy_of_copy(flow),
    :begins_elsewhere(flow),
    :no_curve(flow),
    :other_curve(flow),
  ]
}

test "each refusal reads as a sentence" {
  expect all_refusals("x", "A").map(why => "{why}") == [
    "two stages are called A",
    "two flows are called x",
    "flow x has an empty route",
    "flow x takes stage A, which isn't listed",
    "the routes lead from stage A back to itself",
    "flow x is a copy of a flow that isn't listed",
    "flow x is a copy of a copy, or of itself",
    "flow x begins at another stage than its original",
    "flow x has neither a curve nor an original",
    "flow x has a curve that isn't its original's",
  ]
}

test "each refusal is one line, whatever the names" (picks: Picks) {
  (name, shown) = name_of("", picks)
  expect all_refusals(name, name).map(why => "{why}")
    == all_refusals("<x>", "<x>").map(why => "{why}".replace("<x>", shown))
}
