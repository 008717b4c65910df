// A name may be any text, and never breaks a line of the report or of a refusal.

import minplus { Flow, InvalidNetwork, Network, UnknownStage }
import ./helpers { batches, flow, refusal, sentence, server }

test "a name can't add a line to the report" {
  x = flow("x\nstage a: buffer at most 0", batches(60, per: 10), "a")
  network = Network([server("a", 10, 1)], [x])
  expect "{network}".lines() == [
    `flow x\nstage a: buffer at most 0: backlog at most 60, delay at most 6`,
    "stage a: buffer at most 60",
  ]

  expect network.flow(x.name)?.name == x.name
  expect sentence(refusal([server("a", 10, 1)], [x, x]))
    == `two flows are called x\nstage a: buffer at most 0`
}

type Picks = List<u8> where it.size <= 6

// Returns a name, and how it should be shown.
fn name_of(first: Str, picks: Picks) -> (Text, Text) {
  pieces = [("\n", `\n`), ("\r", `\r`), (`\`, `\`), ("n", "n"), ("\t", "\t"), ("é", "é")]
  picked = picks.map(pick => pieces[Int(pick) % pieces.size])
  (first + picked.map(piece => piece.0).join(""), first + picked.map(piece => piece.1).join(""))
}

test "the report has one line for each flow and stage" (p: Picks, q: Picks, r: Picks) {
  ((x, shown_x), (a, shown_a), (b, shown_b)) = (name_of("x", p), name_of("a", q), name_of("b", r))
  arrivals = batches(60, per: 10)
  network =
    Network([server(a, 1, 1), server(b, 10, 1)], [Flow { name: x, arrivals, route: [a, b] }])
  plain = Network([server("<a>", 1, 1), server("<b>", 10, 1)], [flow("<x>", arrivals, "<a> <b>")])
  expect "{network}"
    == "{plain}".replace("<x>", shown_x).replace("<a>", shown_a).replace("<b>", shown_b)
  expect "{network}".lines().size == 3
  expect network.flow(x)?.at(b)?.stage == b and network.stage(b)?.flows_with_no_curve == [x]
}

fn refusals_of(name: Text) -> List<InvalidNetwork> {
  [
    :repeated_stage(name),
    :repeated_flow(name),
    :empty_route(name),
    :unknown_stage(UnknownStage { flow: name, stage: name }),
    :loop_through(name),
    :unknown_original(name),
    :copy_of_copy(name),
    :begins_elsewhere(name),
    :no_curve(name),
    :other_curve(name),
  ]
}

test "each refusal is one line" (picks: Picks) {
  (name, shown) = name_of("", picks)
  expect refusals_of(name).map(why => "{why}")
    == refusals_of("<x>").map(why => "{why}".replace("<x>", shown))
}
