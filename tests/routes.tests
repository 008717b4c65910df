import minplus { Flow, InvalidNetwork, Network, Overflow, Rate, UnknownStage }
import ./helpers {
  bucket, copy_of, flow, in_either_order, loads_of, overloads_of, refusal, slow_stages, trickle,
}

test "routes that together lead back to a stage are refused, naming one on the loop" {
  ring = [trickle("x", "A B"), trickle("y", "B C"), trickle("z", "C A D")]
  why = refusal(slow_stages(each("A B C D", "D C B A")), ring)
  expect why is some(:loop_through("A" | "B" | "C"))
  expect refusal(slow_stages(), [trickle("x", "A B C D"), trickle("y", "C B")])
    is some(:loop_through("B" | "C"))
}

test "so is one route that comes back" {
  expect refusal(slow_stages(), [trickle("x", "A B A")]) is some(:loop_through("A" | "B"))
  expect refusal(slow_stages(), [trickle("x", "A A")]) == :loop_through("A")
}

test "routes that part and meet again aren't a loop" {
  expect refusal(slow_stages(), [trickle("x", "D B A"), trickle("y", "D C A"), trickle("z", "C B")])
    is none
}

type Route = List<StageNumber> where 1 <= it.size <= 3
type StageNumber = Int where 0 <= it <= 5
type Routes = List<Route> where it.size <= 4

test "any routes are refused just when they loop, naming a stage that does" (routes: Routes) {
  // leads[a][b] says whether some steps lead from stage a to stage b.
  var leads = List.filled(6, List.filled(6, false)), flows = List<Flow>()
  for number, route in routes {
    flows.push(trickle("{number}", route.map(stage => "{stage}").join(" ")))
    for step in 1..route.size { leads[route[step - 1]][route[step]] = true }
  }

  for via in 0..6 {
    for a in 0..6 {
      for b in 0..6 {
        leads[a][b] = leads[a][b] or (leads[a][via] and leads[via][b])
      }
    }
  }

  looping = List.filled_by(6, at => at).filter(at => leads[at][at]).map(at => "{at}")
  match refusal(slow_stages("0 1 2 3 4 5"), flows) {
    some(why) => expect why is :loop_through(stage) and looping.has(stage)
    none => expect looping.is_empty()
  }
}

test "bad names and routes are refused, saying which" {
  expect refusal(slow_stages(), [trickle("x", "A E")])
    == :unknown_stage(UnknownStage { flow: "x", stage: "E" })
  expect refusal(slow_stages(), [trickle("x", "A"), trickle("y", "")]) == :empty_route("y")
  expect refusal(slow_stages("B A C A"), []) == :repeated_stage("A")
  expect refusal(slow_stages(), [trickle("y", "A"), trickle("x", "A"), trickle("x", "B")])
    == :repeated_flow("x")
  expect refusal(slow_stages("A a"), [trickle("A", "A a")]) is none
}

// The refusal of some copies that are listed before or after x, which takes A and B.
fn refusal_beside_x(copies: [Flow]) -> InvalidNetwork? {
  refusal(slow_stages("A B"), in_either_order([trickle("x", "A B")] + copies))
}

test "a copy needs a listed original that isn't a copy, and has to begin where that does" {
  (why, copies) = each(
    (InvalidNetwork.unknown_original("y"), [copy_of("w", "y", "A B")]),
    (InvalidNetwork.copy_of_copy("y"), [copy_of("y", "y", "A B")]),
    (InvalidNetwork.begins_elsewhere("y"), [copy_of("x", "y", "B")]),
    (InvalidNetwork.begins_elsewhere("y"), [copy_of("x", "y", "B A")]),
  )

  expect refusal_beside_x(copies) == why
}

test "a copy of a copy is refused, and not the copy that it names" {
  expect refusal_beside_x([copy_of("z", "y", "A B"), copy_of("x", "z", "A")]) == :copy_of_copy("y")
}

test "a copy's name and route are checked like any flow's" {
  expect refusal_beside_x([copy_of("x", "y", "")]) == :empty_route("y")
  expect refusal_beside_x([copy_of("x", "x", "A")]) == :repeated_flow("x")
  expect refusal_beside_x([copy_of("x", "y", "A B A")]) is some(:loop_through("A" | "B"))
  expect refusal_beside_x([copy_of("x", "y", "A E")])
    == :unknown_stage(UnknownStage { flow: "y", stage: "E" })
}

test "a copy isn't blamed for its original's route" {
  y = copy_of("x", "y", "A")
  expect refusal(slow_stages(), [y, trickle("x", "")]) == :empty_route("x")
  expect refusal(slow_stages(), [y, trickle("x", "E")])
    == :unknown_stage(UnknownStage { flow: "x", stage: "E" })
}

test "nor for its having no curve" {
  y = each(copy_of("x", "y", "A"), Flow { ..trickle("y", "A"), original: "x" })
  expect refusal(slow_stages(), [y, Flow { ..trickle("x", "A"), arrivals: none }]) == :no_curve("x")
}

test "a copy has its original's curve, whichever is listed first" {
  x = trickle("x", "A B")
  y = each(copy_of("x", "y", "A C"), Flow { ..trickle("y", "A C"), original: "x" })
  network = Network(slow_stages(), each([x, y], [y, x]))
  expect network.flow("y")?.at("A")?.arrivals == :curve(bucket(1, 1, per: 9))
  expect network.stage("C")?.load == Rate(1, per: 9)
}

test "a refusal reads as a sentence" {
  reasons: List<InvalidNetwork> = [
    :repeated_stage("A"),
    :repeated_flow("x"),
    :empty_route("x"),
    :unknown_stage(UnknownStage { flow: "x", stage: "E" }),
    :loop_through("A"),
    :unknown_original("y"),
    :copy_of_copy("y"),
    :begins_elsewhere("y"),
  ]

  expect reasons.map(why => "{why}") == [
    "two stages are called A",
    "two flows are called x",
    "flow x has an empty route",
    "flow x takes stage E, which isn't listed",
    "the routes lead from stage A back to itself",
    "flow y is a copy of a flow that isn't listed",
    "flow y is a copy of a copy, or of itself",
    "flow y begins at another stage than its original",
  ]
}

test "a stage is overloaded only if its flows' rates add up to more than its own" {
  flows = [
    flow("x", bucket(1, 1, per: 6), "A B C"),
    flow("y", bucket(1, 5, per: 6), "A B"),
    flow("z", bucket(1, 1, per: 10), "B"),
  ]

  network = Network(slow_stages(), flows)
  expect loads_of(network) == [Rate(1), Rate(11, per: 10), Rate(1, per: 6), Rate(0)]
  expect overloads_of(network) == [("B", Rate(11, per: 10), Rate(1))]
  expect network.stage("C")?.load == Rate(1, per: 6) and network.stage("E") is none
}

test "a load that's too large is reported" {
  (slow, slower) = (bucket(1, 1, per: 4_000_000_007), bucket(1, 1, per: 4_000_000_009))
  expect Network(slow_stages(), [flow("x", slow, "A"), flow("y", slower, "A")]) fails Overflow {}

  // The product of these periods doesn't fit either, but their sum's does.
  network = Network(slow_stages(), [flow("x", slow, "A"), flow("y", slow, "A")])
  expect network.stage("A")?.load == Rate(2, per: 4_000_000_007)
}
