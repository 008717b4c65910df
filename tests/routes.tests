// Which names and routes make a network, and which are refused.

import minplus { Flow, UnknownStage }
import ./helpers { bucket, copy_of, flow, refusal, sentence, servers, slow_stages, trickle }

test "routes that together lead back to a stage are refused, naming one on the loop" {
  ring = [trickle("x", "A B"), trickle("y", "B C"), trickle("z", "C A D")]
  why = refusal(slow_stages(each("A B C D", "D C B A")), ring)
  expect why is some(:loop_through("A" | "B" | "C"))
  expect refusal(slow_stages(), [trickle("x", "A B C D"), trickle("y", "C B")])
    is some(:loop_through("B" | "C"))
}

test "one route that comes back to a stage is refused" {
  expect refusal(slow_stages(), [trickle("x", "A B A")]) is some(:loop_through("A" | "B"))
  expect refusal(slow_stages(), [trickle("x", "A A")]) == :loop_through("A")
}

test "routes that part and meet again aren't a loop" {
  expect refusal(slow_stages(), [trickle("x", "D B A"), trickle("y", "D C A"), trickle("z", "C B")])
    is none
}

type Route = List<StageNumber> where 1 <= it.size <= 3
type StageNumber = Int where 0 <= it <= 5
type Routes = List<Route> where it.size <= 4

test "any routes are refused just when they loop, naming a stage that does" (routes: Routes) {
  // leads[a][b] says whether some steps lead from stage a to stage b.
  var leads = List.filled(6, List.filled(6, false)), flows = List<Flow>()
  for number, route in routes {
    flows.push(trickle("{number}", route.map(stage => "{stage}").join(" ")))
    for step in 1..route.size { leads[route[step - 1]][route[step]] = true }
  }

  for via in 0..6 {
    for a in 0..6 {
      for b in 0..6 {
        leads[a][b] = leads[a][b] or (leads[a][via] and leads[via][b])
      }
    }
  }

  looping = List.filled_by(6, at => at).filter(at => leads[at][at]).map(at => "{at}")
  match refusal(slow_stages("0 1 2 3 4 5"), flows) {
    some(why) => expect why is :loop_through(stage) and looping.has(stage)
    none => expect looping.is_empty()
  }
}

test "bad names and routes are refused, saying which" {
  expect refusal(slow_stages(), [trickle("x", "A E")])
    == :unknown_stage(UnknownStage { flow: "x", stage: "E" })
  expect refusal(slow_stages(), [trickle("x", "A"), trickle("y", "")]) == :empty_route("y")
  expect refusal(slow_stages("B A C A"), []) == :repeated_stage("A")
  expect refusal(slow_stages(), [trickle("y", "A"), trickle("x", "A"), trickle("x", "B")])
    == :repeated_flow("x")
  expect refusal(slow_stages("A a"), [trickle("A", "A a")]) is none
}

test "of several faults, a name is refused first, then a route, then a copy, and then a loop" {
  (stages, arrivals) = (servers("a b", 10, latency: 1), bucket(1, 1))
  (p, q) = (flow("p", arrivals, "a b a"), copy_of("w", "q", "a"))
  (r, s) = (flow("r", arrivals, "e"), flow("s", arrivals, "a"))
  expect sentence(refusal(stages, [p, q, r, s, s])) == "two flows are called s"
  expect sentence(refusal(stages, [p, q, r])) == "flow r takes stage e, which isn't listed"
  expect sentence(refusal(stages, [p, q])) == "flow q is a copy of a flow that isn't listed"
  expect sentence(refusal(stages, [p])) == "the routes lead from stage a back to itself"
}
