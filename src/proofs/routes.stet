part of routes

spec fn are_positions(positions: Map<Text, Size>, stages: [Stage]) -> Bool {
  (every at, stage in stages { positions.get(stage.name) == at })
    and every name, at in positions { at < stages.size and stages[at].name == name }
}

spec fn has_visits_before(
  visits: [List<Visit>],
  stages: [Stage],
  flows: [Flow],
  number: Size,
  steps: Size,
) -> Bool {
  visits.size == stages.size and every at, stage in stages {
    visits[at] == visits_before(flows, stage.name, number, steps)
  }
}

spec fn has_feeds(
  feeds: [(Int, Int)],
  positions: Map<Text, Size>,
  route: [Text],
  steps: Int,
) -> Bool {
  every step in 1..min(steps, route.size) {
    any feed in feeds {
      positions.get(route[step]) == feed.0 and positions.get(route[step - 1]) == feed.1
    }
  }
}

spec fn follows_feeds(order: [Size], feeds: [(Int, Int)]) -> Bool {
  every turn in 0..order.size {
    every feed in feeds {
      if feed.0 == order[turn] {
        any earlier in 0..turn { order[earlier] == feed.1 }
      }
    }
  }
}

// The list has every visit to the stage, and nothing else.
pub proof fn visits_are_listed(flows: [Flow], stage: Text) {
  require flows.size <= 1 << 56
  claim every visit in visits_to(flows, stage) { is_visit_to(flows, stage, visit) }
  claim every number, flow in flows {
    every step, name in flow.route {
      if name == stage {
        any visit in visits_to(flows, stage) { visit.flow == number and visit.step == step }
      }
    }
  } by {
    visit_is_listed(flows, stage, Visit { flow: number, step }, flows.size, 0)
  }

  only_visits_are_listed(flows, stage, flows.size, 0)
}

proof fn only_visits_are_listed(flows: [Flow], stage: Text, number: Size, steps: Size) {
  claim every visit in visits_before(flows, stage, number, steps) {
    is_visit_to(flows, stage, visit)
  }

  decreases (number, steps)

  if steps > 0 {
    only_visits_are_listed(flows, stage, number, steps - 1)
  } else if 0 < number <= flows.size {
    only_visits_are_listed(flows, stage, number - 1, flows[number - 1].route.size)
  }
}

proof fn visit_is_listed(flows: [Flow], stage: Text, visit: Visit, number: Size, steps: Size) {
  require is_visit_to(flows, stage, visit), number <= flows.size
  require visit.flow < number or (visit.flow == number and visit.step < steps)
  claim visits_before(flows, stage, number, steps).has(visit)
  decreases (number, steps)

  if steps == 0 {
    visit_is_listed(flows, stage, visit, number - 1, flows[number - 1].route.size)
  } else if visit.flow < number or visit.step < steps - 1 {
    visit_is_listed(flows, stage, visit, number, steps - 1)
  }
}
