// Checks a network, and gathers what has to be known of its shape before any curve is worked out.

import ./inputs { Flow, InvalidNetwork, Stage }
import ./routes {
  Visit, are_routed, feeders_first, first_repeat, has_visits, is_in_order, visits_by_stage,
}
import ./sources { Source, are_sources, sources_of }
import ./streams { Carriers, are_carriers }

// Stages go by their positions in the caller's list. Each has its visits, and comes in `order`
// after every stage that feeds it.
pub data Layout {
  visits: List<List<Visit>>,
  order: List<Size>,
  sources: List<Source>,  // It has one for each flow.
  carriers: Carriers,
}

// The order of these checks decides which of several faults is reported, and is a rule in NOTES.md.
pub fn layout_of(stages: [Stage], flows: [Flow]) -> Layout fails InvalidNetwork {
  claim if succeeds {
    has_visits(result.visits, stages, flows) and are_routed(stages, flows)
  }

  claim if succeeds { is_in_order(result.order, stages, flows) }
  claim if succeeds {
    are_sources(result.sources, flows) and are_carriers(result.carriers, flows)
  }

  if first_repeat(stages.map(stage => stage.name)) is some(name) { fail :repeated_stage(name) }
  if first_repeat(flows.map(flow => flow.name)) is some(name) { fail :repeated_flow(name) }

  var positions = Map<Text, Size>()
  for at, stage in stages { positions[stage.name] = at }

  visits = visits_by_stage(stages, flows, positions)
  sources = sources_of(flows)
  order = feeders_first(stages, flows, positions)
  Layout { visits, order, carriers: Carriers(flows, sources), sources }
}
