// Follows flows through a network of shared stages.

import ./overflow { Overflow }
import ./rate { Rate, in_lowest_terms, sum_of }
import ./routes { Flow, InvalidNetwork, Stage, Visit, layout_of }

// All that has been worked out for some stages and flows, in the order that they were listed.
pub type Network { pub readonly stages: List<StageBounds> }

// `load` is the sum of the long-run rates of the stage's flows at their sources.
pub data StageBounds { name: Text, load: Rate, rate: Rate }

pub fn Network.new(stages: [Stage], flows: [Flow]) -> Network fails InvalidNetwork | Overflow {
  layout = layout_of(stages, flows)

  var stage_bounds = List<StageBounds>()
  for at, stage in stages {
    stage_bounds.push(bounds_of_stage(stage, layout.visits[at], flows))
  }

  Network { stages: stage_bounds }
}

fn bounds_of_stage(stage: Stage, visits: [Visit], flows: [Flow]) -> StageBounds fails Overflow {
  var load = in_lowest_terms(0, 1)
  for visit in visits { load = sum_of(load, flows[visit.flow].arrivals.rate()) }

  StageBounds { name: stage.name, load, rate: stage.service.rate() }
}

pub fn Network.stage(self, name: Str) -> read StageBounds? {
  @stages.first_where(stage => stage.name == name)
}

// Returns the stages whose load is above their own rate.
pub fn Network.overloaded(self) -> List<StageBounds> {
  @stages.filter(stage => is_above(stage.load, stage.rate))
}

fn is_above(a: Rate, b: Rate) -> Bool { i128(a.work) * b.ticks > i128(b.work) * a.ticks }
