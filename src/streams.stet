// A flow and its copies are one stream until their routes part. From there on each branch is a
// stream of its own, even where two meet again, since that stage really gets the work twice.

import ./routes { Flow, Visit, visits_to }

// A stream's carrier is the first of its flows in the list, and stands for them all at a stage.
// This has the carrier's position for each step of each flow.
pub data Carriers { by_flow: List<List<Size>> }

// `sources` has, for each flow, the position of its source.
pub fn Carriers.new(flows: [Flow], sources: [Size]) -> Carriers {
  // Flows are together at a step if they were at the one before, and take the same stage.
  var firsts = Map<(Size, Size, Str), Size>(), by_flow = List<List<Size>>()
  for number, flow in flows {
    var carriers = List<Size>()
    for step, stage in flow.route {
      before = if step == 0 { sources[number] } else { carriers[step - 1] }
      carriers.push(firsts.get_or_insert((before, step, stage), number))
    }

    by_flow.push(carriers)
  }

  Carriers { by_flow }
}

pub fn Carriers.of(self, visit: Visit) -> Size { @by_flow[visit.flow][visit.step] }

// Returns one visit for each stream among a stage's visits, which is its carrier's.
pub fn Carriers.streams(self, visits: [Visit]) -> List<Visit> {
  visits.filter(visit => @of(visit) == visit.flow)
}

// Two flows have one source, and the same route up to and including this step.
pub spec fn are_together(flows: [Flow], a: Int, b: Int, step: Int) -> Bool {
  0 <= a < flows.size
    and 0 <= b < flows.size
    and 0 <= step < min(flows[a].route.size, flows[b].route.size)
    and flows[a].source() == flows[b].source()
    and every passed in 0..=step { flows[a].route[passed] == flows[b].route[passed] }
}

pub spec fn is_carrier(flows: [Flow], visit: Visit) -> Bool {
  every earlier in 0..visit.flow { not are_together(flows, earlier, visit.flow, visit.step) }
}

// One visit for each stream that comes to a stage.
pub spec fn streams_at(flows: [Flow], stage: Text) -> [Visit] {
  visits_to(flows, stage).filter(visit => is_carrier(flows, visit))
}
