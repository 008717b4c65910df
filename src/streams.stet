// A flow and its copies are one stream until their routes part. From there on each branch is a
// stream of its own, even where two meet again, since that stage really gets the work twice.

part proofs/streams

import ./inputs { Flow }
import ./routes { Visit, is_visit_to, visits_to }
import ./sources { Source, are_sources }

// A stream's carrier is the first of its flows in the list, and stands for them all at a stage.
// This has the carrier's position for each step of each flow.
pub data Carriers { by_flow: List<List<Size>> }

pub fn Carriers.new(flows: [Flow], sources: [Source]) -> Carriers {
  proved require are_sources(sources, flows)
  claim are_carriers(result, flows)

  // Flows are together at a step if they were at the one before, and take the same stage.
  var firsts = Map<(Size, Size, Str), Size>(), by_flow = List<List<Size>>()
  for number, flow in flows {
    invariant by_flow.size == number and has_firsts(firsts, flows, sources, number, 0)

    var carriers = List<Size>()
    for step, stage in flow.route {
      invariant has_carriers(carriers, flows, number, step)
      invariant has_firsts(firsts, flows, sources, number, step)

      proof first_is_carrier(firsts, flows, sources, number, step)
      before = if step == 0 { sources[number].flow } else { carriers[step - 1] }
      carriers.push(firsts.get_or_insert((before, step, stage), number))
    }

    by_flow.push(carriers)
  }

  Carriers { by_flow }
}

pub fn Carriers.of(self, visit: Visit) -> Size {
  @by_flow.get(visit.flow)?.get(visit.step) else panic("a visit is a step of a flow's route")
}

// Returns one visit for each stream among a stage's visits, which is its carrier's.
pub fn Carriers.streams(self, visits: [Visit]) -> List<Visit> {
  visits.filter(visit => @of(visit) == visit.flow)
}

// Two flows have one source, and the same route up to and including this step.
pub spec fn are_together(flows: [Flow], a: Int, b: Int, step: Int) -> Bool {
  0 <= a < flows.size
    and 0 <= b < flows.size
    and 0 <= step < min(flows[a].route.size, flows[b].route.size)
    and flows[a].source() == flows[b].source()
    and every passed in 0..=step { flows[a].route[passed] == flows[b].route[passed] }
}

// The first flow in the list that's together with this one.
pub spec fn carrier_of(flows: [Flow], number: Int, step: Int) -> Int {
  claim result == number or (0 <= result < number and are_together(flows, result, number, step))
  claim every earlier in 0..result { not are_together(flows, earlier, number, step) }

  range_list(0, number).find_where(earlier => are_together(flows, earlier, number, step))
    else number
}

pub spec fn are_carriers(carriers: Carriers, flows: [Flow]) -> Bool {
  carriers.by_flow.size == flows.size and every number, flow in flows {
    has_carriers(carriers.by_flow[number], flows, number, flow.route.size)
  }
}

spec fn has_carriers(carriers: [Size], flows: [Flow], number: Int, steps: Int) -> Bool {
  carriers.size == steps
    and every step, carrier in carriers { carrier == carrier_of(flows, number, step) }
}

// One visit for each stream that comes to a stage.
pub spec fn streams_at(flows: [Flow], stage: Text) -> [Visit] {
  streams_among(flows, visits_to(flows, stage))
}

pub spec fn streams_among(flows: [Flow], visits: [Visit]) -> [Visit] {
  visits.filter(visit => carrier_of(flows, visit.flow, visit.step) == visit.flow)
}
