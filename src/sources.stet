// Checks a network's copies and curves, and finds each flow's source, which is its original if it's
// a copy, and otherwise the flow itself.

import ../minplus { Curve }
import ./inputs { Flow, InvalidNetwork }
import ./routes { have_own_names }

// A source's position in the list of flows, and the curve that it's sent with.
pub data Source { flow: Size, sent: read Curve }

pub fn sources_of(flows: [Flow]) -> List<Source> fails InvalidNetwork {
  proved require have_own_names(flows)
  claim if succeeds { are_sources(result, flows) }

  var positions = Map<Str, Size>()
  for number, flow in flows { positions[flow.name] = number }

  var sources = List<Source>()
  prove every name, at in positions { at < flows.size and flows[at].name == name }
  for number, flow in flows {
    invariant sources.size == number
      and every done, source in sources { source.sends(flows, flows[done]) }

    at = positions.get(flow.source()) else fail :unknown_original(flow.name)
    check_copy(flow, flows[at])
    sources.push(Source { flow: at, sent: checked_curve(flow, flows[at]) })
  }

  sources
}

// A flow that isn't a copy is its own source, and so it passes.
fn check_copy(flow: Flow, source: Flow) fails InvalidNetwork {
  if source.original is not none { fail :copy_of_copy(flow.name) }
  if source.route.first() != flow.route.first() { fail :begins_elsewhere(flow.name) }
}

// Returns the source's curve, which is the only one that the flow may hold.
fn checked_curve(flow: Flow, source: Flow) -> read Curve fails InvalidNetwork {
  sent = source.arrivals else fail :no_curve(source.name)
  if flow.arrivals is some(own) and own != sent { fail :other_curve(flow.name) }
  sent
}

// A flow's curve at its source, which for a copy is its original's.
pub spec fn source_curve(flows: [Flow], flow: Flow) -> Curve? {
  original = flow.original else return flow.arrivals
  flows.first_where(other => other.name == original)?.arrivals
}

pub spec fn are_sources(sources: [Source], flows: [Flow]) -> Bool {
  have_own_names(flows)
    and sources.size == flows.size
    and every number, source in sources { source.sends(flows, flows[number]) }
}

spec fn Source.sends(self, flows: [Flow], flow: Flow) -> Bool {
  is_source(flows, @flow, flow) and source_curve(flows, flow) == @sent
}

pub spec fn is_source(flows: [Flow], source: Size, flow: Flow) -> Bool {
  source < flows.size
    and flows[source].name == flow.source()
    and flows[source].original is none
    and flows[source].arrivals is not none
    and flows[source].arrivals == source_curve(flows, flow)
    and (flow.arrivals is none or flow.arrivals == flows[source].arrivals)
}
