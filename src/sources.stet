// Checks a network's copies and curves, and finds each flow's source, which is its original if it's
// a copy, and otherwise the flow itself.

import ../minplus { Curve }
import ./inputs { Flow, InvalidNetwork }
import ./routes { have_own_names }

pub fn sources_of(flows: [Flow]) -> List<Size> fails InvalidNetwork {
  proved require have_own_names(flows)
  claim if succeeds { are_sources(result, flows) }

  var positions = Map<Str, Size>()
  for number, flow in flows { positions[flow.name] = number }

  var sources = List<Size>()
  prove every name, at in positions { at < flows.size and flows[at].name == name }
  for number, flow in flows {
    invariant sources.size == number
      and every done, source in sources { is_source(flows, source, flows[done]) }

    source = positions.get(flow.source()) else fail :unknown_original(flow.name)
    if flows[source].original is not none { fail :copy_of_copy(flow.name) }
    if flows[source].route.first() != flow.route.first() { fail :begins_elsewhere(flow.name) }
    if flows[source].arrivals is none { fail :no_curve(flows[source].name) }
    if flow.arrivals is not none and flow.arrivals != flows[source].arrivals {
      fail :other_curve(flow.name)
    }

    sources.push(source)
  }

  sources
}

// A flow's curve at its source, which for a copy is its original's.
pub spec fn source_curve(flows: [Flow], flow: Flow) -> Curve? {
  original = flow.original else return flow.arrivals
  flows.first_where(other => other.name == original)?.arrivals
}

pub spec fn are_sources(sources: [Size], flows: [Flow]) -> Bool {
  have_own_names(flows)
    and sources.size == flows.size
    and every number, source in sources { is_source(flows, source, flows[number]) }
}

pub spec fn is_source(flows: [Flow], source: Size, flow: Flow) -> Bool {
  source < flows.size
    and flows[source].name == flow.source()
    and flows[source].original is none
    and flows[source].arrivals is not none
    and flows[source].arrivals == source_curve(flows, flow)
    and (flow.arrivals is none or flow.arrivals == flows[source].arrivals)
}
