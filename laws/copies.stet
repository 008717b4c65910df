// Laws of copies: which curve each flow is given, and that it doesn't matter which is the original.

part of proved

// Each flow is worked out for the curve that its source was given, and it holds no other.
pub proof fn no_flow_gets_another_curve(stages: [Stage], flows: [Flow]) {
  claim if Network(stages, flows) returns network {
    every at, flow in flows {
      any source in flows {
        source.name == flow.source()
          and source.original is none
          and source.arrivals is some(sent)
          and are_flow_bounds(network.flows[at], flow, sent)
          and (flow.arrivals is none or flow.arrivals == sent)
      }
    }
  }
}

// With no copies, each flow has its own curve, and each visit to a stage counts.
pub proof fn with_no_copies_every_flow_counts(stages: [Stage], flows: [Flow]) {
  require every flow in flows { flow.original is none }
  claim if Network(stages, flows) returns network {
    follows_the_rules(network, stages, flows)
      and (every flow in flows { source_curve(flows, flow) == flow.arrivals })
      and every stage in stages {
        streams_at(flows, stage.name) == visits_to(flows, stage.name)
      }
  }
}

// The lists differ at most in which of a flow and its copies is called the original.
spec fn differ_in_originals(a: [Flow], b: [Flow]) -> Bool {
  a.size == b.size and every number in 0..a.size {
    a[number].name == b[number].name
      and a[number].route == b[number].route
      and source_curve(a, a[number]) == source_curve(b, b[number])
      and every other in 0..a.size {
        (a[other].source() == a[number].source()) == (b[other].source() == b[number].source())
      }
  }
}

pub proof fn the_original_changes_no_number(stages: [Stage], a: [Flow], b: [Flow]) {
  require differ_in_originals(a, b)
  claim if Network(stages, a) returns x and Network(stages, b) returns y { have_same_numbers(x, y) }

  if Network(stages, a) returns x and Network(stages, b) returns y {
    rules_ignore_originals(y, stages, a, b)
    rules_fix_the_numbers(x, y, stages, a)
  }
}

spec fn have_same_numbers(x: Network, y: Network) -> Bool {
  x.flows == y.flows and x.stages.size == y.stages.size and every at, stage in x.stages {
    stage.load == y.stages[at].load
      and stage.rate == y.stages[at].rate
      and stage.buffer == y.stages[at].buffer
  }
}
