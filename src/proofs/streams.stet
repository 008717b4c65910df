part of streams

pub proof fn together_have_one_carrier(flows: [Flow], a: Int, b: Int, step: Int) {
  require are_together(flows, a, b, step)
  claim carrier_of(flows, a, step) == carrier_of(flows, b, step)
}

// What a flow looks up at a step: its source or its last carrier, the step, and the stage.
spec fn is_key(
  key: (Size, Size, Str),
  flows: [Flow],
  sources: [Source],
  number: Int,
  step: Int,
) -> Bool {
  0 <= number < min(flows.size, sources.size)
    and 0 <= step < flows[number].route.size
    and key.0
      == (if step == 0 { Int(sources[number].flow) } else { carrier_of(flows, number, step - 1) })
    and key.1 == step
    and key.2 == flows[number].route[step]
}

// The map has the carriers of the flows before `number`, and of its own first `steps` steps.
spec fn has_firsts(
  firsts: Map<(Size, Size, Str), Size>,
  flows: [Flow],
  sources: [Source],
  number: Int,
  steps: Int,
) -> Bool {
  (every key, first in firsts {
    is_key(key, flows, sources, first, key.1) and carrier_of(flows, first, key.1) == first
  })
    and every done in 0..min(number + 1, flows.size) {
      every step in 0..flows[done].route.size {
        if done < number or step < steps {
          any key, _ in firsts { is_key(key, flows, sources, done, step) }
        }
      }
    }
}

proof fn one_key_if_together(
  key: (Size, Size, Str),
  flows: [Flow],
  sources: [Source],
  a: Int,
  b: Int,
  step: Int,
) {
  require are_sources(sources, flows), is_key(key, flows, sources, a, step)
  claim is_key(key, flows, sources, b, step) == are_together(flows, a, b, step)
}

proof fn first_is_carrier(
  firsts: Map<(Size, Size, Str), Size>,
  flows: [Flow],
  sources: [Source],
  number: Int,
  step: Int,
) {
  require are_sources(sources, flows), has_firsts(firsts, flows, sources, number, step)
  claim every key: (Size, Size, Str) {
    if is_key(key, flows, sources, number, step) {
      (firsts.get(key) else number) == carrier_of(flows, number, step)
    }
  } by {
    if is_key(key, flows, sources, number, step) {
      if firsts.get(key) is some(first) {
        one_key_if_together(key, flows, sources, number, first, step)
        together_have_one_carrier(flows, number, first, step)
      } else {
        one_key_if_together(key, flows, sources, number, carrier_of(flows, number, step), step)
      }
    }
  }
}

pub proof fn streams_are_listed(flows: [Flow], stage: Text) {
  require flows.size <= 1 << 56
  claim every visit in streams_at(flows, stage) {
    is_visit_to(flows, stage, visit) and carrier_of(flows, visit.flow, visit.step) == visit.flow
  }

  claim every number, flow in flows {
    every step, name in flow.route {
      if name == stage {
        any visit in streams_at(flows, stage) {
          visit.flow == carrier_of(flows, number, step) and visit.step == step
        }
      }
    }
  } by {
    routes.visits_are_listed(flows, stage)
    together_have_one_carrier(flows, carrier_of(flows, number, step), number, step)
  }
}

pub proof fn streams_are_found(carriers: Carriers, flows: [Flow], stage: Text, visits: [Visit]) {
  require flows.size <= 1 << 56,
    are_carriers(carriers, flows),
    visits == visits_to(flows, stage),
    visits.size <= 1 << 48
  claim if carriers.streams(visits) returns found { found == streams_at(flows, stage) }

  routes.visits_are_listed(flows, stage)
}
