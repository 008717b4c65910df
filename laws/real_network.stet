// Laws of real queues in a network: no flow exceeds a curve or a bound, and no buffer overflows.

part of proved

// A flow with no curve may bring anything.
spec fn keeps_within(totals: [Int], traffic: Traffic) -> Bool {
  if traffic is :curve(curve) { keeps_to(totals, curve) } else { true }
}

pub proof fn what_leaves_keeps_to_the_departures(
  arrivals: Curve,
  service: Curve,
  arrived: [Int],
  left: [Int],
) {
  require keeps_to(arrived, arrivals), passes(arrived, left), serves(arrived, left, service)
  claim if departures(arrivals, service) returns traffic { keeps_within(left, traffic) }
}

// Some ticks of real traffic in a network. Each flow has a list of totals for its way in, and then
// one for its way out of each stage on its route.
pub spec data Trace { ticks: Int, totals: List<List<List<Int>>> }

// Each source and each stage keeps to its curve. Nothing is said about a flow's shape past its
// source, or about which flow a stage serves. A flow and its copies are the same work until their
// routes part, which a stage serves once. From then on nothing ties them, even if they meet again.
spec fn is_real(trace: Trace, stages: [Stage], flows: [Flow]) -> Bool {
  (every number, flow in flows {
    trace.of(number, 0).size == trace.ticks
      and source_curve(flows, flow) is some(sent)
      and keeps_to(trace.of(number, 0), sent)
      and every step in 0..flow.route.size {
        passes(trace.of(number, step), trace.of(number, step + 1))
          and every other in 0..flows.size {
            if are_together(flows, other, number, step) {
              trace.of(other, step) == trace.of(number, step)
                and trace.of(other, step + 1) == trace.of(number, step + 1)
            }
          }
      }
  })
    and every stage in stages {
      serves_when_busy(
        stage.service,
        trace.into(stage, flows),
        trace.out_of(stage, flows),
        trace.ticks,
      )
    }
}

// A flow's totals after it has passed `steps` stages.
spec fn Trace.of(self, flow: Int, steps: Int) -> [Int] {
  if 0 <= flow < @totals.size and 0 <= steps < @totals[flow].size {
    @totals[flow][steps]
  } else {
    []
  }
}

spec fn Trace.into(self, stage: Stage, flows: [Flow]) -> [[Int]] {
  streams_at(flows, stage.name).map(visit => @of(visit.flow, visit.step))
}

spec fn Trace.out_of(self, stage: Stage, flows: [Flow]) -> [[Int]] {
  streams_at(flows, stage.name).map(visit => @of(visit.flow, visit.step + 1))
}

pub proof fn no_flow_exceeds_its_curves(stages: [Stage], flows: [Flow], trace: Trace) {
  require is_real(trace, stages, flows)
  claim if Network(stages, flows) returns network {
    network.flows.size == flows.size and every number, flow in network.flows {
      flow.hops.size == flows[number].route.size
        and keeps_within(trace.of(number, flow.hops.size), flow.departures)
        and every step, hop in flow.hops {
          keeps_within(trace.of(number, step), hop.arrivals)
            and keeps_within(trace.of(number, step + 1), hop.departures)
        }
    }
  }

  if Network(stages, flows) returns network { every_hop_is_kept(network, stages, flows, trace) }
}

pub proof fn no_stage_overflows(stages: [Stage], flows: [Flow], trace: Trace) {
  require is_real(trace, stages, flows)
  claim if Network(stages, flows) returns network {
    network.stages.size == stages.size and every at, stage in stages {
      if network.stages[at].buffer is :at_most(room) {
        every now in 0..trace.ticks {
          sum_at(trace.into(stage, flows), now) - sum_at(trace.out_of(stage, flows), now) <= room
        }
      }
    }
  }

  if Network(stages, flows) returns network {
    every_hop_is_kept(network, stages, flows, trace)
    prove every at, stage in stages {
      if network.stages[at].buffer is :at_most(room) {
        every now in 0..trace.ticks {
          sum_at(trace.into(stage, flows), now) - sum_at(trace.out_of(stage, flows), now) <= room
        }
      }
    } by {
      if network.stages[at].buffer is :at_most(room) {
        stage_has_room(network, stages, flows, trace, at, room)
      }
    }
  }
}

pub proof fn no_flow_passes_its_bounds(stages: [Stage], flows: [Flow], trace: Trace) {
  require is_real(trace, stages, flows)
  claim if Network(stages, flows) returns network {
    network.flows.size == flows.size and every number, flow in flows {
      keeps_bounds(trace.of(number, 0), trace.of(number, flow.route.size), network.flows[number])
    }
  }

  if Network(stages, flows) returns network {
    every_hop_is_kept(network, stages, flows, trace)
    prove every number, flow in flows {
      keeps_bounds(trace.of(number, 0), trace.of(number, flow.route.size), network.flows[number])
    } by {
      flow_keeps_bounds(network, stages, flows, trace, number)
    }
  }
}

spec fn keeps_bounds(arrived: [Int], left: [Int], bounds: FlowBounds) -> Bool {
  left.size == arrived.size
    and (if bounds.backlog is :at_most(room) {
      every now in 0..arrived.size { arrived[now] - left[now] <= room }
    } else {
      true
    })
    and (if bounds.delay is :at_most(delay) {
      delay >= 0 and every now in 0..arrived.size - delay { left[now + delay] >= arrived[now] }
    } else {
      true
    })
}
