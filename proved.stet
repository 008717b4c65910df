// Laws about several calls, and about real queues. This file is only here for its proofs, and the
// package's users can't import it.

part src/proofs/proved, src/proofs/real_network, src/proofs/same_numbers

import ./minplus {
  Curve, Rate, Run, Shares, is_best_lead, ticks_in, work_in, backlog_bound, chain, delay_bound,
  equal_just_when_they_agree, is_cheapest_sharing, is_cheapest_split, is_sharing, leftover,
  no_sharing_is_cheaper, total_cost, Flow, FlowBounds, Network, Stage, Traffic, are_departures,
  departures, is_worst_wait, keeps_up, Bound, is_backlog, is_delay,
}
import ./src/network as networks {
  Order, are_flow_bounds, are_stage_bounds, curves_at, follows_the_rules, is_room_enough,
  is_shared_out, are_source_rates, is_load, StageBounds,
}
import ./src/rate { fewest_ticks }
import ./src/repeating { Tick }
import ./src/routes { Visit, is_in_order, is_visit_to, visits_before, visits_to }
import ./src/sources { source_curve }
import ./src/streams { are_together, carrier_of, streams_among, streams_are_listed, streams_at }
import ./src/sharing { Hop, is_hop, is_left_for, is_sum, lead_for, flow_work, total_work }

pub proof fn opening_and_cycle_make_the_curve(curve: Curve) {
  claim if curve.opening() returns opening and curve.cycle() returns cycle {
    Curve.from_runs(opening, cycle) == curve
      and curve.rate().work * ticks_in(cycle) == work_in(cycle) * curve.rate().ticks
  }

  if curve.opening() returns opening and curve.cycle() returns cycle {
    minplus.runs_make_the_curve(curve, opening, cycle)
    if Curve.from_runs(opening, cycle) returns again { equal_just_when_they_agree(again, curve) }
  }
}

pub proof fn no_runs_are_shorter(opening: [Run], cycle: [Run]) {
  claim if Curve.from_runs(opening, cycle) returns curve {
    ticks_in(curve.opening()) <= ticks_in(opening) and ticks_in(curve.cycle()) <= ticks_in(cycle)
  }
}

pub proof fn equal_rates_are_equal(a: Rate, b: Rate) {
  claim (a == b) == (a.work * b.ticks == b.work * a.ticks)

  if a.work * b.ticks == b.work * a.ticks {
    fewest_ticks(a, b)
    fewest_ticks(b, a)
  }
}

pub proof fn order_is_ignored(a: Curve, b: Curve) {
  claim if a.convolve(b) returns ab and b.convolve(a) returns ba { ab == ba }

  if a.convolve(b) returns ab and b.convolve(a) returns ba { equal_just_when_they_agree(ab, ba) }
}

pub proof fn grouping_is_ignored(a: Curve, b: Curve, c: Curve) {
  claim if a.convolve(b) returns ab and b.convolve(c) returns bc {
    if ab.convolve(c) returns left and a.convolve(bc) returns right { left == right }
  }

  if a.convolve(b) returns ab and b.convolve(c) returns bc {
    if ab.convolve(c) returns left and a.convolve(bc) returns right {
      prove every t: Tick {
        if t.n >= 0 { right.value(t.n) <= left.value(t.n) }
      }

      prove every t: Tick {
        if t.n >= 0 { left.value(t.n) <= right.value(t.n) }
      }

      equal_just_when_they_agree(left, right)
    }
  }
}

pub proof fn chains_ignore_order(stages: [Curve], shuffled: [Curve]) {
  require is_permutation(stages, shuffled)
  claim if chain(stages) returns a and chain(shuffled) returns b { a == b }

  if chain(stages) returns a and chain(shuffled) returns b {
    shuffled_is_no_dearer(a, b, stages, shuffled)
    shuffled_is_no_dearer(b, a, shuffled, stages)
    equal_just_when_they_agree(a, b)
  }
}

// With the law above, this lets any of a chain's stages be replaced by their own chain.
pub proof fn chains_ignore_grouping(front: [Curve], back: [Curve], all: [Curve]) {
  require all == front + back
  claim if chain(front) returns a and chain(back) returns b {
    if chain([a, b]) returns grouped and chain(all) returns whole { grouped == whole }
  }

  if chain(front) returns a and chain(back) returns b {
    if chain([a, b]) returns grouped and chain(all) returns whole {
      whole_is_no_dearer(whole, grouped, a, b, front, back)
      grouped_is_no_dearer(whole, grouped, a, b, front, back)
      equal_just_when_they_agree(grouped, whole)
    }
  }
}

// Each flow is worked out for the curve that its source was given, and it holds no other.
pub proof fn no_flow_gets_another_curve(stages: [Stage], flows: [Flow]) {
  claim if Network(stages, flows) returns network {
    every at, flow in flows {
      any source in flows {
        source.name == flow.source()
          and source.original is none
          and source.arrivals is some(sent)
          and are_flow_bounds(network.flows[at], flow, sent)
          and (flow.arrivals is none or flow.arrivals == sent)
      }
    }
  }
}

// With no copies, each flow has its own curve, and each visit to a stage counts.
pub proof fn with_no_copies_every_flow_counts(stages: [Stage], flows: [Flow]) {
  require every flow in flows { flow.original is none }
  claim if Network(stages, flows) returns network {
    follows_the_rules(network, stages, flows)
      and (every flow in flows { source_curve(flows, flow) == flow.arrivals })
      and every stage in stages {
        streams_at(flows, stage.name) == visits_to(flows, stage.name)
      }
  }
}

// The lists differ at most in which of a flow and its copies is called the original.
spec fn differ_in_originals(a: [Flow], b: [Flow]) -> Bool {
  a.size == b.size and every number in 0..a.size {
    a[number].name == b[number].name
      and a[number].route == b[number].route
      and source_curve(a, a[number]) == source_curve(b, b[number])
      and every other in 0..a.size {
        (a[other].source() == a[number].source()) == (b[other].source() == b[number].source())
      }
  }
}

pub proof fn the_original_changes_no_number(stages: [Stage], a: [Flow], b: [Flow]) {
  require differ_in_originals(a, b)
  claim if Network(stages, a) returns x and Network(stages, b) returns y { have_same_numbers(x, y) }

  if Network(stages, a) returns x and Network(stages, b) returns y {
    rules_ignore_originals(y, stages, a, b)
    rules_fix_the_numbers(x, y, stages, a)
  }
}

spec fn have_same_numbers(x: Network, y: Network) -> Bool {
  x.flows == y.flows and x.stages.size == y.stages.size and every at, stage in x.stages {
    stage.load == y.stages[at].load
      and stage.rate == y.stages[at].rate
      and stage.buffer == y.stages[at].buffer
  }
}

// Below, a list has the total work that has passed some point by each tick.

// No stretch of ticks brings more than the curve allows, and none takes work back.
spec fn keeps_to(arrived: [Int], arrivals: Curve) -> Bool {
  every now in 0..arrived.size {
    every since in 0..=now {
      0 <= arrived[now] - arrived[since] <= arrivals.value(now - since)
    }
  }
}

// By each tick, the stage has put out all that had come by some earlier one, and its curve since.
spec fn serves(arrived: [Int], left: [Int], service: Curve) -> Bool {
  left.size == arrived.size
    and every now in 0..arrived.size { has_served(arrived, left[now], service, now) }
}

spec fn has_served(arrived: [Int], total: Int, service: Curve, now: Int) -> Bool {
  now < arrived.size
    and any since in 0..=now { total >= arrived[since] + service.value(now - since) }
}

pub proof fn no_buffer_overflows(arrivals: Curve, service: Curve, arrived: [Int], left: [Int]) {
  require keeps_to(arrived, arrivals), serves(arrived, left, service)
  claim if backlog_bound(arrivals, service) returns :at_most(room) {
    every now in 0..arrived.size { arrived[now] - left[now] <= room }
  }
}

pub proof fn nothing_is_late(arrivals: Curve, service: Curve, arrived: [Int], left: [Int]) {
  require keeps_to(arrived, arrivals), serves(arrived, left, service)
  claim if delay_bound(arrivals, service) returns :at_most(delay) {
    every now in 0..arrived.size - delay { left[now + delay] >= arrived[now] }
  }

  if delay_bound(arrivals, service) returns :at_most(delay) {
    prove every now in 0..arrived.size - delay { left[now + delay] >= arrived[now] } by {
      prove every since in 0..=now + delay {
        arrived[since] + service.value(now + delay - since) >= arrived[now]
      } by {
        if since > now { minplus.never_falls(service, 0, now + delay - since) }
      }
    }
  }
}

pub proof fn two_stages_serve_their_convolution(
  a: Curve,
  b: Curve,
  arrived: [Int],
  between: [Int],
  left: [Int],
) {
  require serves(arrived, between, a), serves(between, left, b)
  claim if a.convolve(b) returns both { serves(arrived, left, both) }
}

// The lists are what a stage has served of the first traffic and of the rest, since it became busy.
pub proof fn others_get_the_leftover(service: Curve, traffic: Curve, first: [Int], rest: [Int]) {
  require first.size == rest.size
  require every now in 0..rest.size {
    first[now] <= traffic.value(now) and first[now] + rest[now] >= service.value(now)
  }

  require every now in 0..rest.size {
    every since in 0..now { rest[since] <= rest[now] }
  }

  claim if leftover(service, traffic) returns left {
    every now in 0..rest.size { rest[now] >= left.value(now) }
  }
}

// `totals` has a list for the way in, and then one for the way out of each stage.
pub proof fn stages_serve_their_chain(stages: [Curve], totals: [List<Int>]) {
  require totals.size == stages.size + 1
  require every at, stage in stages { serves(totals[at], totals[at + 1], stage) }
  claim if chain(stages) returns line { serves(totals[0], totals[stages.size], line) }

  if chain(stages) returns line { sharing_serves(line, stages, totals) }
}

// A stage that our flow shares with other traffic: its curve, that traffic's curve, and that
// traffic's totals in and out.
pub spec data Shared { service: Curve, traffic: Curve, arrived: List<Int>, left: List<Int> }

// The stage begins empty, and never puts out more than has come in, or takes any back.
spec fn passes(arrived: [Int], left: [Int]) -> Bool {
  left.size == arrived.size
    and (left.size == 0 or left[0] == arrived[0])
    and every now in 0..left.size {
      left[now] <= arrived[now] and every since in 0..now { left[since] <= left[now] }
    }
}

// The other traffic keeps to its curve, and the stage serves its own in every stretch of ticks that
// each end with work waiting. Nothing is said about which flow it serves.
spec fn is_shared(stage: Shared, arrived: [Int], left: [Int]) -> Bool {
  stage.arrived.size == arrived.size
    and passes(arrived, left)
    and passes(stage.arrived, stage.left)
    and keeps_to(stage.arrived, stage.traffic)
    and every now in 0..left.size {
      every since in 0..=now {
        if every t in since + 1..=now { left[t] + stage.left[t] < arrived[t] + stage.arrived[t] } {
          left[now] - left[since] + stage.left[now] - stage.left[since]
            >= stage.service.value(now - since)
        }
      }
    }
}

pub proof fn a_shared_stage_serves_its_leftover(stage: Shared, arrived: [Int], left: [Int]) {
  require is_shared(stage, arrived, left)
  claim if leftover(stage.service, stage.traffic) returns spare { serves(arrived, left, spare) }

  if leftover(stage.service, stage.traffic) returns spare {
    best_lead_serves(stage, arrived, left, spare)
  }
}

// The package's whole job: take the leftover of each shared stage, chain the stages, and ask for
// the bounds. `shared` says which stages are shared. Each of the others just has to keep its curve.
pub proof fn a_line_keeps_its_bounds(
  arrivals: Curve,
  stages: [Curve],
  shared: [Shared?],
  totals: [List<Int>],
) {
  require shared.size == stages.size, totals.size == stages.size + 1, keeps_to(totals[0], arrivals)
  require every entry in shared {
    if entry is some(link) { leftover(link.service, link.traffic) returns _ }
  }

  require every at, stage in stages {
    match shared[at] {
      some(link) => is_shared(link, totals[at], totals[at + 1])
        and leftover(link.service, link.traffic) == stage
      none => serves(totals[at], totals[at + 1], stage)
    }
  }

  spec arrived = totals[0]
  spec left = totals[stages.size]
  claim if chain(stages) returns line and backlog_bound(arrivals, line) returns :at_most(room) {
    left.size == arrived.size and every now in 0..arrived.size { arrived[now] - left[now] <= room }
  }

  claim if chain(stages) returns line and delay_bound(arrivals, line) returns :at_most(delay) {
    left.size == arrived.size
      and every now in 0..arrived.size - delay { left[now + delay] >= arrived[now] }
  }

  prove every at, stage in stages { serves(totals[at], totals[at + 1], stage) } by {
    if shared[at] is some(link) { best_lead_serves(link, totals[at], totals[at + 1], stage) }
  }

  stages_serve_their_chain(stages, totals)
  if chain(stages) returns line {
    no_buffer_overflows(arrivals, line, arrived, left)
    nothing_is_late(arrivals, line, arrived, left)
  }
}

// A flow with no curve may bring anything.
spec fn keeps_within(totals: [Int], traffic: Traffic) -> Bool {
  if traffic is :curve(curve) { keeps_to(totals, curve) } else { true }
}

pub proof fn what_leaves_keeps_to_the_departures(
  arrivals: Curve,
  service: Curve,
  arrived: [Int],
  left: [Int],
) {
  require keeps_to(arrived, arrivals), passes(arrived, left), serves(arrived, left, service)
  claim if departures(arrivals, service) returns traffic { keeps_within(left, traffic) }
}

// Some ticks of real traffic in a network. Each flow has a list of totals for its way in, and then
// one for its way out of each stage on its route.
pub spec data Trace { ticks: Int, totals: List<List<List<Int>>> }

// Each source and each stage keeps to its curve. Nothing is said about a flow's shape past its
// source, or about which flow a stage serves. A flow and its copies are the same work until their
// routes part, which a stage serves once. From then on nothing ties them, even if they meet again.
spec fn is_real(trace: Trace, stages: [Stage], flows: [Flow]) -> Bool {
  (every number, flow in flows {
    trace.of(number, 0).size == trace.ticks
      and source_curve(flows, flow) is some(sent)
      and keeps_to(trace.of(number, 0), sent)
      and every step in 0..flow.route.size {
        passes(trace.of(number, step), trace.of(number, step + 1))
          and every other in 0..flows.size {
            if are_together(flows, other, number, step) {
              trace.of(other, step) == trace.of(number, step)
                and trace.of(other, step + 1) == trace.of(number, step + 1)
            }
          }
      }
  })
    and every stage in stages {
      serves_when_busy(
        stage.service,
        trace.into(stage, flows),
        trace.out_of(stage, flows),
        trace.ticks,
      )
    }
}

// A flow's totals after it has passed `steps` stages.
spec fn Trace.of(self, flow: Int, steps: Int) -> [Int] {
  if 0 <= flow < @totals.size and 0 <= steps < @totals[flow].size {
    @totals[flow][steps]
  } else {
    []
  }
}

spec fn Trace.into(self, stage: Stage, flows: [Flow]) -> [[Int]] {
  streams_at(flows, stage.name).map(visit => @of(visit.flow, visit.step))
}

spec fn Trace.out_of(self, stage: Stage, flows: [Flow]) -> [[Int]] {
  streams_at(flows, stage.name).map(visit => @of(visit.flow, visit.step + 1))
}

spec fn sum_at(lists: [[Int]], now: Int) -> Int { lists.sum(totals => totals.get(now) else 0) }

// The stage serves its curve in every stretch of ticks that each end with work waiting.
spec fn serves_when_busy(service: Curve, arrived: [[Int]], left: [[Int]], ticks: Int) -> Bool {
  every now in 0..ticks {
    every since in 0..=now {
      if every t in since + 1..=now { sum_at(left, t) < sum_at(arrived, t) } {
        sum_at(left, now) - sum_at(left, since) >= service.value(now - since)
      }
    }
  }
}

pub proof fn no_flow_exceeds_its_curves(stages: [Stage], flows: [Flow], trace: Trace) {
  require is_real(trace, stages, flows)
  claim if Network(stages, flows) returns network {
    network.flows.size == flows.size and every number, flow in network.flows {
      flow.hops.size == flows[number].route.size
        and keeps_within(trace.of(number, flow.hops.size), flow.departures)
        and every step, hop in flow.hops {
          keeps_within(trace.of(number, step), hop.arrivals)
            and keeps_within(trace.of(number, step + 1), hop.departures)
        }
    }
  }

  if Network(stages, flows) returns network { every_hop_is_kept(network, stages, flows, trace) }
}

pub proof fn no_stage_overflows(stages: [Stage], flows: [Flow], trace: Trace) {
  require is_real(trace, stages, flows)
  claim if Network(stages, flows) returns network {
    network.stages.size == stages.size and every at, stage in stages {
      if network.stages[at].buffer is :at_most(room) {
        every now in 0..trace.ticks {
          sum_at(trace.into(stage, flows), now) - sum_at(trace.out_of(stage, flows), now) <= room
        }
      }
    }
  }

  if Network(stages, flows) returns network {
    every_hop_is_kept(network, stages, flows, trace)
    prove every at, stage in stages {
      if network.stages[at].buffer is :at_most(room) {
        every now in 0..trace.ticks {
          sum_at(trace.into(stage, flows), now) - sum_at(trace.out_of(stage, flows), now) <= room
        }
      }
    } by {
      if network.stages[at].buffer is :at_most(room) {
        stage_has_room(network, stages, flows, trace, at, room)
      }
    }
  }
}

pub proof fn no_flow_passes_its_bounds(stages: [Stage], flows: [Flow], trace: Trace) {
  require is_real(trace, stages, flows)
  claim if Network(stages, flows) returns network {
    network.flows.size == flows.size and every number, flow in flows {
      keeps_bounds(trace.of(number, 0), trace.of(number, flow.route.size), network.flows[number])
    }
  }

  if Network(stages, flows) returns network {
    every_hop_is_kept(network, stages, flows, trace)
    prove every number, flow in flows {
      keeps_bounds(trace.of(number, 0), trace.of(number, flow.route.size), network.flows[number])
    } by {
      flow_keeps_bounds(network, stages, flows, trace, number)
    }
  }
}

spec fn keeps_bounds(arrived: [Int], left: [Int], bounds: FlowBounds) -> Bool {
  left.size == arrived.size
    and (if bounds.backlog is :at_most(room) {
      every now in 0..arrived.size { arrived[now] - left[now] <= room }
    } else {
      true
    })
    and (if bounds.delay is :at_most(delay) {
      delay >= 0 and every now in 0..arrived.size - delay { left[now + delay] >= arrived[now] }
    } else {
      true
    })
}
