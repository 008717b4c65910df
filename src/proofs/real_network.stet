// Why real traffic keeps a network's numbers. The stages are taken in turn, feeders first: flows
// that reach a stage within their curves each get their service there, and so leave within theirs.

part of proved

proof fn worst_wait_is_kept(
  curve: Curve,
  arrivals: Curve,
  service: Curve,
  arrived: [Int],
  left: [Int],
) {
  require is_worst_wait(curve, arrivals, service)
  require keeps_to(arrived, arrivals), passes(arrived, left), serves(arrived, left, service)
  claim keeps_to(left, curve)
}

// One stage, with the totals in and out of each of its flows, which arrive within their curves.
spec data Queue {
  service: Curve,
  curves: List<Curve?>,
  arrived: List<List<Int>>,
  left: List<List<Int>>,
  ticks: Int,
}

spec fn Queue.is_real(self) -> Bool {
  @arrived.size == @curves.size
    and @left.size == @curves.size
    and serves_when_busy(@service, @arrived, @left, @ticks)
    and every at in 0..@curves.size {
      @arrived[at].size == @ticks
        and passes(@arrived[at], @left[at])
        and (if @curves[at] is some(curve) { keeps_to(@arrived[at], curve) } else { true })
    }
}

// The last tick, up to `now`, that ended with nothing waiting.
spec fn last_idle(arrived: [[Int]], left: [[Int]], now: Int) -> Int {
  decreases max(now, 0)
  claim if now >= 0 { 0 <= result <= now }
  claim result == 0 or sum_at(left, result) >= sum_at(arrived, result)
  claim every t in result + 1..=now { sum_at(left, t) < sum_at(arrived, t) }

  if now <= 0 { return 0 }
  if sum_at(left, now) >= sum_at(arrived, now) { now } else { last_idle(arrived, left, now - 1) }
}

proof fn starts_empty(arrived: [[Int]], left: [[Int]]) {
  require arrived.size == left.size, every at in 0..left.size { passes(arrived[at], left[at]) }
  claim sum_at(left, 0) == sum_at(arrived, 0)
  decreases left.size

  if left.size > 0 {
    starts_empty(arrived[..left.size - 1], left[..left.size - 1])
  }
}

proof fn has_served_since_idle(queue: Queue, then: Int, now: Int) {
  spec since = last_idle(queue.arrived, queue.left, now)

  require queue.is_real(), 0 <= now < queue.ticks, since <= then <= now

  claim sum_at(queue.left, then) >= sum_at(queue.arrived, since) + queue.service.value(then - since)

  starts_empty(queue.arrived, queue.left)
}

// How much more one flow has in `later` at tick `then` than it had in `earlier` at tick `since`,
// beyond what its curve allows.
spec fn overrun(
  later: [[Int]],
  earlier: [[Int]],
  curves: [Curve?],
  since: Int,
  then: Int,
  at: Int,
) -> Int {
  if not (0 <= at < min(curves.size, min(later.size, earlier.size))) { return 0 }
  (later[at].get(then) else 0)
    - (earlier[at].get(since) else 0)
    - flow_work(curves[at], then - since)
}

proof fn overruns_add_up(
  later: [[Int]],
  earlier: [[Int]],
  curves: [Curve?],
  since: Int,
  then: Int,
  own: Int,
) {
  require later.size == curves.size, earlier.size == curves.size
  require every at in 0..curves.size {
    at == own or overrun(later, earlier, curves, since, then, at) <= 0
  }

  claim sum_at(later, then) - sum_at(earlier, since) - total_work(curves, then - since)
    <= overrun(later, earlier, curves, since, then, own)
  decreases curves.size

  if curves.size > 0 {
    last = curves.size - 1

    overruns_add_up(later[..last], earlier[..last], curves[..last], since, then, own)
  }
}

proof fn gets_its_lead(queue: Queue, own: Int, now: Int, ticks: Int) {
  spec since = last_idle(queue.arrived, queue.left, now)

  require queue.is_real(),
    0 <= own < queue.curves.size,
    0 <= now < queue.ticks,
    0 <= ticks <= now - since
  require every at in 0..queue.curves.size { at == own or queue.curves[at] is not none }

  claim queue.left[own][now]
    >= queue.arrived[own][since] + lead_for(queue.service, queue.curves, own, ticks)

  then = since + ticks
  has_served_since_idle(queue, then, now)

  // The others can't have been served more than has come for them, and that's within their curves.
  overruns_add_up(queue.left, queue.arrived, queue.curves, since, then, own)
}

proof fn gets_its_service(queue: Queue, own: Int, service: Curve) {
  require queue.is_real(), 0 <= own < queue.curves.size
  require is_left_for(service, queue.service, queue.curves, own)
  claim serves(queue.arrived[own], queue.left[own], service)

  (arrived, left) = (queue.arrived[own], queue.left[own])
  prove every now in 0..queue.ticks { has_served(arrived, left[now], service, now) } by {
    // If another flow has no curve, the service is 0, and there's nothing to show.
    if every other in 0..queue.curves.size { other == own or queue.curves[other] is not none } {
      since = last_idle(queue.arrived, queue.left, now)
      prove every s in 0..=now - since {
        left[now] >= arrived[since] + lead_for(queue.service, queue.curves, own, s)
      } by {
        gets_its_lead(queue, own, now, s)
      }
    }
  }
}

proof fn queue_has_room(queue: Queue, room: Int, now: Int) {
  require queue.is_real(), is_room_enough(room, queue.service, queue.curves), 0 <= now < queue.ticks
  claim sum_at(queue.arrived, now) - sum_at(queue.left, now) <= room

  since = last_idle(queue.arrived, queue.left, now)

  // Since it was last idle, the stage has served its curve, and each flow has kept to its own.
  has_served_since_idle(queue, now, now)
  overruns_add_up(queue.arrived, queue.arrived, queue.curves, since, now, -1)
}

spec fn is_running(network: Network, stages: [Stage], flows: [Flow], trace: Trace) -> Bool {
  flows.size <= 1 << 56
    and follows_the_rules(network, stages, flows)
    and is_real(trace, stages, flows)
}

// A flow's real traffic at one hop arrives within its curve, gets its service and leaves within its
// departures.
spec fn is_kept(network: Network, trace: Trace, number: Int, step: Int) -> Bool {
  if not (0 <= number < network.flows.size and 0 <= step < network.flows[number].hops.size) {
    return false
  }

  hop = network.flows[number].hops[step]
  (arrived, left) = (trace.of(number, step), trace.of(number, step + 1))
  arrived.size == trace.ticks
    and keeps_within(arrived, hop.arrivals)
    and serves(arrived, left, hop.service)
    and keeps_within(left, hop.departures)
}

// Each flow that comes to the stage from another has kept its hop there.
spec fn is_fed(network: Network, flows: [Flow], trace: Trace, stage: Text) -> Bool {
  every number, flow in flows {
    every step in 1..flow.route.size {
      if flow.route[step] == stage { is_kept(network, trace, number, step - 1) }
    }
  }
}

spec fn queue_at(network: Network, flows: [Flow], trace: Trace, stage: Stage) -> Queue {
  Queue {
    service: stage.service,
    curves: curves_at(streams_at(flows, stage.name), network.flows.map(flow => flow.hops)),
    arrived: trace.into(stage, flows),
    left: trace.out_of(stage, flows),
    ticks: trace.ticks,
  }
}

proof fn arrives_within(
  network: Network,
  stages: [Stage],
  flows: [Flow],
  trace: Trace,
  number: Int,
  step: Int,
) {
  require is_running(network, stages, flows, trace)
  require 0 <= number < flows.size, 0 <= step < flows[number].route.size
  require step == 0 or is_kept(network, trace, number, step - 1)
  claim trace.of(number, step).size == trace.ticks
    and passes(trace.of(number, step), trace.of(number, step + 1))
  claim keeps_within(trace.of(number, step), network.flows[number].hops[step].arrivals)
}

proof fn queue_is_real(network: Network, stages: [Stage], flows: [Flow], trace: Trace, at: Int) {
  require is_running(network, stages, flows, trace), 0 <= at < stages.size
  require is_fed(network, flows, trace, stages[at].name)
  claim queue_at(network, flows, trace, stages[at]).is_real()

  queue = queue_at(network, flows, trace, stages[at])
  streams = streams_at(flows, stages[at].name)
  streams_are_listed(flows, stages[at].name)
  prove every place in 0..streams.size {
    queue.arrived[place].size == queue.ticks
      and passes(queue.arrived[place], queue.left[place])
      and (if queue.curves[place] is some(curve) {
        keeps_to(queue.arrived[place], curve)
      } else {
        true
      })
  } by {
    arrives_within(network, stages, flows, trace, streams[place].flow, streams[place].step)
  }
}

proof fn stream_is_kept(
  network: Network,
  stages: [Stage],
  flows: [Flow],
  trace: Trace,
  at: Int,
  place: Int,
) {
  require is_running(network, stages, flows, trace), 0 <= at < stages.size
  require is_fed(network, flows, trace, stages[at].name)

  spec streams = streams_at(flows, stages[at].name)

  require 0 <= place < streams.size

  claim is_kept(network, trace, streams[place].flow, streams[place].step)

  stream = streams[place]
  streams_are_listed(flows, stages[at].name)
  arrives_within(network, stages, flows, trace, stream.flow, stream.step)
  hop = network.flows[stream.flow].hops[stream.step]
  queue_is_real(network, stages, flows, trace, at)
  gets_its_service(queue_at(network, flows, trace, stages[at]), place, hop.service)
  if hop.arrivals is :curve(arrivals) and hop.departures is :curve(curve) {
    worst_wait_is_kept(
      curve,
      arrivals,
      hop.service,
      trace.of(stream.flow, stream.step),
      trace.of(stream.flow, stream.step + 1),
    )
  }
}

spec fn is_kept_at(network: Network, flows: [Flow], trace: Trace, stage: Text) -> Bool {
  every number, flow in flows {
    every step, name in flow.route {
      if name == stage { is_kept(network, trace, number, step) }
    }
  }
}

proof fn stage_is_kept(network: Network, stages: [Stage], flows: [Flow], trace: Trace, at: Int) {
  require is_running(network, stages, flows, trace), 0 <= at < stages.size
  require is_fed(network, flows, trace, stages[at].name)
  claim is_kept_at(network, flows, trace, stages[at].name)

  streams_are_listed(flows, stages[at].name)
  prove every place, visit in streams_at(flows, stages[at].name) {
    is_kept(network, trace, visit.flow, visit.step)
  } by {
    stream_is_kept(network, stages, flows, trace, at, place)
  }

  prove every number, flow in flows {
    every step, name in flow.route {
      if name == stages[at].name { is_kept(network, trace, number, step) }
    }
  } by {
    if name == stages[at].name {
      kept_with_its_carrier(network, stages, flows, trace, number, step)
    }
  }
}

proof fn kept_with_its_carrier(
  network: Network,
  stages: [Stage],
  flows: [Flow],
  trace: Trace,
  number: Int,
  step: Int,
) {
  require is_running(network, stages, flows, trace)
  require 0 <= number < flows.size, 0 <= step < flows[number].route.size
  require is_kept(network, trace, carrier_of(flows, number, step), step)
  claim is_kept(network, trace, number, step)
}

proof fn kept_in_turn(
  network: Network,
  stages: [Stage],
  flows: [Flow],
  trace: Trace,
  order: [Size],
  turns: Int,
) {
  require is_running(network, stages, flows, trace),
    is_in_order(order, stages, flows),
    0 <= turns <= order.size
  claim every turn in 0..turns { is_kept_at(network, flows, trace, stages[order[turn]].name) }
  decreases turns

  if turns > 0 {
    kept_in_turn(network, stages, flows, trace, order, turns - 1)
    stage_is_kept(network, stages, flows, trace, order[turns - 1])
  }
}

spec fn is_all_kept(network: Network, flows: [Flow], trace: Trace) -> Bool {
  every number, flow in flows {
    every step in 0..flow.route.size { is_kept(network, trace, number, step) }
  }
}

proof fn every_hop_is_kept(network: Network, stages: [Stage], flows: [Flow], trace: Trace) {
  require is_running(network, stages, flows, trace)
  claim is_all_kept(network, flows, trace)

  prove every order: Order {
    if is_in_order(order.turns, stages, flows) { is_all_kept(network, flows, trace) }
  } by {
    kept_in_turn(network, stages, flows, trace, order.turns, order.turns.size)
    prove every at in 0..stages.size { is_kept_at(network, flows, trace, stages[at].name) }
  }
}

proof fn stage_has_room(
  network: Network,
  stages: [Stage],
  flows: [Flow],
  trace: Trace,
  at: Int,
  room: Int,
) {
  require is_running(network, stages, flows, trace), is_all_kept(network, flows, trace)
  require 0 <= at < stages.size, network.stages[at].buffer is :at_most(most) and most == room
  claim every now in 0..trace.ticks {
    sum_at(trace.into(stages[at], flows), now) - sum_at(trace.out_of(stages[at], flows), now)
      <= room
  } by {
    queue_is_real(network, stages, flows, trace, at)
    queue_has_room(queue_at(network, flows, trace, stages[at]), room, now)
  }
}

proof fn service_keeps_up(
  arrivals: Curve,
  service: Curve,
  arrived: [Int],
  left: [Int],
  ticks: Int,
  work: Int,
) {
  require keeps_to(arrived, arrivals), serves(arrived, left, service)
  require ticks >= 0, work >= 0, keeps_up(arrivals, service, ticks, work)
  claim every now in 0..arrived.size - ticks { left[now + ticks] + work >= arrived[now] } by {
    prove every since in 0..=now + ticks {
      arrived[since] + service.value(now + ticks - since) + work >= arrived[now]
    } by {
      if since > now { minplus.never_falls(service, 0, now + ticks - since) }
    }
  }
}

proof fn flow_keeps_bounds(
  network: Network,
  stages: [Stage],
  flows: [Flow],
  trace: Trace,
  number: Int,
) {
  require is_running(network, stages, flows, trace),
    is_all_kept(network, flows, trace),
    0 <= number < flows.size
  claim keeps_bounds(
    trace.of(number, 0),
    trace.of(number, flows[number].route.size),
    network.flows[number],
  )

  (flow, bounds) = (flows[number], network.flows[number])
  totals = range_list(0, flow.route.size + 1).map(steps => trace.of(number, steps))
  services = bounds.hops.map(hop => hop.service)
  sharing_serves(bounds.service, services, totals)
  (arrived, left) = (trace.of(number, 0), trace.of(number, flow.route.size))

  // Both bounds are gaps between the flow's own curve and the chain that it's served by.
  if source_curve(flows, flow) is some(sent) {
    if bounds.backlog is :at_most(room) {
      service_keeps_up(sent, bounds.service, arrived, left, 0, room)
    }

    if bounds.delay is :at_most(delay) {
      service_keeps_up(sent, bounds.service, arrived, left, delay, 0)
    }
  }
}
