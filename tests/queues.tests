// Runs real queues tick by tick, to check the bounds against what they're for, and not against
// their formulas.

import minplus {
  Bound, Curve, Flow, Network, Rate, Stage, Traffic, backlog_bound, chain, delay_bound, leftover,
}
import random
import ./model { FewCopies, NetworkSketch, Sketch, totals_of }

const ticks = 60

type Wishes = List<Wish> where it.size >= 1
type Wish = Int where 0 <= it <= 9

// The running total of a source that sends as much of each wish as its curve allows.
fn source(limits: [Int], wishes: [Wish]) -> List<Int> {
  var sent: List<Int> = [0]
  for now in 1..=ticks {
    var total = sent[now - 1] + wishes[now % wishes.size]
    for since in 0..now { total = min(total, sent[since] + limits[now - since]) }
    sent.push(total)
  }

  sent
}

// The running total out of a stage that does the least that its curve allows.
fn laziest_stage(promise: [Int], arrived: [Int]) -> List<Int> {
  List.filled_by(arrived.size, now => {
    var total = arrived[now]
    for since in 0..now { total = min(total, arrived[since] + promise[now - since]) }
    total
  })
}

fn most_waiting(arrived: [Int], left: [Int]) -> Int {
  var most = 0
  for now, total in arrived { most = max(most, total - left[now]) }
  most
}

// Work that's still inside at the end has waited until then, at least.
fn longest_wait(arrived: [Int], left: [Int]) -> Int {
  var longest = 0
  for now, total in arrived {
    while now + longest < left.size and left[now + longest] < total { longest += 1 }
  }

  longest
}

fn allows(bound: Bound, seen: Int) -> Bool {
  match bound {
    :at_most(amount) => seen <= amount
    :unbounded(_) => true
  }
}

test "no traffic passes a chain's bounds" (flow: Sketch, a: Sketch, b: Sketch, wishes: Wishes) {
  arrived = source(flow.totals(ticks), wishes)
  left = laziest_stage(b.totals(ticks), laziest_stage(a.totals(ticks), arrived))
  service = chain([a.curve(), b.curve()])
  expect allows(backlog_bound(flow.curve(), service), most_waiting(arrived, left))
  expect allows(delay_bound(flow.curve(), service), longest_wait(arrived, left))
}

test "a greedy source and lazy stages reach the bounds" {
  flow = Curve.token_bucket(each(0, 7), Rate(each(1, 2), per: 3))
  stages = [Curve.batch_service(each(4, 5), period: 6), Curve.rate_latency(Rate(3, per: 4), 2)]
  arrived = source(totals_of(flow, ticks), [9])
  var left = copy arrived
  for stage in stages { left = laziest_stage(totals_of(stage, ticks), left) }
  expect backlog_bound(flow, chain(stages)) == :at_most(most_waiting(arrived, left))
  expect delay_bound(flow, chain(stages)) == :at_most(longest_wait(arrived, left))
}

test "traffic that goes second gets its leftover" (urgent: Sketch, wishes: Wishes, bulk: Wishes) {
  // The link can send 5 in every second tick, and always sends the urgent traffic first.
  urgent_in = source(urgent.totals(ticks), wishes)
  var bulk_in: List<Int> = [0], bulk_out: List<Int> = [0], urgent_out = 0
  for now in 1..=ticks {
    bulk_in.push(bulk_in[now - 1] + bulk[now % bulk.size])
    room = if now % 2 == 0 { 5 } else { 0 }
    used = min(room, urgent_in[now] - urgent_out)
    urgent_out += used
    bulk_out.push(min(bulk_in[now], bulk_out[now - 1] + room - used))
  }

  promise = leftover(Curve.batch_service(5, period: 2), urgent.curve())
  least = laziest_stage(totals_of(promise, ticks), bulk_in)
  for now in 0..=ticks { expect bulk_out[now] >= least[now] }
}

data Totals { ours: List<Int>, theirs: List<Int> }

// The totals out of a shared stage that does the least that its curve allows in each busy stretch.
// In each tick, `turns` says how much of our work goes ahead of theirs.
fn laziest_shared_stage(promise: [Int], arrived: Totals, turns: [Wish]) -> Totals {
  var left = Totals { ours: [0], theirs: [0] }, idle_at = 0
  for now in 1..=ticks {
    done = left.ours[now - 1] + left.theirs[now - 1]
    var due = done
    for since in idle_at..now {
      due = max(due, left.ours[since] + left.theirs[since] + promise[now - since])
    }

    ours_waiting = arrived.ours[now] - left.ours[now - 1]
    theirs_waiting = arrived.theirs[now] - left.theirs[now - 1]
    room = min(due - done, ours_waiting + theirs_waiting)
    ours = max(min(min(Int(turns[now % turns.size]), ours_waiting), room), room - theirs_waiting)
    left.ours.push(left.ours[now - 1] + ours)
    left.theirs.push(left.theirs[now - 1] + room - ours)
    if room == ours_waiting + theirs_waiting { idle_at = now }
  }

  left
}

// A stage of a line, which has other traffic too if it's shared.
data LineStage { service: Sketch, other: Other? }

data Other { traffic: Sketch, wishes: Wishes, turns: Wishes }

type Line = List<LineStage> where 1 <= it.size <= 3

test "no traffic passes the bounds of a line with shared stages" (
  flow: Sketch,
  wishes: Wishes,
  line: Line,
) {
  arrived = source(flow.totals(ticks), wishes)
  var left = copy arrived, curves = List<Curve>()
  for stage in line {
    // The stages are made faster than the flows, or most lines would have no bound.
    promise = stage.service.totals(ticks).map(total => 3 * total)
    service = stage.service.curve().plus(stage.service.curve()).plus(stage.service.curve())
    if stage.other is some(other) {
      both = Totals { ours: left, theirs: source(other.traffic.totals(ticks), other.wishes) }
      left = laziest_shared_stage(promise, both, other.turns).ours
      curves.push(leftover(service, other.traffic.curve()))
    } else {
      left = laziest_stage(promise, left)
      curves.push(service)
    }
  }

  joined = chain(curves)
  least = laziest_stage(totals_of(joined, ticks), arrived)
  for now in 0..=ticks { expect left[now] >= least[now] }
  expect allows(backlog_bound(flow.curve(), joined), most_waiting(arrived, left))
  expect allows(delay_bound(flow.curve(), joined), longest_wait(arrived, left))
}

test "greedy sources reach the bounds of a shared stage and a stage after it" {
  flow = Curve.token_bucket(each(0, 4), Rate(1, per: each(2, 3)))
  traffic = Curve.token_bucket(each(0, 5), Rate(1))
  (link, lift) = (Curve.rate_latency(Rate(each(2, 3)), 2), Curve.batch_service(4, each(3, 5)))
  arrived = source(totals_of(flow, ticks), [9])
  both = Totals { ours: arrived, theirs: source(totals_of(traffic, ticks), [9]) }
  between = laziest_shared_stage(totals_of(link, ticks), both, turns: [0]).ours
  left = laziest_stage(totals_of(lift, ticks), between)
  line = chain([leftover(link, traffic), lift])
  expect backlog_bound(flow, line) == :at_most(most_waiting(arrived, left))
  expect delay_bound(flow, line) == :at_most(longest_wait(arrived, left))
}

// Each flow's totals out of a stage that does the least that its curve allows in each busy stretch.
// It serves the flows in some order of priority, which it changes now and then.
fn laziest_stage_of_many(
  promise: [Int],
  arrived: [List<Int>],
  edit rng: random.Rng,
) -> List<List<Int>> {
  var left = arrived.map(_ => List.filled(1, 0)), done: List<Int> = [0], idle_at = 0
  var priority = List.filled_by(arrived.size, flow => flow)
  for now in 1..=ticks {
    var due = done[now - 1]
    for since in idle_at..now { due = max(due, done[since] + promise[now - since]) }
    if rng.below(8) == 0 { rng.shuffle(edit priority) }

    var room = due - done[now - 1]
    for flow in priority {
      served = min(room, arrived[flow][now] - left[flow][now - 1])
      left[flow].push(left[flow][now - 1] + served)
      room -= served
    }

    done.push(due - room)
    if done[now] == arrived.sum(totals => totals[now]) { idle_at = now }
  }

  left
}

fn keeps_to(totals: [Int], traffic: Traffic) -> Bool {
  :curve(curve) = traffic else return true
  limits = totals_of(curve, ticks)
  every now in 0..=ticks {
    every since in 0..now { totals[now] - totals[since] <= limits[now - since] }
  }
}

fn summed(lists: [List<Int>]) -> List<Int> {
  List.filled_by(ticks + 1, now => lists.sum(totals => totals[now]))
}

// Runs the sources through the stages, which have to be listed in an order that the routes follow.
fn check_network(stages: [Stage], flows: [Flow], sent: [List<Int>], edit rng: random.Rng) {
  network = Network(stages, flows)
  var totals = copy sent

  // A wire carries one source's work into a stage, once, for all the flows that are on it.
  var wires = flows.map(flow => flow.original else flow.name)
  for at, stage in stages {
    here =
      List.filled_by(flows.size, flow => flow).filter(flow => flows[flow].route.has(stage.name))
    inputs = Map.of(here, flow => (wires[flow], totals[flow]))
    arrived = inputs.values()
    left = laziest_stage_of_many(totals_of(stage.service, ticks), arrived, edit rng)
    expect allows(network.stages[at].buffer, most_waiting(summed(arrived), summed(left)))
    for flow in here {
      place = inputs.keys().find(wires[flow]) else panic("its wire comes to the stage")
      hop = network.flows[flow].at(stage.name) else panic("the stage is on its route")
      expect keeps_to(arrived[place], hop.arrivals) and keeps_to(left[place], hop.departures)
      totals[flow] = left[place]
      wires[flow].add(" via {stage.name}")
    }
  }

  for at, flow in network.flows {
    expect allows(flow.backlog, most_waiting(sent[at], totals[at]))
    expect allows(flow.delay, longest_wait(sent[at], totals[at]))
  }
}

fn check_sketch(sketch: NetworkSketch, copies: FewCopies, seed: u64) {
  // Each source is quiet for a while, and then sends all that it may.
  var rng = random.new(seed), sent = List<List<Int>>()
  for flow in sketch.flows {
    wishes = List<Wish>.filled(rng.below(12), 0) + List<Wish>.filled(1 + rng.below(ticks), 9)
    sent.push(source(flow.arrivals.totals(ticks), wishes))
  }

  for twin in copies { sent.push(sent[Int(twin.original) % sketch.flows.size]) }
  check_network(sketch.stage_list(), sketch.flows_with(copies), sent, edit rng)
}

test "no traffic passes a curve or a bound of a network" (sketch: NetworkSketch, seed: u64) {
  check_sketch(sketch, [], seed)
}

test "no traffic passes a curve or a bound of a network with copies" (
  sketch: NetworkSketch,
  copies: FewCopies,
  seed: u64,
) {
  check_sketch(sketch, copies, seed)
}

test "copies that part and meet again need more room than either would alone" {
  (batches, fast) = (Curve.batch_arrivals(8, period: 20), Curve.rate_latency(Rate(8), latency: 0))
  slow = Curve.rate_latency(Rate(1), latency: 2)
  stages = ["A", "B", "C"].map(name => Stage { name, service: fast })
    + [Stage { name: "D", service: slow }]
  x = Flow { name: "x", arrivals: batches, route: ["A", "B", "D"] }
  flows = [x, Flow.copy_of("x", name: "y", route: ["A", "C", "D"])]

  // The fast stages pass each batch on at once, so D gets it from both B and C.
  var rng = random.new(1)
  sent = source(totals_of(batches, ticks), [9])
  left = laziest_stage_of_many(totals_of(slow, ticks), [sent, sent], edit rng)
  waiting = most_waiting(summed([sent, sent]), summed(left))
  expect not allows(Network(stages, [x]).stages[3].buffer, waiting)
  expect Network(stages, flows).stages[3].buffer == :at_most(waiting)
  check_network(stages, flows, [sent, sent], edit rng)
}

test "a flow that has been bunched up delays another by more than its source's curve says" {
  (express, parcels) = (Curve.token_bucket(1, Rate(1, per: 2)), Curve.batch_arrivals(2, period: 30))
  (sorter, scanner) = (Curve.batch_service(12, period: 20), Curve.rate_latency(Rate(1), 0))

  // The parcels come just as the sorter lets its first batch go, and are scanned last.
  var rng = random.new(1)
  sent = source(totals_of(express, ticks), [9])
  bunched = laziest_stage_of_many(totals_of(sorter, ticks), [sent], edit rng)[0]
  arrived = List.filled_by(ticks + 1, now => if now < 20 { 0 } else { 2 })
  both = Totals { ours: arrived, theirs: bunched }
  wait = longest_wait(arrived, laziest_shared_stage(totals_of(scanner, ticks), both, [0]).ours)
  expect not allows(delay_bound(parcels, leftover(scanner, express)), wait)

  stages = [Stage { name: "sorter", service: sorter }, Stage { name: "scanner", service: scanner }]
  network = Network(stages, [
    Flow { name: "express", arrivals: express, route: ["sorter", "scanner"] },
    Flow { name: "parcels", arrivals: parcels, route: ["scanner"] },
  ])

  expect network.flows[1].delay is :at_most(delay) and wait <= delay
}
