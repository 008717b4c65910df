// Laws of real queues on a line: traffic and stages that keep to their curves keep to the bounds.
// Here and in real_network.stet, a list has the total work that has passed some point by each tick.

part of proved

// No stretch of ticks brings more than the curve allows, and none takes work back.
spec fn keeps_to(arrived: [Int], arrivals: Curve) -> Bool {
  every now in 0..arrived.size {
    every since in 0..=now {
      0 <= arrived[now] - arrived[since] <= arrivals.value(now - since)
    }
  }
}

// By each tick, the stage has put out all that had come by some earlier one, and its curve since.
spec fn serves(arrived: [Int], left: [Int], service: Curve) -> Bool {
  left.size == arrived.size
    and every now in 0..arrived.size { has_served(arrived, left[now], service, now) }
}

spec fn has_served(arrived: [Int], total: Int, service: Curve, now: Int) -> Bool {
  now < arrived.size
    and any since in 0..=now { total >= arrived[since] + service.value(now - since) }
}

pub proof fn no_buffer_overflows(arrivals: Curve, service: Curve, arrived: [Int], left: [Int]) {
  require keeps_to(arrived, arrivals), serves(arrived, left, service)
  claim if backlog_bound(arrivals, service) returns :at_most(room) {
    every now in 0..arrived.size { arrived[now] - left[now] <= room }
  }
}

pub proof fn nothing_is_late(arrivals: Curve, service: Curve, arrived: [Int], left: [Int]) {
  require keeps_to(arrived, arrivals), serves(arrived, left, service)
  claim if delay_bound(arrivals, service) returns :at_most(delay) {
    every now in 0..arrived.size - delay { left[now + delay] >= arrived[now] }
  }

  if delay_bound(arrivals, service) returns :at_most(delay) {
    prove every now in 0..arrived.size - delay { left[now + delay] >= arrived[now] } by {
      prove every since in 0..=now + delay {
        arrived[since] + service.value(now + delay - since) >= arrived[now]
      } by {
        if since > now { minplus.never_falls(service, 0, now + delay - since) }
      }
    }
  }
}

// `totals` has a list for the way in, and then one for the way out of each stage.
pub proof fn stages_serve_their_chain(stages: [Curve], totals: [List<Int>]) {
  require totals.size == stages.size + 1
  require every at, stage in stages { serves(totals[at], totals[at + 1], stage) }
  claim if chain(stages) returns line { serves(totals[0], totals[stages.size], line) }

  if chain(stages) returns line { sharing_serves(line, stages, totals) }
}

// The same for callers of `convolve`, which the law above doesn't speak of.
pub proof fn two_stages_serve_their_convolution(
  a: Curve,
  b: Curve,
  arrived: [Int],
  between: [Int],
  left: [Int],
) {
  require serves(arrived, between, a), serves(between, left, b)
  claim if a.convolve(b) returns both { serves(arrived, left, both) }
}

// A stage that our flow shares with other traffic: its curve, that traffic's curve, and that
// traffic's totals in and out.
pub spec data Shared { service: Curve, traffic: Curve, arrived: List<Int>, left: List<Int> }

// The stage begins empty, and never puts out more than has come in, or takes any back.
spec fn passes(arrived: [Int], left: [Int]) -> Bool {
  left.size == arrived.size
    and (left.size == 0 or left[0] == arrived[0])
    and every now in 0..left.size {
      left[now] <= arrived[now] and every since in 0..now { left[since] <= left[now] }
    }
}

spec fn sum_at(lists: [[Int]], now: Int) -> Int { lists.sum(totals => totals.get(now) else 0) }

// The stage serves its curve in every stretch of ticks that each end with work waiting. It has
// a list in and a list out for each flow, and nothing is said about which of them it serves.
spec fn serves_when_busy(service: Curve, arrived: [[Int]], left: [[Int]], ticks: Int) -> Bool {
  every now in 0..ticks {
    every since in 0..=now {
      if every t in since + 1..=now { sum_at(left, t) < sum_at(arrived, t) } {
        sum_at(left, now) - sum_at(left, since) >= service.value(now - since)
      }
    }
  }
}

// The other traffic keeps to its curve, and the stage keeps to its own for the two flows together.
spec fn is_shared(stage: Shared, arrived: [Int], left: [Int]) -> Bool {
  stage.arrived.size == arrived.size
    and passes(arrived, left)
    and passes(stage.arrived, stage.left)
    and keeps_to(stage.arrived, stage.traffic)
    and serves_when_busy(stage.service, [arrived, stage.arrived], [left, stage.left], left.size)
}

pub proof fn a_shared_stage_serves_its_leftover(stage: Shared, arrived: [Int], left: [Int]) {
  require is_shared(stage, arrived, left)
  claim if leftover(stage.service, stage.traffic) returns spare { serves(arrived, left, spare) }

  if leftover(stage.service, stage.traffic) returns spare {
    best_lead_serves(stage, arrived, left, spare)
  }
}

// Unlike the law above, this counts from a given tick, and asks nothing about when work arrives.
// The lists are what a stage has served of the first traffic and of the rest, since it became busy.
pub proof fn others_get_the_leftover(service: Curve, traffic: Curve, first: [Int], rest: [Int]) {
  require first.size == rest.size
  require every now in 0..rest.size {
    first[now] <= traffic.value(now) and first[now] + rest[now] >= service.value(now)
  }

  require every now in 0..rest.size {
    every since in 0..now { rest[since] <= rest[now] }
  }

  claim if leftover(service, traffic) returns left {
    every now in 0..rest.size { rest[now] >= left.value(now) }
  }
}

// The package's whole job: take the leftover of each shared stage, chain the stages, and ask for
// the bounds. `shared` says which stages are shared. Each of the others just has to keep its curve.
pub proof fn a_line_keeps_its_bounds(
  arrivals: Curve,
  stages: [Curve],
  shared: [Shared?],
  totals: [List<Int>],
) {
  require shared.size == stages.size, totals.size == stages.size + 1, keeps_to(totals[0], arrivals)
  require every entry in shared {
    if entry is some(link) { leftover(link.service, link.traffic) returns _ }
  }

  require every at, stage in stages {
    match shared[at] {
      some(link) => is_shared(link, totals[at], totals[at + 1])
        and leftover(link.service, link.traffic) == stage
      none => serves(totals[at], totals[at + 1], stage)
    }
  }

  spec arrived = totals[0]
  spec left = totals[stages.size]
  claim if chain(stages) returns line and backlog_bound(arrivals, line) returns :at_most(room) {
    left.size == arrived.size and every now in 0..arrived.size { arrived[now] - left[now] <= room }
  }

  claim if chain(stages) returns line and delay_bound(arrivals, line) returns :at_most(delay) {
    left.size == arrived.size
      and every now in 0..arrived.size - delay { left[now + delay] >= arrived[now] }
  }

  prove every at, stage in stages { serves(totals[at], totals[at + 1], stage) } by {
    if shared[at] is some(link) { best_lead_serves(link, totals[at], totals[at + 1], stage) }
  }

  stages_serve_their_chain(stages, totals)
  if chain(stages) returns line {
    no_buffer_overflows(arrivals, line, arrived, left)
    nothing_is_late(arrivals, line, arrived, left)
  }
}
