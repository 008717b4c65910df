// Laws about several calls, and about real queues. This file is only here for its proofs, and the
// package's users can't import it.

import ./minplus { Curve, backlog_bound, delay_bound, leftover }
import ./src/repeating { Tick }

spec fn agree(f: Curve, g: Curve) -> Bool {
  every t: Tick {
    if t.n >= 0 { f.value(t.n) == g.value(t.n) }
  }
}

pub proof fn order_is_ignored(a: Curve, b: Curve) {
  claim if a.convolve(b) returns ab and b.convolve(a) returns ba { agree(ab, ba) }
}

pub proof fn grouping_is_ignored(a: Curve, b: Curve, c: Curve) {
  claim if a.convolve(b) returns ab and b.convolve(c) returns bc {
    if ab.convolve(c) returns left and a.convolve(bc) returns right { agree(left, right) }
  }

  if a.convolve(b) returns ab and b.convolve(c) returns bc {
    if ab.convolve(c) returns left and a.convolve(bc) returns right {
      prove every t: Tick {
        if t.n >= 0 { right.value(t.n) <= left.value(t.n) }
      }

      prove every t: Tick {
        if t.n >= 0 { left.value(t.n) <= right.value(t.n) }
      }
    }
  }
}

// Below, a list has the total work that has passed some point by each tick.

// No stretch of ticks brings more than the curve allows, and none takes work back.
spec fn keeps_to(arrived: [Int], arrivals: Curve) -> Bool {
  every now in 0..arrived.size {
    every since in 0..=now {
      0 <= arrived[now] - arrived[since] <= arrivals.value(now - since)
    }
  }
}

// By each tick, the stage has put out all that had come by some earlier one, and its curve since.
spec fn serves(arrived: [Int], left: [Int], service: Curve) -> Bool {
  left.size == arrived.size
    and every now in 0..arrived.size { has_served(arrived, left[now], service, now) }
}

spec fn has_served(arrived: [Int], total: Int, service: Curve, now: Int) -> Bool {
  now < arrived.size
    and any since in 0..=now { total >= arrived[since] + service.value(now - since) }
}

pub proof fn no_buffer_overflows(arrivals: Curve, service: Curve, arrived: [Int], left: [Int]) {
  require keeps_to(arrived, arrivals), serves(arrived, left, service)
  claim if backlog_bound(arrivals, service) returns :at_most(room) {
    every now in 0..arrived.size { arrived[now] - left[now] <= room }
  }
}

pub proof fn nothing_is_late(arrivals: Curve, service: Curve, arrived: [Int], left: [Int]) {
  require keeps_to(arrived, arrivals), serves(arrived, left, service)
  claim if delay_bound(arrivals, service) returns :at_most(delay) {
    every now in 0..arrived.size - delay { left[now + delay] >= arrived[now] }
  }

  if delay_bound(arrivals, service) returns :at_most(delay) {
    prove every now in 0..arrived.size - delay { left[now + delay] >= arrived[now] } by {
      prove every since in 0..=now + delay {
        arrived[since] + service.value(now + delay - since) >= arrived[now]
      } by {
        if since > now { minplus.never_falls(service, 0, now + delay - since) }
      }
    }
  }
}

pub proof fn two_stages_serve_their_convolution(
  a: Curve,
  b: Curve,
  arrived: [Int],
  between: [Int],
  left: [Int],
) {
  require serves(arrived, between, a), serves(between, left, b)
  claim if a.convolve(b) returns both { serves(arrived, left, both) }
}

// The lists are what a stage has served of the first traffic and of the rest, since it became busy.
pub proof fn others_get_the_leftover(service: Curve, traffic: Curve, first: [Int], rest: [Int]) {
  require first.size == rest.size
  require every now in 0..rest.size {
    first[now] <= traffic.value(now) and first[now] + rest[now] >= service.value(now)
  }

  require every now in 0..rest.size {
    every since in 0..now { rest[since] <= rest[now] }
  }

  claim if leftover(service, traffic) returns left {
    every now in 0..rest.size { rest[now] >= left.value(now) }
  }
}
