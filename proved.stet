// Laws about several calls, and about real queues. This file is only here for its proofs, and the
// package's users can't import it.

import ./minplus { Curve, backlog_bound, delay_bound, is_best_lead, is_cheapest_split, leftover }
import ./minplus { cheapest_split, split_costs_no_less }
import ./src/repeating { Tick }

spec fn agree(f: Curve, g: Curve) -> Bool {
  every t: Tick {
    if t.n >= 0 { f.value(t.n) == g.value(t.n) }
  }
}

pub proof fn order_is_ignored(a: Curve, b: Curve) {
  claim if a.convolve(b) returns ab and b.convolve(a) returns ba { agree(ab, ba) }

  if a.convolve(b) returns ab and b.convolve(a) returns ba {
    prove every t: Tick {
      if t.n >= 0 { ab.value(t.n) == ba.value(t.n) }
    } by {
      (s, u) = (cheapest_split(ab, a, b, t.n), cheapest_split(ba, b, a, t.n))
      split_costs_no_less(ba, b, a, t.n - s, s)
      split_costs_no_less(ab, a, b, t.n - u, u)
    }
  }
}

pub proof fn grouping_is_ignored(a: Curve, b: Curve, c: Curve) {
  claim if a.convolve(b) returns ab and b.convolve(c) returns bc {
    if ab.convolve(c) returns left and a.convolve(bc) returns right { agree(left, right) }
  }

  if a.convolve(b) returns ab and b.convolve(c) returns bc {
    if ab.convolve(c) returns left and a.convolve(bc) returns right {
      prove every t: Tick {
        if t.n >= 0 { right.value(t.n) <= left.value(t.n) }
      } by {
        for_ab = cheapest_split(left, ab, c, t.n)
        for_a = cheapest_split(ab, a, b, for_ab)
        split_costs_no_less(bc, b, c, for_ab - for_a, t.n - for_ab)
        split_costs_no_less(right, a, bc, for_a, t.n - for_a)
      }

      prove every t: Tick {
        if t.n >= 0 { left.value(t.n) <= right.value(t.n) }
      } by {
        for_a = cheapest_split(right, a, bc, t.n)
        for_b = cheapest_split(bc, b, c, t.n - for_a)
        split_costs_no_less(ab, a, b, for_a, for_b)
        split_costs_no_less(left, ab, c, for_a + for_b, t.n - for_a - for_b)
      }
    }
  }
}

// Below, a list has the total work that has passed some point by each tick.

// No stretch of ticks brings more than the curve allows, and none takes work back.
spec fn keeps_to(arrived: [Int], arrivals: Curve) -> Bool {
  every now in 0..arrived.size {
    every since in 0..=now {
      0 <= arrived[now] - arrived[since] <= arrivals.value(now - since)
    }
  }
}

// By each tick, the stage has put out all that had come by some earlier one, and its curve since.
spec fn serves(arrived: [Int], left: [Int], service: Curve) -> Bool {
  left.size == arrived.size
    and every now in 0..arrived.size { has_served(arrived, left[now], service, now) }
}

spec fn has_served(arrived: [Int], total: Int, service: Curve, now: Int) -> Bool {
  now < arrived.size
    and any since in 0..=now { total >= arrived[since] + service.value(now - since) }
}

pub proof fn no_buffer_overflows(arrivals: Curve, service: Curve, arrived: [Int], left: [Int]) {
  require keeps_to(arrived, arrivals), serves(arrived, left, service)
  claim if backlog_bound(arrivals, service) returns :at_most(room) {
    every now in 0..arrived.size { arrived[now] - left[now] <= room }
  }
}

pub proof fn nothing_is_late(arrivals: Curve, service: Curve, arrived: [Int], left: [Int]) {
  require keeps_to(arrived, arrivals), serves(arrived, left, service)
  claim if delay_bound(arrivals, service) returns :at_most(delay) {
    every now in 0..arrived.size - delay { left[now + delay] >= arrived[now] }
  }

  if delay_bound(arrivals, service) returns :at_most(delay) {
    prove every now in 0..arrived.size - delay { left[now + delay] >= arrived[now] } by {
      prove has_served(arrived, left[now + delay], service, now + delay)
      prove every since in 0..=now + delay {
        arrived[since] + service.value(now + delay - since) >= arrived[now]
      } by {
        if since <= now {
          prove arrivals.value(now - since) <= service.value(now - since + delay)
        } else {
          minplus.never_falls(service, 0, now + delay - since)
        }
      }
    }
  }
}

pub proof fn two_stages_serve_their_convolution(
  a: Curve,
  b: Curve,
  arrived: [Int],
  between: [Int],
  left: [Int],
) {
  require serves(arrived, between, a), serves(between, left, b)
  claim if a.convolve(b) returns both { serves(arrived, left, both) }

  if a.convolve(b) returns both {
    prove every now in 0..arrived.size { has_served(arrived, left[now], both, now) } by {
      prove has_served(between, left[now], b, now)
      prove every middle in 0..=now {
        if left[now] >= between[middle] + b.value(now - middle) {
          has_served(arrived, left[now], both, now)
        }
      } by {
        prove has_served(arrived, between[middle], a, middle)
        prove every since in 0..=middle {
          both.value(now - since) <= a.value(middle - since) + b.value(now - middle)
        } by {
          split_costs_no_less(both, a, b, middle - since, now - middle)
        }
      }
    }
  }
}

// The lists are what a stage has served of the first traffic and of the rest, since it became busy.
pub proof fn others_get_the_leftover(service: Curve, traffic: Curve, first: [Int], rest: [Int]) {
  require first.size == rest.size
  require every now in 0..rest.size {
    first[now] <= traffic.value(now) and first[now] + rest[now] >= service.value(now)
  }

  require every now in 0..rest.size {
    every since in 0..now { rest[since] <= rest[now] }
  }

  claim if leftover(service, traffic) returns left {
    every now in 0..rest.size { rest[now] >= left.value(now) }
  }
}
