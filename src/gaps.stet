// The widest gaps between arrivals and service. The backlog is how far the service has to be raised
// to cover the arrivals, and the delay is how far it has to be brought forward.

part proofs/gaps

import ./crossing { first_above, settles }
import ./overflow { Overflow }
import ./repeating { Repeating, Tick }

pub type Gap = backlog | delay

// At every tick, no more than `amount` is waiting, or all that has come is served `amount` later.
pub spec fn is_enough(gap: Gap, arrivals: Repeating, service: Repeating, amount: Int) -> Bool {
  match gap {
    :backlog => keeps_up(arrivals, service, 0, amount)
    :delay => keeps_up(arrivals, service, amount, 0)
  }
}

pub spec fn keeps_up(arrivals: Repeating, service: Repeating, ticks: Int, work: Int) -> Bool {
  every t: Tick {
    if t.n >= 0 { arrivals.value(t.n) <= service.value(t.n + ticks) + work }
  }
}

pub spec fn is_bounded(gap: Gap, arrivals: Repeating, service: Repeating) -> Bool {
  any amount: Tick {
    amount.n >= 0 and is_enough(gap, arrivals, service, amount.n)
  }
}

// Returns the least amount that covers the gap at every tick, or none if no amount does.
pub fn widest(gap: Gap, arrivals: Repeating, service: Repeating) -> Int? fails Overflow {
  claim terminates
  claim if arrivals.is_faster(service) { succeeds and result is none }
  claim if fails {
    not settles(arrivals, service) or not is_enough(gap, arrivals, service, Int.max_value())
  }

  claim if fails { is_bounded(gap, arrivals, service) }

  claim if succeeds and result is some(amount) {
    amount >= 0
      and is_enough(gap, arrivals, service, amount)
      and every less in 0..amount { not is_enough(gap, arrivals, service, less) }
  }

  claim if succeeds and result is none {
    every amount: Tick {
      if amount.n >= 0 { not is_enough(gap, arrivals, service, amount.n) }
    }
  }

  proof nothing_is_enough(gap, arrivals, service)
  if arrivals.outpaces(service) { return none }
  if gap is :delay and service.gain == 0 and arrivals.line.top > service.line.top { return none }

  proof something_is_enough(gap, arrivals, service)
  var too_little = -1, enough = 0
  while not covers(gap, arrivals, service, enough) {
    decreases Int.max_value() - enough

    if enough == Int.max_value() { fail Overflow {} }
    (too_little, enough) = (enough, enough + min(enough + 1, Int.max_value() - enough))
  }

  while too_little + 1 < enough {
    // The answer is above `too_little`, and at most `enough`.
    invariant -1 <= too_little < enough and is_enough(gap, arrivals, service, enough)
    invariant too_little == -1 or not is_enough(gap, arrivals, service, too_little)

    middle = too_little + (enough - too_little) / 2
    if covers(gap, arrivals, service, middle) { enough = middle } else { too_little = middle }
  }

  prove every less in 0..enough { not is_enough(gap, arrivals, service, less) } by {
    more_is_enough_too(gap, arrivals, service, less, too_little)
  }

  enough
}

fn covers(gap: Gap, arrivals: Repeating, service: Repeating, amount: Int) -> Bool fails Overflow {
  require amount >= 0
  claim if succeeds { result == is_enough(gap, arrivals, service, amount) }
  claim if fails {
    arrivals.is_faster(service) or not settles(arrivals, service)
  }

  match gap {
    :backlog => first_above(arrivals, service, 0, margin: amount) is none
    :delay => first_above(arrivals, service, 0, wait: amount) is none
  }
}
