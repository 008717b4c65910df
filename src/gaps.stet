// The widest gaps between arrivals and service. The backlog is how far the service has to be raised
// to cover the arrivals, and the delay is how far the arrivals have to be put off to fit under it.

import ./crossing { first_above }
import ./overflow { Overflow, narrow }
import ./repeating { Repeating }

pub type Gap = backlog | delay

// Returns the least amount that covers the gap at every tick, or none if no amount does.
pub fn widest(gap: Gap, arrivals: Repeating, service: Repeating) -> Int? fails Overflow {
  if arrivals.outpaces(service) { return none }
  if gap is :delay and service.gain == 0 and arrivals.line.top > service.line.top { return none }

  var too_little = -1, enough = 0
  while not covers(gap, arrivals, service, enough) {
    (too_little, enough) = (enough, narrow(2 * i128(enough) + 1))
  }

  while too_little + 1 < enough {
    middle = too_little + (enough - too_little) / 2
    if covers(gap, arrivals, service, middle) { enough = middle } else { too_little = middle }
  }

  enough
}

fn covers(gap: Gap, arrivals: Repeating, service: Repeating, amount: Int) -> Bool fails Overflow {
  require amount >= 0

  match gap {
    :backlog => first_above(arrivals, service, 0, margin: amount) is none
    :delay => first_above(arrivals.shifted(amount, 0), service, 0) is none
  }
}
