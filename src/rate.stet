part proofs/rate

import ./divisors { are_coprime, divides }
import ./invalid { Invalid, check_count, check_period }
import ./overflow { Overflow, narrow }

// An exact rate: `work` in every `ticks` ticks. It's kept in lowest terms, so that `==` compares
// rates and not how they were written.
pub type Rate { pub readonly work: Int, pub readonly ticks: Int }
  claim @work >= 0 and @ticks >= 1 and are_coprime(@work, @ticks)

Rate is Equal

Rate is Shown {
  fn text(self) -> Text {
    if @ticks == 1 { "{@work} per tick" } else { "{@work} per {@ticks} ticks" }
  }
}

// Rate(5) is 5 in each tick, and Rate(2, per: 3) is 2 in every 3 ticks.
pub fn Rate.new(work: Int, per: Int = 1) -> Rate fails Invalid {
  claim succeeds == (work >= 0 and per >= 1)
  claim if succeeds { result.work * per == work * result.ticks }

  check_count(work)
  check_period(per)
  in_lowest_terms(work, per)
}

pub fn in_lowest_terms(work: Int, ticks: Int) -> Rate {
  require work >= 0, ticks >= 1
  claim result.work * ticks == work * result.ticks

  divisor = work.gcd(ticks)
  proof quotients_are_coprime(work, ticks, divisor)
  Rate { work: work / divisor, ticks: ticks / divisor }
}

// Common factors are taken out first, so it only overflows if the sum's lowest terms don't fit.
fn sum_of(a: Rate, b: Rate) -> Rate fails Overflow {
  claim if succeeds { is_sum_of_two(result, a, b) }

  common = a.ticks.gcd(b.ticks)
  work = i128(a.work) * (b.ticks / common) + i128(b.work) * (a.ticks / common)
  divisor = common.gcd(Int(work % common))
  sum = in_lowest_terms(
    narrow(work / divisor),
    narrow(i128(a.ticks / common) * (b.ticks / divisor)),
  )
  proof factors_cancel(sum, a, b, common, work, divisor)
  sum
}

pub fn sum_of_all(rates: [Rate]) -> Rate fails Overflow {
  claim if succeeds { is_sum_of(result, rates) }

  var sum = in_lowest_terms(0, 1)
  for rate in rates { sum = sum_of(sum, rate) }
  sum
}

spec data Fraction { work: Int, ticks: Int }

spec fn exact_sum(rates: [Rate]) -> Fraction {
  claim result.ticks >= 1

  last = rates.last() else return Fraction { work: 0, ticks: 1 }
  rest = exact_sum(rates[..rates.size - 1])
  Fraction { work: rest.work * last.ticks + last.work * rest.ticks, ticks: rest.ticks * last.ticks }
}

pub spec fn is_sum_of(sum: Rate, rates: [Rate]) -> Bool {
  sum.work * exact_sum(rates).ticks == exact_sum(rates).work * sum.ticks
}
