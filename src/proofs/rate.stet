part of rate

proof fn quotients_are_coprime(a: Int, b: Int, common: Int) {
  require 0 <= a <= Int.max_value(), 1 <= b <= Int.max_value(), common == a.gcd(b)
  claim are_coprime(a / common, b / common)

  prove every d in 2..=max(a / common, b / common) {
    not (divides(d, a / common) and divides(d, b / common))
  } by {
    if divides(d, a / common) and divides(d, b / common) {
      divisors.is_multiple(d * common, a / common / d, a)
      divisors.gcd_is_greatest(a, b, d * common)
    }
  }
}

pub proof fn fewest_ticks(a: Rate, b: Rate) {
  require a.work * b.ticks == b.work * a.ticks
  claim a.ticks <= b.ticks

  divisors.coprimes_cancel(a.ticks, a.work, a.ticks, b.ticks)
}

spec fn is_sum_of_two(sum: Rate, a: Rate, b: Rate) -> Bool {
  sum.work * (a.ticks * b.ticks) == (a.work * b.ticks + b.work * a.ticks) * sum.ticks
}

proof fn factors_cancel(sum: Rate, a: Rate, b: Rate, common: Int, work: Int, divisor: Int) {
  require common == a.ticks.gcd(b.ticks)
  require work == a.work * (b.ticks / common) + b.work * (a.ticks / common)
  require divisor == common.gcd(work % common)
  require sum.work * (a.ticks / common * (b.ticks / divisor)) == work / divisor * sum.ticks
  claim is_sum_of_two(sum, a, b)

  divisors.gcd_is_greatest(a.ticks, b.ticks, 1)
  divisors.gcd_is_greatest(common, work % common, 1)
  divisors.is_multiple(common, work / common, work - work % common)
  divisors.divides_sum(divisor, work - work % common, work % common)
  divisors.quotients_divide(divisor, common, b.ticks)
  prove work / divisor * divisor == work and b.ticks / divisor * divisor == b.ticks
}

pub proof fn one_sum(a: Rate, b: Rate, rates: [Rate]) {
  require is_sum_of(a, rates), is_sum_of(b, rates)
  claim a.work * b.ticks == b.work * a.ticks
}
