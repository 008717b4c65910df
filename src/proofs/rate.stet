part of rate

proof fn quotients_are_coprime(a: Int, b: Int, common: Int) {
  require 0 <= a <= Int.max_value(), 1 <= b <= Int.max_value(), common == a.gcd(b)
  claim are_coprime(a / common, b / common)

  divisors.gcd_is_greatest(a, b, 1)
  divisors.is_exact(common, a)
  divisors.is_exact(common, b)
  prove every d in 2..=max(a / common, b / common) {
    not (divides(d, a / common) and divides(d, b / common))
  } by {
    if divides(d, a / common) and divides(d, b / common) {
      divisors.is_exact(d, a / common)
      divisors.is_exact(d, b / common)
      divisors.is_multiple(d * common, a / common / d, a)
      divisors.is_multiple(d * common, b / common / d, b)
      divisors.gcd_is_greatest(a, b, d * common)
      divisors.is_exact(d * common, common)
    }
  }
}

pub proof fn fewest_ticks(a: Rate, b: Rate) {
  require a.work * b.ticks == b.work * a.ticks
  claim a.ticks <= b.ticks

  divisors.is_multiple(a.ticks, b.work, a.work * b.ticks)
  divisors.is_multiple(a.ticks, b.ticks, a.ticks * b.ticks)
  divisors.coprimes_cancel(a.ticks, a.work, a.ticks, b.ticks)
  divisors.is_exact(a.ticks, b.ticks)
}
