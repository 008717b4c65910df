part of rate

proof fn quotients_are_coprime(a: Int, b: Int, common: Int) {
  require 0 <= a <= Int.max_value(), 1 <= b <= Int.max_value(), common == a.gcd(b)
  claim are_coprime(a / common, b / common)

  prove every d in 2..=max(a / common, b / common) {
    not (divides(d, a / common) and divides(d, b / common))
  } by {
    if divides(d, a / common) and divides(d, b / common) {
      divisors.is_multiple(d * common, a / common / d, a)
      divisors.gcd_is_greatest(a, b, d * common)
    }
  }
}

pub proof fn fewest_ticks(a: Rate, b: Rate) {
  require a.work * b.ticks == b.work * a.ticks
  claim a.ticks <= b.ticks

  divisors.coprimes_cancel(a.ticks, a.work, a.ticks, b.ticks)
}
