// Facts about divisors. This file is only here for its proofs.

pub spec fn divides(divisor: Int, number: Int) -> Bool {
  opaque

  divisor >= 1 and number >= 0 and number % divisor == 0
}

pub spec fn are_coprime(a: Int, b: Int) -> Bool {
  opaque

  every d in 2..=max(a, b) { not (divides(d, a) and divides(d, b)) }
}

pub proof fn is_multiple(divisor: Int, times: Int, number: Int) {
  require divisor >= 1, times >= 0, number == times * divisor
  claim divides(divisor, number) and number / divisor == times
}

pub proof fn divides_sum(divisor: Int, a: Int, b: Int) {
  require divides(divisor, a), b >= 0
  claim divides(divisor, a + b) == divides(divisor, b)
}

pub proof fn quotients_divide(factor: Int, a: Int, b: Int) {
  require divides(factor, a), divides(a, b)
  claim divides(factor, b) and divides(a / factor, b / factor)
}

pub proof fn gcd_is_greatest(a: Int, b: Int, divisor: Int) {
  require 0 <= a <= Int.max_value(), 0 <= b <= Int.max_value(), a + b >= 1
  claim divides(a.gcd(b), a) and divides(a.gcd(b), b)
  claim if divides(divisor, a) and divides(divisor, b) { divides(divisor, a.gcd(b)) }
}

// Euclid's lemma, by his algorithm: it takes a and b down to 1 and 0.
pub proof fn coprimes_cancel(divisor: Int, a: Int, b: Int, c: Int) {
  require a >= 0, b >= 0, a + b >= 1, c >= 0, are_coprime(a, b)
  require divides(divisor, a * c), divides(divisor, b * c)
  claim divides(divisor, c)
  decreases a + b

  (low, high) = (min(a, b), max(a, b))
  if low == 0 {
    is_multiple(high, 1, high)
  } else {
    prove every d in 2..=high { not (divides(d, low) and divides(d, high - low)) } by {
      if divides(d, low) { divides_sum(d, low, high - low) }
    }

    coprimes_cancel(divisor, low, high - low, c)
  }
}
