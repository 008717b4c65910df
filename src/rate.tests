test "a sum of rates is the sum of their fractions" (a: u16, b: u16, p: u8, q: u8) {
  (per, other_per) = (Int(p) + 1, Int(q) + 1)
  expect sum_of(Rate(a, per), Rate(b, other_per)) == Rate(a * other_per + b * per, per * other_per)
}

test "a sum of rates overflows only if its lowest terms don't fit" {
  most = Int.max_value()
  expect sum_of(Rate(most, per: 2), Rate(most, per: 2)) == Rate(most)
  expect sum_of(Rate(1, per: most), Rate(most - 1, per: most)) == Rate(1)
  expect sum_of(Rate(most), Rate(1)) fails Overflow {}
  expect sum_of(Rate(most, per: most - 1), Rate(most - 1, per: most)) fails Overflow {}
}
