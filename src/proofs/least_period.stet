// Why `shortest_period` finds the least period. Every period is some number of repeats of that one,
// and the search takes each prime factor out of that number.

part of shortest

spec fn least_period(curve: Repeating) -> Int {
  opaque

  claim 1 <= result <= curve.period and cycles_from(curve, result, curve.start) by {
    own_period_cycles(curve)
  }

  claim every shorter in 1..result { not cycles_from(curve, shorter, curve.start) }

  least_period_from(curve, 1)
}

spec fn least_period_from(curve: Repeating, period: Int) -> Int {
  decreases max(curve.period - period, 0)
  claim period <= result <= max(period, curve.period)
  claim result >= curve.period or cycles_from(curve, result, curve.start)
  claim every shorter in period..result { not cycles_from(curve, shorter, curve.start) }

  if period >= curve.period or cycles_from(curve, period, curve.start) { return period }
  least_period_from(curve, period + 1)
}

proof fn periods_are_multiples(curve: Repeating, period: Int) {
  spec least = least_period(curve)

  require period >= 1

  claim cycles_from(curve, period, curve.start) == divides(least, period)

  decreases period

  if period > least { periods_are_multiples(curve, period - least) }
}

proof fn repeats_add_up(curve: Repeating, period: Int, repeats: Int) {
  require period >= 1, repeats >= 1, cycles_from(curve, period, curve.start)
  claim growth(curve, repeats * period, curve.start) == repeats * growth(curve, period, curve.start)
  decreases repeats

  if repeats > 1 { repeats_add_up(curve, period, repeats - 1) }
}

proof fn straight_tail_has_period_one(curve: Repeating) {
  claim curve.has_straight_tail() == (least_period(curve) == 1)

  index = curve.line.corners.size - 1
  last = curve.line.corners[index]
  if curve.has_straight_tail() {
    straight_lap_is_endless(curve, curve.period, curve.start, index)
  } else {
    prove growth(curve, 1, last.tick - 1) != growth(curve, 1, last.tick)
  }
}

// If one run covers a whole period of the tail, then the tail is straight.
proof fn straight_lap_is_endless(curve: Repeating, period: Int, from: Int, index: Int) {
  require period >= 1, from >= curve.start, cycles_from(curve, period, curve.start)
  require curve.line.run_has(index, from), from + period <= curve.line.run_end(index)
  claim cycles_from(curve, 1, curve.start)

  slope = curve.line.corners[index].slope
  polyline.run_is_straight(curve.line, index)

  prove every t: Tick {
    if t.n >= from { growth(curve, 1, t.n) == slope }
  } by {
    slope_repeats(curve, period, from, slope, t.n)
  }

  cycle_reaches_back(curve, 1, from, period, curve.start)
}

proof fn slope_repeats(curve: Repeating, period: Int, from: Int, slope: Int, tick: Int) {
  require period >= 1, tick >= from >= curve.start, cycles_from(curve, period, curve.start)
  require every t in from..from + period { growth(curve, 1, t) == slope }
  claim growth(curve, 1, tick) == slope
  decreases tick - from

  if tick >= from + period { slope_repeats(curve, period, from, slope, tick - period) }
}

proof fn each_repeat_has_a_corner(curve: Repeating, repeats: Int, index: Int) {
  spec least = least_period(curve)

  require least > 1, 0 <= index < curve.line.corners.size
  require curve.start + repeats * least <= curve.line.run_end(index)

  claim repeats <= index

  decreases index

  polyline.run_is_straight(curve.line, index)
  from = curve.start + (repeats - 1) * least
  if repeats >= 1 {
    if curve.line.corners[index].tick <= from {
      straight_lap_is_endless(curve, least, from, index)
    } else {
      each_repeat_has_a_corner(curve, repeats - 1, index - 1)
    }
  }
}

// `period` is some repeats of the least period, and their number divides `untried`.
spec fn is_narrowed(curve: Repeating, period: Int, untried: Int) -> Bool {
  1 <= untried <= period <= curve.period
    and divides(least_period(curve), period)
    and divides(period / least_period(curve), untried)
    and divides(untried, period)
}

spec fn has_no_factor_under(number: Int, limit: Int) -> Bool {
  every factor in 2..limit { not divides(factor, number) }
}

proof fn repeats_divide_both(curve: Repeating, common: Int) {
  require common == curve.period.gcd(curve.gain)
  claim is_narrowed(curve, curve.period, common)

  least = least_period(curve)
  own_period_cycles(curve)
  periods_are_multiples(curve, curve.period)
  repeats = curve.period / least
  repeats_add_up(curve, least, repeats)
  divisors.is_multiple(repeats, least, curve.period)
}

proof fn one_factor_is_tried(curve: Repeating, period: Int, untried: Int, factor: Int) {
  require is_narrowed(curve, period, untried), has_no_factor_under(untried, factor)
  require factor >= 2, untried % factor == 0

  spec (shorter, rest) = (period / factor, untried / factor)
  claim shorter >= 1 and rest < untried and has_no_factor_under(rest, factor)
  claim if cycles_from(curve, shorter, curve.start) {
    is_narrowed(curve, shorter, rest)
  } else {
    is_narrowed(curve, period, rest)
  }

  least = least_period(curve)
  divisors.is_multiple(rest, factor, untried)

  divisors.quotients_divide(factor, untried, period)
  periods_are_multiples(curve, shorter)
  factor_leaves_repeats(least, period / least, period, untried, factor)
}

// The factor is prime, so either it divides the number of repeats, or they don't need it.
proof fn factor_leaves_repeats(least: Int, repeats: Int, period: Int, untried: Int, factor: Int) {
  require least >= 1, repeats >= 1, untried >= 1, factor >= 2, period == repeats * least
  require divides(repeats, untried), divides(factor, untried), divides(factor, period)
  require has_no_factor_under(untried, factor)

  spec (shorter, rest) = (period / factor, untried / factor)
  claim if divides(least, shorter) {
    divides(shorter / least, rest)
  } else {
    divides(repeats, rest)
  }

  if divides(least, shorter) {
    divisors.is_multiple(factor, shorter / least, repeats)
    divisors.quotients_divide(factor, repeats, untried)
  } else if divides(factor, repeats) {
    divisors.is_multiple(least, repeats / factor, shorter)
  } else {
    divisors.coprimes_cancel(repeats, factor, repeats, rest)
  }
}

proof fn no_repeats_are_left(curve: Repeating, period: Int, untried: Int) {
  spec least = least_period(curve)

  require least > 1, is_narrowed(curve, period, untried)
  require has_no_factor_under(untried, curve.line.corners.size + 1)

  claim period == least

  each_repeat_has_a_corner(curve, period / least, curve.line.corners.size - 1)
}
