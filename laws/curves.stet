// Laws of curves: that a curve or a rate has one form, and that order and grouping change nothing.

part of proved

pub proof fn opening_and_cycle_make_the_curve(curve: Curve) {
  claim if curve.opening() returns opening and curve.cycle() returns cycle {
    Curve.from_runs(opening, cycle) == curve
      and curve.rate().work * ticks_in(cycle) == work_in(cycle) * curve.rate().ticks
  }

  if curve.opening() returns opening and curve.cycle() returns cycle {
    minplus.runs_make_the_curve(curve, opening, cycle)
    if Curve.from_runs(opening, cycle) returns again { equal_just_when_they_agree(again, curve) }
  }
}

pub proof fn no_runs_are_shorter(opening: [Run], cycle: [Run]) {
  claim if Curve.from_runs(opening, cycle) returns curve {
    ticks_in(curve.opening()) <= ticks_in(opening) and ticks_in(curve.cycle()) <= ticks_in(cycle)
  }
}

pub proof fn equal_rates_are_equal(a: Rate, b: Rate) {
  claim (a == b) == (a.work * b.ticks == b.work * a.ticks)

  if a.work * b.ticks == b.work * a.ticks {
    fewest_ticks(a, b)
    fewest_ticks(b, a)
  }
}

pub proof fn chains_ignore_order(stages: [Curve], shuffled: [Curve]) {
  require is_permutation(stages, shuffled)
  claim if chain(stages) returns a and chain(shuffled) returns b { a == b }

  if chain(stages) returns a and chain(shuffled) returns b {
    shuffled_is_no_dearer(a, b, stages, shuffled)
    shuffled_is_no_dearer(b, a, shuffled, stages)
    equal_just_when_they_agree(a, b)
  }
}

// With the law above, this lets any of a chain's stages be replaced by their own chain.
pub proof fn chains_ignore_grouping(front: [Curve], back: [Curve], all: [Curve]) {
  require all == front + back
  claim if chain(front) returns a and chain(back) returns b {
    if chain([a, b]) returns grouped and chain(all) returns whole { grouped == whole }
  }

  if chain(front) returns a and chain(back) returns b {
    if chain([a, b]) returns grouped and chain(all) returns whole {
      whole_is_no_dearer(whole, grouped, a, b, front, back)
      grouped_is_no_dearer(whole, grouped, a, b, front, back)
      equal_just_when_they_agree(grouped, whole)
    }
  }
}

// The laws above speak only of `chain`. These two are for callers of `convolve`, and don't follow
// from them, since no law says that `chain` answers whenever `convolve` does.

pub proof fn convolutions_ignore_order(a: Curve, b: Curve) {
  claim if a.convolve(b) returns ab and b.convolve(a) returns ba { ab == ba }

  if a.convolve(b) returns ab and b.convolve(a) returns ba { equal_just_when_they_agree(ab, ba) }
}

pub proof fn convolutions_ignore_grouping(a: Curve, b: Curve, c: Curve) {
  claim if a.convolve(b) returns ab and b.convolve(c) returns bc {
    if ab.convolve(c) returns left and a.convolve(bc) returns right { left == right }
  }

  if a.convolve(b) returns ab and b.convolve(c) returns bc {
    if ab.convolve(c) returns left and a.convolve(bc) returns right {
      prove every t: Tick {
        if t.n >= 0 { right.value(t.n) <= left.value(t.n) }
      }

      prove every t: Tick {
        if t.n >= 0 { left.value(t.n) <= right.value(t.n) }
      }

      equal_just_when_they_agree(left, right)
    }
  }
}
