part of minplus

// A curve begins at 0, and never falls.
pub proof fn never_falls(curve: Curve, a: Int, b: Int) {
  require a <= b
  claim curve.value(0) == 0 and curve.value(a) <= curve.value(b)

  repeating.never_falls(curve.shape, a, b)
}

pub proof fn equal_just_when_they_agree(f: Curve, g: Curve) {
  claim (f == g) == agree(f, g)

  if agree(f, g) { shortest.shortest_is_unique(f.shape, g.shape) }
}

// No way to share the ticks costs less than `joined` comes to.
pub proof fn no_sharing_is_cheaper(joined: Curve, stages: [Curve], shares: Shares) {
  require is_cheapest_sharing(joined, stages), is_sharing(shares.ticks, stages)
  claim joined.value(shares.ticks.sum()) <= total_cost(shares.ticks, stages)
}

proof fn one_stage(stages: [Curve]) {
  require stages.size == 1
  claim is_cheapest_sharing(stages[0], stages)

  prove every t: Tick {
    if t.n >= 0 { has_sharing(stages[0], stages, t.n) }
  } by {
    sharing_is_found(stages[0], stages, t.n, Shares { ticks: [t.n] })
  }
}

spec fn has_sharing(joined: Curve, stages: [Curve], t: Int) -> Bool {
  any shares: Shares {
    is_sharing(shares.ticks, stages)
      and shares.ticks.sum() == t
      and joined.value(t) == total_cost(shares.ticks, stages)
  }
}

proof fn sharing_is_found(joined: Curve, stages: [Curve], t: Int, shares: Shares) {
  require is_sharing(shares.ticks, stages), shares.ticks.sum() == t
  require joined.value(t) == total_cost(shares.ticks, stages)
  claim has_sharing(joined, stages, t)
}

proof fn one_more_stage(longer: Curve, joined: Curve, before: [Curve], stages: [Curve]) {
  require stages.size >= 1, before == stages[..stages.size - 1]
  require is_cheapest_sharing(joined, before),
    is_cheapest_split(longer, joined, stages[stages.size - 1])
  claim is_cheapest_sharing(longer, stages)

  last = stages[stages.size - 1]

  prove every t: Tick {
    if t.n >= 0 { has_sharing(longer, stages, t.n) }
  } by {
    s = cheapest_split(longer, joined, last, t.n)
    prove every shares: Shares {
      if is_sharing(shares.ticks, before)
          and shares.ticks.sum() == s
          and joined.value(s) == total_cost(shares.ticks, before) {
        has_sharing(longer, stages, t.n)
      }
    } by {
      sharing_is_found(longer, stages, t.n, Shares { ticks: shares.ticks + [t.n - s] })
    }
  }
}

// The ticks that f gets in a cheapest split of t.
spec fn cheapest_split(joined: Curve, f: Curve, g: Curve, t: Int) -> Int {
  claim if t >= 0 and is_cheapest_split(joined, f, g) {
    0 <= result <= t and joined.value(t) == f.value(result) + g.value(t - result)
  } by {
    prove every s in 0..=t {
      f.value(result) + g.value(t - result) <= splits.cost(f.shape, g.shape, t, s)
    }
  }

  splits.best_split(f.shape, g.shape, t, 0, t + 1)
}

proof fn bucket_is_steady(shape: Repeating, burst: Int, rate: Rate, first: Int) {
  spec floor = burst + first / rate.ticks

  require first == rate.work + rate.ticks - 1, shape.start == 1, shape.period == rate.ticks
  require every t in 1..=shape.line.end {
    steady.is_steady(shape.line.value(t) - floor, rate, first % rate.ticks, t - 1)
  }

  claim every t: Tick {
    if t.n >= 1 {
      shape.value(t.n) == burst + (rate.work * t.n + rate.ticks - 1) / rate.ticks
    }
  } by {
    steady.tail_is_steady(shape, rate, first % rate.ticks, floor, t.n)
  }
}

proof fn server_is_steady(shape: Repeating, rate: Rate) {
  require shape.period == rate.ticks, every t in 0..=shape.start { shape.line.value(t) == 0 }
  require every t in shape.start..=shape.line.end {
    steady.is_steady(shape.line.value(t), rate, 0, t - shape.start)
  }

  claim every t: Tick {
    shape.value(t.n) == rate.work * max(t.n - shape.start, 0) / rate.ticks
  } by {
    prove shape.line.value(0) == 0
    if t.n >= shape.start { steady.tail_is_steady(shape, rate, 0, 0, t.n) }
  }
}
