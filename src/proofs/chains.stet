// Why a chain ignores order and grouping. Any way to share ticks among the stages can be matched,
// at the same cost, in the other order or grouping.

part of proved

spec fn is_under(f: Curve, g: Curve) -> Bool {
  every t: Tick {
    if t.n >= 0 { f.value(t.n) <= g.value(t.n) }
  }
}

proof fn costs_add(a: [Int], front: [Curve], b: [Int], back: [Curve]) {
  require a.size == front.size, b.size == back.size
  claim total_cost(a + b, front + back) == total_cost(a, front) + total_cost(b, back)
  decreases b.size

  if b.size > 0 {
    last = b.size - 1
    costs_add(a, front, b[..last], back[..last])
  }
}

// The same shares, for the same stages in another order.
spec fn reordered(shares: [Int], stages: [Curve], shuffled: [Curve]) -> [Int] {
  decreases shuffled.size

  stage = shuffled.last() else return []
  at = stages.find(stage) else return []
  if shares.size != stages.size { return [] }
  reordered(shares.without(at), stages.without(at), shuffled[..shuffled.size - 1]) + [shares[at]]
}

proof fn reordering_keeps_cost(shares: [Int], stages: [Curve], shuffled: [Curve]) {
  require is_sharing(shares, stages), is_permutation(stages, shuffled)

  spec moved = reordered(shares, stages, shuffled)
  claim is_sharing(moved, shuffled) and moved.sum() == shares.sum()
  claim total_cost(moved, shuffled) == total_cost(shares, stages)

  decreases shuffled.size

  if shuffled.last() is some(stage) {
    if stages.find(stage) is some(at) {
      rest = shuffled[..shuffled.size - 1]
      reordering_keeps_cost(shares.without(at), stages.without(at), rest)
      cost_without(shares, stages, at)
    }
  }
}

proof fn cost_without(shares: [Int], stages: [Curve], at: Int) {
  require shares.size == stages.size, 0 <= at < stages.size
  claim total_cost(shares, stages)
    == total_cost(shares.without(at), stages.without(at)) + stages[at].value(shares[at])
}

proof fn shuffled_is_no_dearer(a: Curve, b: Curve, stages: [Curve], shuffled: [Curve]) {
  require is_permutation(stages, shuffled)
  require is_cheapest_sharing(a, stages), is_cheapest_sharing(b, shuffled)
  claim is_under(b, a)

  prove every shares: Shares {
    if is_sharing(shares.ticks, stages) {
      b.value(shares.ticks.sum()) <= total_cost(shares.ticks, stages)
    }
  } by {
    reordering_keeps_cost(shares.ticks, stages, shuffled)
  }
}

spec fn are_groups(
  whole: Curve,
  grouped: Curve,
  a: Curve,
  b: Curve,
  front: [Curve],
  back: [Curve],
) -> Bool {
  is_cheapest_sharing(a, front)
    and is_cheapest_sharing(b, back)
    and is_cheapest_sharing(grouped, [a, b])
    and is_cheapest_sharing(whole, front + back)
}

proof fn pair_costs(shares: [Int], a: Curve, b: Curve) {
  require shares.size == 2
  claim total_cost(shares, [a, b]) == a.value(shares[0]) + b.value(shares[1])
  claim shares.sum() == shares[0] + shares[1]
}

proof fn grouped_is_no_dearer(
  whole: Curve,
  grouped: Curve,
  a: Curve,
  b: Curve,
  front: [Curve],
  back: [Curve],
) {
  require are_groups(whole, grouped, a, b, front, back)
  claim is_under(grouped, whole)

  prove every shares: Shares {
    if is_sharing(shares.ticks, front + back) {
      grouped.value(shares.ticks.sum()) <= total_cost(shares.ticks, front + back)
    }
  } by {
    (first, second) = (shares.ticks[..front.size], shares.ticks[front.size..])
    costs_add(first, front, second, back)
    no_sharing_is_cheaper(a, front, Shares { ticks: first })
    no_sharing_is_cheaper(grouped, [a, b], Shares { ticks: [first.sum(), second.sum()] })
  }
}

proof fn whole_is_no_dearer(
  whole: Curve,
  grouped: Curve,
  a: Curve,
  b: Curve,
  front: [Curve],
  back: [Curve],
) {
  require are_groups(whole, grouped, a, b, front, back)
  claim is_under(whole, grouped)

  prove every shares: Shares {
    if is_sharing(shares.ticks, [a, b]) {
      whole.value(shares.ticks.sum()) <= total_cost(shares.ticks, [a, b])
    }
  } by {
    pair_costs(shares.ticks, a, b)
    whole_is_under_split(
      whole,
      a,
      b,
      front,
      back,
      Tick { n: shares.ticks[0] },
      Tick { n: shares.ticks[1] },
    )
  }
}

proof fn whole_is_under_split(
  whole: Curve,
  a: Curve,
  b: Curve,
  front: [Curve],
  back: [Curve],
  s: Tick,
  t: Tick,
) {
  require is_cheapest_sharing(a, front), is_cheapest_sharing(b, back)
  require is_cheapest_sharing(whole, front + back), s.n >= 0, t.n >= 0
  claim whole.value(s.n + t.n) <= a.value(s.n) + b.value(t.n)

  prove every first: Shares {
    every second: Shares {
      if is_sharing(first.ticks, front) and is_sharing(second.ticks, back) {
        whole.value(first.ticks.sum() + second.ticks.sum())
          <= total_cost(first.ticks, front) + total_cost(second.ticks, back)
      }
    }
  } by {
    costs_add(first.ticks, front, second.ticks, back)
  }
}
