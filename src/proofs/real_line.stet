// Why real stages in a row serve their chain, and a real shared stage serves its leftover.

part of proved

proof fn sharing_serves(line: Curve, stages: [Curve], totals: [List<Int>]) {
  require stages.size >= 1, totals.size == stages.size + 1, is_cheapest_sharing(line, stages)
  require every at, stage in stages { serves(totals[at], totals[at + 1], stage) }
  claim serves(totals[0], totals[stages.size], line)

  prove every now in 0..totals[0].size {
    has_served(totals[0], totals[stages.size][now], line, now)
  } by {
    traces_back(line, stages, totals, stages.size, now, now, Shares { ticks: [] })
  }
}

// What has left by `now` is traced back a stage at a time, to what had reached stage `at` by tick
// `then`. The ticks in between are shared among the later stages.
proof fn traces_back(
  line: Curve,
  stages: [Curve],
  totals: [List<Int>],
  at: Int,
  then: Int,
  now: Int,
  shares: Shares,
) {
  require totals.size == stages.size + 1, 0 <= at <= stages.size, is_cheapest_sharing(line, stages)
  require every index, stage in stages { serves(totals[index], totals[index + 1], stage) }
  require 0 <= then <= now, now < totals[at].size, now < totals[stages.size].size
  require is_sharing(shares.ticks, stages[at..]), shares.ticks.sum() == now - then
  require totals[stages.size][now] >= totals[at][then] + total_cost(shares.ticks, stages[at..])
  claim has_served(totals[0], totals[stages.size][now], line, now)
  decreases at

  if at > 0 {
    prove every since in 0..=then {
      if totals[at][then] >= totals[at - 1][since] + stages[at - 1].value(then - since) {
        has_served(totals[0], totals[stages.size][now], line, now)
      }
    } by {
      costs_add([then - since], [stages[at - 1]], shares.ticks, stages[at..])
      more = Shares { ticks: [then - since] + shares.ticks }
      traces_back(line, stages, totals, at - 1, since, now, more)
    }
  }
}

proof fn best_lead_serves(stage: Shared, arrived: [Int], left: [Int], spare: Curve) {
  require is_shared(stage, arrived, left), is_best_lead(spare, stage.service, stage.traffic)
  claim serves(arrived, left, spare)

  prove every now in 0..arrived.size { has_served(arrived, left[now], spare, now) } by {
    served_since_idle(stage, arrived, left, spare, now, now)
  }
}

// Goes back from `now` to the last tick that ended with nothing waiting. Since then, the stage has
// been busy, and the other traffic can only have taken what its curve allows.
proof fn served_since_idle(
  stage: Shared,
  arrived: [Int],
  left: [Int],
  spare: Curve,
  since: Int,
  now: Int,
) {
  require is_shared(stage, arrived, left), is_best_lead(spare, stage.service, stage.traffic)
  require 0 <= since <= now < arrived.size
  require every t in since + 1..=now { left[t] + stage.left[t] < arrived[t] + stage.arrived[t] }
  claim has_served(arrived, left[now], spare, now)
  decreases since

  if left[since] + stage.left[since] < arrived[since] + stage.arrived[since] {
    served_since_idle(stage, arrived, left, spare, since - 1, now)
  } else {
    prove every s in 0..=now - since {
      left[now] - arrived[since] >= stage.service.value(s) - stage.traffic.value(s)
    } by {
      then = since + s
      prove stage.arrived[then] - stage.arrived[since] <= stage.traffic.value(s)
    }
  }
}
