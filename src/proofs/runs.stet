part of minplus

// The line is what it was before, and then the runs.
spec fn has_added(line: Polyline, before: Polyline, runs: [Run]) -> Bool {
  line.base == before.base
    and line.end == before.end + ticks_in(runs)
    and line.top == before.top + work_in(runs)
    and before.end <= line.end
    and (every t in 0..=before.end { line.value(t) == before.value(t) })
    and every t in before.end..=line.end {
      line.value(t) == before.top + work_by(runs, t - before.end)
    }
}

proof fn runs_add_up(runs: [Run], t: Int) {
  claim if are_counts(runs) { ticks_in(runs) >= 0 and work_in(runs) >= 0 }
  claim if are_counts(runs) and t <= 0 { work_by(runs, t) == 0 }
  claim if are_counts(runs) and t >= ticks_in(runs) { work_by(runs, t) == work_in(runs) }
  decreases runs.size

  if runs.size > 0 { runs_add_up(runs[..runs.size - 1], t) }
}

proof fn one_more_run(runs: [Run], done: Int) {
  require 0 <= done < runs.size, are_counts(runs[..done])

  spec (before, run, after) = (runs[..done], runs[done], runs[..done + 1])
  claim ticks_in(after) == ticks_in(before) + run.ticks
  claim work_in(after) == work_in(before) + run.ticks * run.work_per_tick
  claim if are_counts(runs) {
    ticks_in(after) <= ticks_in(runs) and work_in(after) <= work_in(runs)
  }

  claim every t in 0..=ticks_in(before) { work_by(after, t) == work_by(before, t) }
  claim every t in ticks_in(before)..=ticks_in(after) {
    work_by(after, t) == work_in(before) + run.work_per_tick * (t - ticks_in(before))
  } by {
    runs_add_up(before, t)
  }
}

spec fn starts_with_runs(shape: Repeating, opening: [Run], cycle: [Run]) -> Bool {
  are_counts(opening)
    and are_counts(cycle)
    and shape.start == ticks_in(opening)
    and shape.period == ticks_in(cycle)
    and (every t in 0..=shape.start { shape.value(t) == work_by(opening, t) })
    and every t in shape.start..=shape.line.end {
      shape.value(t) == work_in(opening) + work_by(cycle, t - shape.start)
    }
}

proof fn runs_repeat(shape: Repeating, opening: [Run], cycle: [Run]) {
  require starts_with_runs(shape, opening, cycle)
  claim every t: Tick {
    if t.n >= 0 { shape.value(t.n) == work_of(opening, cycle, t.n) }
  } by {
    runs_repeat_at(shape, opening, cycle, t.n)
  }
}

proof fn runs_repeat_at(shape: Repeating, opening: [Run], cycle: [Run], tick: Int) {
  require starts_with_runs(shape, opening, cycle), tick >= 0
  claim shape.value(tick) == work_of(opening, cycle, tick)

  runs_add_up(cycle, 0)
  if tick > shape.start {
    (laps, rest) = ((tick - shape.start) / shape.period, (tick - shape.start) % shape.period)
    runs_add_up(opening, tick)
    runs_add_up(cycle, shape.period)
    repeating.many_laps(shape, shape.start + rest, laps)
  }
}

pub proof fn runs_make_the_curve(curve: Curve, opening: [Run], cycle: [Run]) {
  require curve.has_runs(opening, 0, curve.start())
  require curve.has_runs(cycle, curve.start(), curve.start() + curve.period())
  claim is_made_of(curve, opening, cycle) and ticks_in(cycle) >= 1
  claim ticks_in(opening) + ticks_in(cycle) <= Int.max_value()
  claim work_in(opening) + work_in(cycle) <= Int.max_value()
  claim curve.rate().work * ticks_in(cycle) == work_in(cycle) * curve.rate().ticks

  runs_repeat(curve.shape, opening, cycle)
}

proof fn two_runs(runs: [Run], t: Int) {
  require runs.size == 2

  spec (a, b) = (runs[0], runs[1])
  claim ticks_in(runs) == a.ticks + b.ticks
  claim work_in(runs) == a.ticks * a.work_per_tick + b.ticks * b.work_per_tick
  claim work_by(runs, t)
    == a.work_per_tick * max(min(t, a.ticks), 0)
      + b.work_per_tick * max(min(t - a.ticks, b.ticks), 0)
}

proof fn batch_comes_first(cycle: [Run], size: Int, period: Int) {
  require cycle.size == 2, period >= 1
  require cycle[0].ticks == 1, cycle[0].work_per_tick == size
  require cycle[1].ticks == period - 1, cycle[1].work_per_tick == 0
  claim ticks_in(cycle) == period and work_in(cycle) == size
  claim every t: Tick {
    if t.n >= 0 {
      work_of([], cycle, t.n) == size * ((t.n + period - 1) / period)
    }
  } by {
    prove (t.n + period - 1) / period == t.n / period + min(t.n % period, 1)
  }

  two_runs(cycle, 0)
}
