import minplus { Curve, Run }
import ./model { Sketch, totals_of }

type Extra = Int where 0 <= it <= 20
type Copies = Int where 1 <= it <= 12

test "a longer way to write a curve is the same curve" (sketch: Sketch, extra: Extra, n: Copies) {
  period = sketch.period() * n
  expect Curve.from_totals(sketch.totals(sketch.start() + extra + period), period) == sketch.curve()
}

test "a curve is made again from its opening and cycle" (sketch: Sketch) {
  curve = sketch.curve()
  expect Curve.from_runs(curve.opening(), curve.cycle()) == curve
}

// Their first 24 ticks are enough to tell any two of these apart.
test "curves of up to 8 steps of 0 or 1 are equal just when their totals are" {
  var seen = Map<List<Int>, Curve>()
  for size in 1..=8 {
    for bits in 0..1 << size {
      var totals: List<Int> = [0]
      for tick in 0..size { totals.push(totals[tick] + ((bits >> tick) & 1)) }
      for period in 1..=size {
        curve = Curve.from_totals(totals, period)
        var longer = copy totals
        while longer.size <= 24 {
          longer.push(longer[longer.size - period] + totals[size] - totals[size - period])
        }

        expect totals_of(curve, 24) == longer
        expect seen.get_or_insert(longer, curve) == curve
      }
    }
  }
}

test "a long straight cycle shrinks to one tick" {
  curve = Curve.from_runs([], [Run { ticks: 1_000_000_007, work_per_tick: 3 }])
  expect curve.opening().is_empty() and curve.cycle() == [Run { ticks: 1, work_per_tick: 3 }]
}

test "a curve shows its runs" {
  expect "{Curve.from_totals([0, 5, 5, 6, 6, 7], 4)}" == "1x5, then 1x0 1x1 repeating"
  expect "{Curve.from_totals([0, 2, 4], 1)}" == "1x2 repeating"
}
