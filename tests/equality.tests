import minplus { Curve, Run }
import ./model { Magnitude, Sketch, totals_of }

type Extra = Int where 0 <= it <= 20
type Repeats = Int where 1 <= it <= 12

test "a longer way to write a curve is the same curve" (sketch: Sketch, extra: Extra, n: Repeats) {
  period = sketch.period() * n
  expect Curve.from_totals(sketch.totals(sketch.start() + extra + period), period) == sketch.curve()
}

test "a curve is made again from its opening and cycle" (sketch: Sketch) {
  curve = sketch.curve()
  expect Curve.from_runs(curve.opening(), curve.cycle()) == curve
}

// Their first 24 ticks are enough to tell any two of these apart.
test "curves of up to 8 steps of 0 or 1 are equal just when their totals are" {
  var seen = Map<List<Int>, Curve>()
  for size in 1..=8 {
    for bits in 0..1 << size {
      var totals: List<Int> = [0]
      for tick in 0..size { totals.push(totals[tick] + ((bits >> tick) & 1)) }
      for period in 1..=size {
        curve = Curve.from_totals(totals, period)
        var longer = copy totals
        while longer.size <= 24 {
          longer.push(longer[longer.size - period] + totals[size] - totals[size - period])
        }

        expect totals_of(curve, 24) == longer
        expect seen.get_or_insert(longer, curve) == curve
      }
    }
  }
}

// The numbers of repeats are primes, their powers, and numbers with many factors. A unit's ticks
// and work share those factors too, so most of the shorter periods that are tried have to be
// refused.
test "a cycle of thousands of repeats shrinks to one, unless one of them differs" (
  size: Magnitude,
) {
  set_time_limit(120s)
  repeats = each(1024, 2187, 2310, 47 * 47, 2003, 5040)
  scale = 30 * size.under(40)
  unit = [Run { ticks: 1, work_per_tick: scale }, Run { ticks: scale - 1, work_per_tick: 0 }]
  cycle = List.filled_by(2 * repeats, at => unit[at % 2])
  curve = Curve.from_runs(cycle[..2 * (repeats / 3) + 1], cycle[1..] + cycle[..1])
  expect curve == Curve.from_runs([], unit)
  expect curve.opening().is_empty() and curve.cycle() == unit

  // The last batch comes one tick late.
  late = [Run { ticks: 1, work_per_tick: 0 }, unit[0], Run { ticks: scale - 2, work_per_tick: 0 }]
  uneven = Curve.from_runs([], cycle[2..] + late)
  expect uneven != curve and uneven.rate() == curve.rate()
  expect uneven.opening().is_empty() and uneven.cycle().sum(run => run.ticks) == repeats * scale
}

test "a long straight cycle shrinks to one tick" {
  curve = Curve.from_runs([], [Run { ticks: 1_000_000_007, work_per_tick: 3 }])
  expect curve.opening().is_empty() and curve.cycle() == [Run { ticks: 1, work_per_tick: 3 }]
}

test "a curve shows its runs" {
  expect "{Curve.from_totals([0, 5, 5, 6, 6, 7], 4)}" == "1x5, then 1x0 1x1 repeating"
  expect "{Curve.from_totals([0, 2, 4], 1)}" == "1x2 repeating"
}
