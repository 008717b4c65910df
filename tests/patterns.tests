// Curves of up to 150 runs, made of parts that come again. A sketch has too few runs for that.

import minplus { Curve, departures }

type Slope = Int where 0 <= it <= 3
type Part = List<Slope> where 1 <= it.size <= 3
type Repeats = Int where 1 <= it <= 4
type Count = Int where 0 <= it <= 60

// The work of each tick, built up from two parts: some repeats of one, followed by the other.
data Pattern { a: Part, b: Part, repeats: [Repeats; 4], opening: Count, period: Count }

fn Pattern.steps(self) -> List<Int> {
  var a: List<Int> = [0] + @a.map(slope => Int(slope)), b = @b.map(slope => Int(slope))
  while a.size < 150 {
    (a, b) = (List.filled(@repeats[a.size % 4], a).join([]) + b, a)
  }

  copy a[..@opening + 30 + @period]
}

// The totals for 0 to `last` ticks, where the last `period` steps repeat.
fn totals(steps: [Int], period: Int, last: Int) -> List<Int> {
  var work: List<Int> = [0]
  for t in 0..last {
    work.push(
      work[t] + if t < steps.size { steps[t] } else { work[t - period + 1] - work[t - period] }
    )
  }

  work
}

fn check_against_lists(x: [Int], x_period: Int, y: [Int], y_period: Int) {
  longest_wait = 60 + x_period * y_period / x_period.gcd(y_period)
  (a, b) = (totals(x, x_period, 400 + longest_wait), totals(y, y_period, 400 + longest_wait))
  f = Curve.from_totals(a[..=x.size], x_period)
  g = Curve.from_totals(b[..=y.size], y_period)
  (joined, left) = (f.convolve(g), departures(f, g))
  for t in 1..400 by 7 {
    var cheapest = a[t]
    for split in 0..t { cheapest = min(cheapest, a[split] + b[t - split]) }
    expect joined.at(t) == cheapest

    :curve(curve) = left else continue
    var most = 0
    for wait in 0..longest_wait { most = max(most, a[t + wait] - b[wait]) }
    expect curve.at(t) == most
  }
}

test "chains and departures of two patterns are those of plain lists" (p: Pattern, q: Pattern) {
  check_against_lists(p.steps(), 30 + p.period, q.steps(), 30 + q.period)
}

// At equal rates, few of the splits or waits can be left out.
test "chains and departures of a pattern and its reverse are those of plain lists" (p: Pattern) {
  (steps, period) = (p.steps(), 30 + p.period)
  check_against_lists(steps, period, steps[..p.opening] + steps[p.opening..].reversed(), period)
}
