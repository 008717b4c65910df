import ./polyline { Polyline }

type Length = Int where 1 <= it <= 4
type Slope = Int where 0 <= it <= 4
type Runs = List<(Length, Slope)> where 1 <= it.size <= 4
type Small = Int where 0 <= it <= 20
type Margin = Int where -20 <= it <= 20

fn curve_of(runs: [(Int, Int)], period: Int) -> Repeating {
  var line = Polyline.starting_at(0)
  for (ticks, slope) in runs { line.extend(ticks, slope) }
  Repeating(line, min(period, line.end))
}

test "a crossing is where a scan finds it" (a: Runs, b: Runs, from: Small, margin: Margin) {
  f = curve_of(a.map(((ticks, slope)) => (Int(ticks), Int(slope))), each(3, 7))
  g = curve_of(b.map(((ticks, slope)) => (Int(ticks), Int(slope))), each(3, 5))
  wait = each(0, 2, 19)

  // A faster tail gains at least 1 in every 35 ticks, and begins less than 200 behind.
  var scanned: Int? = none
  for tick in Int(from)..7000 {
    if f.at(tick) > g.at(tick + wait) + margin {
      scanned = tick
      break
    }
  }

  expect first_above(f, g, from, margin, wait) == scanned
}

test "a crossing a trillion periods away is found" {
  half = curve_of([(1, 1), (1, 0)], 2)
  third = curve_of([(1, 1), (2, 0)], 3)
  expect first_above(half, third, 0, margin: 1_000_000_000_000) == 6_000_000_000_003
  expect first_above(third, half, 0) is none
}

test "tails whose common period is beyond an Int are still seen to part" {
  slow = curve_of([(1, 1), (4_000_000_006, 0)], 4_000_000_007)
  fast = curve_of([(1, 2), (4_000_000_008, 0)], 4_000_000_009)
  expect first_above(slow, fast, 0) is none
}

test "a crossing beyond the last Int overflows, and isn't taken for never" {
  slow = curve_of([(1, 1), (1, 0)], 2)
  flat = curve_of([(1, 0)], 1)
  expect first_above(slow, flat, 0, margin: Int.max_value()) fails Overflow {}
}

// The sums here are the largest that a search can make, and only just fit in an i128.
test "the steepest curve can be read at the last Int, with the longest wait" {
  most = Int.max_value()
  steepest = curve_of([(1, most)], 1)
  expect first_above(steepest, steepest, most, margin: most, wait: most) is none
  expect first_above(steepest, curve_of([(1, 0)], 1), most, margin: most, wait: most) == most
  expect have_parted(steepest, steepest, margin: most, wait: most)
  expect first_above(steepest, steepest, most, margin: Int.min_value(), wait: most) is none
  expect first_above(steepest, steepest, most, margin: Int.min_value()) == most
}

type Bits = Int where 0 <= it <= 30

// A curve that repeats these runs, with a steady rate added. Each slope is multiplied by the
// period, so that the curve's rate is a whole number, and a straight run can keep level with it.
fn cycling(runs: Runs, steady: Int) -> Repeating {
  period = runs.sum(((ticks, _)) => Int(ticks))
  curve_of(runs.map(((ticks, slope)) => (Int(ticks), steady + slope * period)), period)
}

// What first_above should give, if up to tick `last` the gap changes by the same amount in every
// `lap` ticks. Each tick of the first lap then has a first lap in which it's above.
fn solved(f: Repeating, g: Repeating, margin: Int, wait: Int, lap: Int, last: Int) -> Int? {
  var crossings = List<i128>()
  for tick in 0..lap {
    room = g.at(tick + wait) + margin - f.at(tick)
    closing = room - (g.at(tick + lap + wait) + margin - f.at(tick + lap))
    if room < 0 {
      crossings.push(tick)
    } else if closing > 0 {
      crossings.push(tick + (room / closing + 1) * lap)
    }
  }

  crossings.filter(tick => tick <= last).min().map(tick => Int(tick))
}

test "a long run beside a cycle is passed quickly, at any margin" (runs: Runs, bits: Bits) {
  (steady, ticks) = (1 << bits, 1 << (54 - bits))
  cycle = cycling(runs, steady)
  slope = cycle.gain / cycle.period + each(-1, 0, 1)
  wait = each(0, 5)

  // After the run, one of these levels off and the other climbs away.
  under = curve_of([(ticks, slope), (1, 0)], 1)
  over = curve_of([(ticks + wait, slope), (1, steady + 64)], 1)
  for (f, g) in [(under, cycle), (cycle, over)] {
    // The widest gap of the first lap is the margin at which the curves only just touch.
    widest = List.filled_by(cycle.period, t => Int(f.at(t) - g.at(t + wait))).max() else 0
    for spare in [-1, 0, 1, ticks / 3] {
      margin = max(widest + spare, 0)
      expect first_above(f, g, 0, margin, wait) == solved(f, g, margin, wait, cycle.period, ticks)
    }
  }
}

test "the crossing of two cycles of close rates is found quickly" (a: Runs, b: Runs, bits: Bits) {
  steady = 256 + (1 << bits)
  g = cycling(b, steady)
  f = cycling(a, g.gain / g.period + 1 - cycling(a, 0).gain / cycling(a, 0).period)
  (margin, wait) = ((1 << 50) + bits, each(0, 5))
  expected = solved(f, g, margin, wait, f.period * g.period, Int.max_value())
  expect first_above(f, g, 0, margin, wait) == expected
}

// A curve that repeats these runs at `scale` times their work per period in each tick, and has
// `hair` more in each tick of its first run.
fn swinging(runs: Runs, scale: Int, hair: Int) -> Repeating {
  period = runs.sum(((ticks, _)) => Int(ticks))
  scaled = List.filled_by(runs.size, at => {
    (Int(runs[at].0), runs[at].1 * period * scale + if at == 0 { hair } else { 0 })
  })

  curve_of(scaled, period)
}

test "close cycles' crossing is found quickly, at any swing or offset" (
  a: Runs,
  b: Runs,
  bits: Bits,
) {
  work_in = (a.sum(((ticks, slope)) => ticks * slope), b.sum(((ticks, slope)) => ticks * slope))
  scale = 1 << (44 - bits)
  f = swinging(a, scale * work_in.1, hair: each(1, 1000))
  g = swinging(b, scale * work_in.0, hair: 0)
  (lap, wait) = (f.period * g.period, each(0, 1, 5))
  widest = List.filled_by(lap, t => Int(f.at(t) - g.at(t + wait))).max() else 0
  margin = widest + each(0, 1, scale / 3)
  expect first_above(f, g, 0, margin, wait) == solved(f, g, margin, wait, lap, Int.max_value())
}
