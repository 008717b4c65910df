import ./polyline { Polyline }

type Length = Int where 1 <= it <= 4
type Slope = Int where 0 <= it <= 4
type Runs = List<(Length, Slope)> where 1 <= it.size <= 4
type Small = Int where 0 <= it <= 20

fn curve_of(runs: [(Int, Int)], period: Int) -> Repeating {
  var line = Polyline.starting_at(0)
  for (ticks, slope) in runs { line.extend(ticks, slope) }
  Repeating(line, min(period, line.end))
}

test "it finds the tick that a scan finds" (a: Runs, b: Runs, from: Small, margin: Small) {
  f = curve_of(a.map(((ticks, slope)) => (Int(ticks), Int(slope))), each(3, 7))
  g = curve_of(b.map(((ticks, slope)) => (Int(ticks), Int(slope))), each(3, 5))
  wait = each(0, 2, 19)

  // A faster tail gains at least 1 in every 35 ticks, and begins less than 200 behind.
  var scanned: Int? = none
  for tick in Int(from)..7000 {
    if f.at(tick) > g.at(tick + wait) + margin {
      scanned = tick
      break
    }
  }

  expect first_above(f, g, from, margin, wait) == scanned
}

test "a crossing a trillion periods away is found" {
  half = curve_of([(1, 1), (1, 0)], 2)
  third = curve_of([(1, 1), (2, 0)], 3)
  expect first_above(half, third, 0, margin: 1_000_000_000_000) == 6_000_000_000_003
  expect first_above(third, half, 0) is none
}

test "tails whose common period is beyond an Int are still seen to part" {
  slow = curve_of([(1, 1), (4_000_000_006, 0)], 4_000_000_007)
  fast = curve_of([(1, 2), (4_000_000_008, 0)], 4_000_000_009)
  expect first_above(slow, fast, 0) is none
}

test "a crossing beyond the last Int overflows, and isn't taken for never" {
  slow = curve_of([(1, 1), (1, 0)], 2)
  flat = curve_of([(1, 0)], 1)
  expect first_above(slow, flat, 0, margin: Int.max_value()) fails Overflow {}
}

// The sums here are the largest that a search can make, and only just fit in an i128.
test "the steepest curve can be read at the last Int, with the longest wait" {
  most = Int.max_value()
  steepest = curve_of([(1, most)], 1)
  expect first_above(steepest, steepest, most, margin: most, wait: most) is none
  expect first_above(steepest, curve_of([(1, 0)], 1), most, margin: most, wait: most) == most
}
