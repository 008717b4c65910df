type Few = Int where 0 <= it <= 3

test "a polyline has the heights of a plain list" (base: u8, runs: List<(Few, Few)>) {
  var line = Polyline.starting_at(base), heights: List<Int> = [Int(base)]
  for (ticks, slope) in runs {
    line.extend(ticks, slope)
    for _ in 0..ticks { heights.push(heights[heights.size - 1] + slope) }
  }

  expect line.end == heights.size - 1 and line.top == heights[line.end]
  for tick in 0..line.end {
    stretch = line.stretch_at(tick)
    expect stretch.ticks >= 1
    for n in 0..=stretch.ticks { expect stretch.work + stretch.slope * n == heights[tick + n] }
  }
}

test "runs of one slope share a corner" {
  var line = Polyline.starting_at(0)
  line.extend(1_000_000_000, 2)
  line.extend(0, 7)
  line.extend(5, 2)
  expect line.corners == [Corner { tick: 0, work: 0, slope: 2 }]
}

test "a run that overflows is refused, and changes nothing" {
  var line = Polyline.starting_at(0)
  line.extend(1, Int.max_value())
  before = line
  expect line.extend(1, 1) fails Overflow {}
  expect line.extend(Int.max_value(), 0) fails Overflow {}
  expect line == before
}

test "a hint doesn't change the stretch that's found" (runs: List<(Few, Few)>, hint: Size) {
  var line = Polyline.starting_at(0), kept = hint
  for (ticks, slope) in runs { line.extend(ticks, slope) }
  for tick in reverse 0..line.end {
    expect line.stretch_near(tick, edit kept) == line.stretch_at(tick)
  }
}
