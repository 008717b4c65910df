part of polyline

proof fn starts_at_base(corners: [Corner], base: Int, end: Int, top: Int, t: Int) {
  require leads_to(corners, base, end, top), t <= 0
  claim height(corners, base, t) == base

  if corners.last() is some(last) {
    starts_at_base(corners[..corners.size - 1], base, last.tick, last.work, t)
  }
}

pub proof fn run_is_straight(line: Polyline, index: Int) {
  require 0 <= index < line.corners.size

  spec corner = line.corners[index]
  claim corner.slope >= 0 and 0 <= corner.tick < line.run_end(index) <= line.end
  claim if index == 0 { corner.tick == 0 }
  claim every t in corner.tick..=line.run_end(index) {
    line.value(t) == corner.work + corner.slope * (t - corner.tick)
  }

  corner_fits(line.corners, line.base, line.end, line.top, index)
}

proof fn corner_fits(corners: [Corner], base: Int, end: Int, top: Int, index: Int) {
  require leads_to(corners, base, end, top), 0 <= index < corners.size

  spec corner = corners[index]
  spec until = if index + 1 < corners.size { corners[index + 1].tick } else { end }
  claim corner.slope >= 0 and 0 <= corner.tick < until <= end
  claim if index == 0 { corner.tick == 0 }
  claim every t in corner.tick..=until {
    height(corners, base, t) == corner.work + corner.slope * (t - corner.tick)
  }

  last = corners[corners.size - 1]
  if index < corners.size - 1 {
    corner_fits(corners[..corners.size - 1], base, last.tick, last.work, index)
  }
}

pub proof fn corners_are_in_order(line: Polyline, first: Int, last: Int) {
  require 0 <= first < last < line.corners.size
  claim line.run_end(first) <= line.corners[last].tick
  decreases last

  run_is_straight(line, last - 1)
  if first < last - 1 { corners_are_in_order(line, first, last - 1) }
}

pub proof fn line_never_falls(line: Polyline, a: Int, b: Int) {
  require a <= b
  claim line.value(a) <= line.value(b)

  height_never_falls(line.corners, line.base, line.end, line.top, a, b)
}

proof fn height_never_falls(corners: [Corner], base: Int, end: Int, top: Int, a: Int, b: Int) {
  require leads_to(corners, base, end, top), a <= b
  claim height(corners, base, a) <= height(corners, base, b)

  if corners.last() is some(last) {
    earlier = corners[..corners.size - 1]
    if b < last.tick {
      height_never_falls(earlier, base, last.tick, last.work, a, b)
    } else if a < last.tick {
      height_never_falls(earlier, base, last.tick, last.work, a, last.tick)
    }
  }
}

pub proof fn stays_in_range(line: Polyline, t: Int) {
  require 0 <= t <= line.end
  claim line.base <= line.value(t) <= line.top

  line_never_falls(line, 0, t)
  line_never_falls(line, t, line.end)
}

proof fn bends_at_last(corners: [Corner], base: Int, end: Int, top: Int) {
  require corners.size >= 1, leads_to(corners, base, end, top)

  spec last = corners[corners.size - 1]
  claim last.tick == 0 or height(corners, base, last.tick - 1) != last.work - last.slope
}

pub proof fn same_heights_are_equal(a: Polyline, b: Polyline) {
  require a.end == b.end, every t in 0..=a.end { a.value(t) == b.value(t) }
  claim a == b

  prove a.value(0) == b.value(0) and a.value(a.end) == b.value(a.end)

  same_corners(a.corners, b.corners, a.base, a.end, a.top)
}

proof fn same_corners(a: [Corner], b: [Corner], base: Int, end: Int, top: Int) {
  require leads_to(a, base, end, top), leads_to(b, base, end, top)
  require every t in 0..=end { height(a, base, t) == height(b, base, t) }
  claim a == b
  decreases a.size

  if a.last() is some(x) and b.last() is some(y) {
    prove height(a, base, end - 1) == height(b, base, end - 1)

    // If one's last corner came later, it would bend there and the other wouldn't.
    bends_at_last(a, base, end, top)
    bends_at_last(b, base, end, top)

    (before_a, before_b) = (a[..a.size - 1], b[..b.size - 1])

    same_corners(before_a, before_b, base, x.tick, x.work)
  }
}
