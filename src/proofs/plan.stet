part of plan

proof fn corner_is_inside(f: Repeating, from: Int, to: Int, first: Int, last: Int, corner: Int) {
  require from < to, f.line.run_has(first, from), f.line.run_has(last, to - 1)
  claim first <= last
  claim if first < corner <= last { from < f.line.corners[corner].tick < to }

  if last < first { polyline.corners_are_in_order(f.line, last, first) }
  if first < corner <= last {
    polyline.corners_are_in_order(f.line, first, corner)
    polyline.run_is_straight(f.line, corner)
    if corner < last { polyline.corners_are_in_order(f.line, corner, last) }
  }
}
