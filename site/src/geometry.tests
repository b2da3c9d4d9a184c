fn line(x1: Int, y1: Int, x2: Int, y2: Int) -> Segment {
  Segment { from: Point(x1, y1), to: Point(x2, y2) }
}

test "segments that cross, touch or come too close aren't apart" {
  expect not line(0, 0, 40, 40).keeps_from(line(0, 40, 40, 0), 1)
  expect not line(0, 0, 40, 0).keeps_from(line(40, 0, 80, 0), 1)
  expect not line(10, 0, 10, 40).keeps_from(line(15, 0, 15, 40), 6)
  expect line(10, 0, 10, 40).keeps_from(line(16, 0, 16, 40), 6)
}

test "parallel diagonals are apart, though the boxes round them overlap" {
  expect line(0, 0, 40, 40).keeps_from(line(9, 0, 49, 40), 6)
  expect not line(0, 0, 40, 40).keeps_from(line(8, 0, 48, 40), 6)
}

test "a foot can get as close to a slope as to a level line" {
  slope = line(0, 0, 120, 50)
  expect not line(60, 31, 60, 90).keeps_from(slope, 5)
  expect line(60, 31, 60, 90).starts_clear_of(slope, 5)
  expect not line(60, 30, 60, 90).starts_clear_of(slope, 5)
  expect not line(60, 9, 60, 90).starts_clear_of(slope, 5)
}

test "a segment may pass a box's corner, but not cut it or lie inside" {
  box = Box { left: 20, bottom: 20, right: 60, top: 60 }
  expect line(0, 30, 30, 0).keeps_out_of(box, 2)
  expect not line(0, 50, 50, 0).keeps_out_of(box, 2)
  expect not line(30, 30, 40, 40).keeps_out_of(box, 2)
}

test "a segment comes near a point beside it, or off either end" {
  slope = line(100, 100, 140, 130)
  for near in [Point(117, 119), Point(96, 97), Point(145, 130)] {
    expect slope.comes_near(near, 5) and not slope.comes_near(near, 4)
  }

  expect line(9, 9, 9, 9).comes_near(Point(12, 13), 5)
    and not line(9, 9, 9, 9).comes_near(Point(12, 14), 5)
}

expect Point(-5, 9000) == Point { x: 0, y: site_height }
