import ./geometry { site_height, site_width }

fn penned(corners: [(Int, Int)], drawing: Drawing = Drawing {}) -> Stroke {
  var stroke = start(:blue, Point(corners[0].0, corners[0].1))
  for (x, y) in corners { follow(edit stroke, Point(x, y)) }
  finish(stroke, drawing)
}

test "a quick sweep is filled in with short steps" (a: Point, b: Point) {
  var stroke = start(:blue, a)
  draw_to(edit stroke, b)
  expect tip(stroke) == b
  for end in 1..stroke.points.size {
    expect stroke.points[end - 1].distance_to(stroke.points[end]) < 12.0
  }
}

test "a loop that nearly closes is closed, but a short dash is left alone" {
  expect tip(penned([(100, 100), (200, 100), (200, 200), (110, 120)])) == Point(100, 100)
  expect tip(penned([(100, 100), (200, 100), (200, 200), (110, 140)])) == Point(110, 140)
  expect tip(penned([(100, 100), (120, 100)])) == Point(120, 100)
}

test "an end snaps to the ground or to other ink, if it's near" {
  post = penned([(100, 12), (100, 200)])
  expect post.points[0] == Point(100, 0) and tip(post) == Point(100, 200)
  expect penned([(100, 20), (100, 200)]).points[0] == Point(100, 20)
  expect tip(penned([(300, 200), (110, 205)], Drawing { strokes: [post] })) == Point(100, 200)
}

test "an area covers whole bays, whichever way it's dragged" {
  expect area_between(Point(100, 70), Point(40, 5))
    == Box { left: 38, bottom: 0, right: 122, top: 90 }
  corner = Point(site_width, site_height)
  expect area_between(corner, corner) == Box { left: 1126, bottom: 614, right: 1146, top: 634 }
}
