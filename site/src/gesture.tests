import ./test_helpers/shapes { stroke }

fn dragged(drawing: Drawing, tool: Tool, from: Point, to: Point) -> Drawing {
  var gesture = Gesture(tool, :red, from, drawing), changed = copy drawing
  gesture.move_to(to, drawing)
  gesture.apply(edit changed)
  changed
}

test "one sweep of the eraser takes each stroke that it crosses, and no other" {
  posts = [100, 200, 300, 400].map(x => stroke([(x, 100), (x, 200)]))
  left = dragged(Drawing { strokes: posts }, :eraser, Point(350, 150), Point(150, 150))
  expect left.strokes == [posts[0], posts[3]]
}

test "the eraser takes the ink in an area before the area" {
  (inside, corner) = (Point(100, 100), Point(20, 20))
  dotted = Drawing { strokes: [stroke([(100, 100), (100, 100)])] }
  marked = dragged(dotted, :area, corner, Point(200, 200))
  once = dragged(marked, :eraser, inside, inside)
  expect once == Drawing { areas: marked.areas } and once.areas.size == 1
  expect dragged(once, :eraser, inside, inside).is_empty()
}

test "marking the same area again changes nothing" {
  marked = dragged(Drawing {}, :area, Point(20, 20), Point(200, 200))
  expect dragged(marked, :area, Point(201, 201), Point(21, 21)) == marked
}
