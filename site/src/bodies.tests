import ./silhouette { cell_at }
import ./test_helpers/shapes { rectangle, stroke }

const cup = stroke([(100, 300), (200, 300), (200, 200), (100, 200)])

test "a cup on its side is one body, with two slices in a column through its mouth" {
  bodies = Bodies(Silhouette([cup, rectangle(400, 0, 440, 40)]))
  (lower, mouth, upper) =
    (cell_at(Point(150, 200)), cell_at(Point(150, 250)), cell_at(Point(150, 300)))
  expect bodies.list.map(body => (body.box.left, body.box.right)) == [(398, 442), (98, 202)]
  expect bodies.slice_at(mouth) is none and bodies.slice_at(lower) != bodies.slice_at(upper)
  expect bodies.has_open_drop(cell_at(Point(150, 198))) and not bodies.has_open_drop(upper)
}

test "the slices have every solid cell and no other" (a: Point, b: Point, c: Point) {
  silhouette = Silhouette([stroke([a, b, c, a].map(it => (Int(it.x), Int(it.y))))])
  bodies = Bodies(silhouette)
  expect every cell in 0..cell_count {
    silhouette.is_solid(cell) == (bodies.slice_at(cell) is not none)
  }
}
