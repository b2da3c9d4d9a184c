import ./geometry { Box }
import ./test_helpers/shapes { drawing_of, piece }

fn dot_at(x: Int) -> Sheet { Sheet { drawing: drawing_of([(x, 200), (x, 200)]) } }

fn shelf_of(dots: [Int]) -> Shelf {
  var shelf = Shelf()
  for x in dots { shelf.put_on_top(dot_at(x)) }
  shelf
}

test "a sixth sheet pushes out the oldest, and one that's there already only moves to the top" {
  expect shelf_of([1, 2, 3, 4, 5, 6]).sheets == [6, 5, 4, 3, 2].map(dot_at)
  expect shelf_of([1, 2, 3, 4, 5, 3, 3, 4]).sheets == [4, 3, 5, 2, 1].map(dot_at)
}

test "a drawing that's put away again keeps the scaffolding that it had last" {
  propped = Sheet { ..dot_at(1), pieces: [piece(:upright, 32, 0, 32, 32)] }
  var shelf = shelf_of([1, 2])
  shelf.put_on_top(propped)
  expect shelf.sheets == [propped, dot_at(2)]
}

test "a sheet that's missing takes the open one's place if it needs one, and else the oldest's" {
  (count, added, open, expected) = each(
    (5, 9, 3, [9, 5, 4, 2, 1]),
    (5, 9, 8, [9, 5, 4, 3, 2]),
    (4, 9, 3, [9, 4, 3, 2, 1]),
    (5, 2, 3, [5, 4, 3, 2, 1]),
  )
  var shelf = shelf_of([1, 2, 3, 4, 5][..count])
  shelf.put_if_missing(dot_at(added), dot_at(open).drawing)
  expect shelf.sheets == expected.map(dot_at)
}

test "anything is worth keeping but an empty sheet or an unchanged example" {
  area = Box { left: 6, bottom: 0, right: 26, top: 26 }
  example = each(:whale, :tower, :word, Example.teapot).drawing()
  expect not is_worth_keeping(Drawing {}) and not is_worth_keeping(example)
  expect is_worth_keeping(Drawing { areas: [area] })
  expect is_worth_keeping(Drawing { ..example, areas: example.areas + [area] })
  expect is_worth_keeping(Drawing { ..example, strokes: example.strokes[1..] })
}

test "a shelf reads back as it was written" (drawings: List<Drawing>) {
  var shelf = Shelf()
  for drawing in drawings { shelf.put_on_top(Sheet { drawing }) }
  expect Shelf.from_lines(shelf.to_lines()) == shelf
}

test "a sheet that can't be read is left out, and the others aren't" {
  text = shelf_of([100, 300, 500]).to_lines()
  damaged = text.replace(`"x":300`, each(`"x":-1`, `"x":"`, "\n", "}]"))
  expect Shelf.from_lines(damaged) == shelf_of([100, 500])
}
