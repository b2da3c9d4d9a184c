import ./plan { Plan }
import ./slow_checks/auditor { audit }
import ./slow_checks/engineer { inspect_plan }
import ./slow_checks/inspector { inspect }

test "every example is propped all over, and passes inspection" {
  drawing = each(Example.all).drawing()
  plan = Plan(drawing)
  expect plan.red_marks == []
  expect plan.scaffold.pieces.count(piece => piece.kind == :prop) >= 3
  inspect(plan.scaffold)
  inspect_plan(plan)
  audit(plan.scaffold.pieces)
}

test "the first four examples get the pieces that they always have, and none on the ink" {
  (example, size) =
    each((Example.whale, 412), (Example.tower, 113), (Example.word, 698), (Example.teapot, 409))
  pieces = Plan(example.drawing()).scaffold.pieces
  expect pieces.size == size and pieces.all(it => it.kind is not :jack | :rope)
}

test "the boat uses both base jacks and rope ladders" {
  pieces = Plan(Example.boat.drawing()).scaffold.pieces
  expect pieces.any(it => it.kind == :jack) and pieces.any(it => it.kind == :rope)
}
