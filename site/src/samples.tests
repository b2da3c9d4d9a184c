import ./planner { Plan }
import ./slow_checks/auditor { audit }
import ./slow_checks/engineer { inspect_plan }
import ./slow_checks/inspector { inspect }

test "every sample is propped all over, and passes inspection" {
  drawing = each(Sample.all).drawing()
  plan = Plan(drawing)
  expect plan.weak_spots == []
  expect plan.scaffold.pieces.count(piece => piece.kind == :prop) >= 3
  inspect(plan.scaffold)
  inspect_plan(plan)
  audit(plan.scaffold.pieces)
}

test "the first four samples get the pieces that they always have, and none on the ink" {
  (sample, size) =
    each((Sample.whale, 412), (Sample.tower, 113), (Sample.word, 698), (Sample.teapot, 409))
  pieces = Plan(sample.drawing()).scaffold.pieces
  expect pieces.size == size and pieces.all(it => it.kind is not :jack | :rope)
}

test "the boat uses both base jacks and rope ladders" {
  pieces = Plan(Sample.boat.drawing()).scaffold.pieces
  expect pieces.any(it => it.kind == :jack) and pieces.any(it => it.kind == :rope)
}
