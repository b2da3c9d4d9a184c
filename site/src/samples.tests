import ./auditor { audit }
import ./engineer { inspect_plan }
import ./inspector { inspect }
import ./planner { Plan }

test "every sample is propped all over, and passes inspection" {
  drawing = each(:whale, :tower, :word, Sample.teapot).drawing()
  plan = Plan(drawing)
  expect plan.weak_spots == []
  expect plan.scaffold.pieces.count(piece => piece.kind == :prop) >= 3
  inspect(plan.scaffold)
  inspect_plan(plan)
  audit(plan.scaffold.pieces)
}
