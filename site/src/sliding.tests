import ./drawing { Drawing, Stroke }
import ./geometry { Box, Point }
import ./piece { Piece }
import ./plan { Plan }
import ./test_helpers/shapes { rectangle, stroke }
import ./test_helpers/sketches { all_of, checked, drawn }

fn leans_above(height: Int, plan: Plan) -> List<Int> {
  all_of(:prop, plan).filter(it => it.to.y > height).map(it => it.lean())
}

test "a box over a house gets a prop that doesn't lean like the other two" {
  plan = drawn([
    [(350, 0), (350, 200), (750, 200), (750, 0)],
    [(320, 200), (550, 360), (780, 200), (320, 200)],
    [(520, 480), (600, 480), (600, 540), (520, 540), (520, 480)],
  ])
  leans = leans_above(470, plan)
  expect plan.red_marks == [] and leans.size == 3 and leans[..2] == [1, 1] and leans[2] != 1
  expect all_of(:rope, plan) == []
}

// The bar is on two props that lean in from the left.
fn bar_over(floor: Stroke, areas: [Box] = []) -> Plan {
  drawing = Drawing { strokes: [stroke([(120, 60), (150, 60)]), floor], areas }
  leaning = [70, 85].map(x => Piece { kind: :prop, from: Point(x, 0), to: Point(x + 55, 55) })
  checked(Plan(drawing, earlier: leaning))
}

const block = rectangle(120, 0, 400, 20)

test "that prop stands on firm ink if need be" {
  plan = bar_over(block, areas: [Box { left: 38, bottom: 70, right: 410, top: 122 }])
  expect leans_above(50, plan) == [1, 1, 0] and all_of(:prop, plan)[2].from.y == 25
}

test "if no such prop can reach, there's no red mark" {
  roof = Box { left: 38, bottom: 70, right: 410, top: 122 }
  plan = bar_over(block, areas: [roof, Box { left: 116, bottom: 0, right: 410, top: 28 }])
  expect leans_above(50, plan) == [1, 1] and plan.red_marks == []
}

test "a part that reaches the ground can't slide" {
  expect leans_above(50, bar_over(stroke([(150, 60), (150, 0)]))) == [1, 1]
}
