import ./drawing { Drawing }
import ./geometry { Point }
import ./silhouette { cell_at }
import ./test_helpers/shapes { piece, rectangle, stroke }

// A dot over a block that stands by itself.
const dot_over_block = Drawing {
  strokes: [rectangle(100, 0, 300, 100), stroke([(200, 150), (200, 150)])],
}

const rope = piece(:rope, 180, 0, 180, 104)

fn up_to(height: Int) -> Propping {
  Propping { prop: piece(:prop, 200, 105, 200, height), held: cell_at(Point(198, 150)), base: :ink }
}

test "a prop that goes up is in both the scaffold and the balance" {
  var planner = Planner(Scaffold(dot_over_block))
  expect planner.put_up_on_ink(up_to(145), [rope], [], Set())
  expect planner.scaffold.pieces == [rope, up_to(145).prop]
  expect planner.balance == planner.scaffold.balance() and planner.balance.red_marks() == []
}

test "a prop on ink that falls short, or that nobody can get to, leaves nothing behind" {
  before = Planner(Scaffold(dot_over_block))
  var planner = copy before
  expect not planner.put_up_on_ink(up_to(130), [rope], [], Set()) and planner == before
  expect not planner.put_up_on_ink(up_to(145), [], [], Set()) and planner == before
}
