import test_tabs { css, wait }
import ./bays { Bay, built_bays }
import ./doodler { Sweep }
import ./geometry { Point }
import ./gesture { Tool }
import ./page_helpers { count_of, draw, open_empty, pictured_pieces, tally_column }
import ./planner { Plan }

fn after(plan: Plan, tool: Tool, path: [(Int, Int)]) -> Plan {
  sweep = Sweep { tool, path: path.map(((x, y)) => Point(x, y)) }
  sweep.gesture(plan.scaffold.drawing).revise(plan) else panic("that should change the drawing")
}

fn dot_in_the_sky() -> Plan { after(Plan.empty(), :pen, [(592, 400)]) }

test "a post up to a dot leaves no piece in the picture or the tally" with test_tabs {
  tab = open_empty()
  draw(tab, [(592, 400)])
  tab.click("Finish now")
  expect count_of(tab, ".piece") == 56
  draw(tab, [(592, 0), (592, 400)])
  expect tab.texts(css(".report")) == ["That stands by itself. Try something wilder."]
  expect count_of(tab, ".piece") == 0
  expect tally_column(tab, 2) + tally_column(tab, 3) == List.filled(14, Text("0"))
}

test "a dot that's fenced off keeps its red mark and no tower, until Undo" with test_tabs {
  tab = open_empty()
  draw(tab, [(592, 400)])
  tab.click("Finish now")
  tower = Set.of(pictured_pieces(tab))
  tab.click("Keep clear")
  draw(tab, [(400, 240), (800, 480)])
  expect count_of(tab, ".weak-spot") == 1 and count_of(tab, ".piece") == 0
  tab.click("Undo")
  tab.click("Finish now")
  expect Set.of(pictured_pieces(tab)) == tower and tower.size == 56
}

test "a tower that loses its top has no pole sticking up from it" {
  plan = after(dot_in_the_sky(), :pen, [(608, 328)])
  leg = plan.scaffold.pieces.filter(it => it.kind == :upright and it.from.x == 576)
  expect plan.weak_spots == [] and leg.map(it => it.to.y).max() == 320
}

test "a dot that's elsewhere leaves the first tower as it is" {
  first = dot_in_the_sky().scaffold.pieces
  second = after(dot_in_the_sky(), :pen, [(208, 240)]).scaffold.pieces
  expect first.size == 56 and second.size == 89 and second[..56] == first
}

test "a walkway doesn't keep a tower that ends under an area with nothing on it" {
  tower = after(Plan.empty(), :pen, [(400, 0), (560, 480), (660, 450), (500, 0)])
  plan = after(tower, :clearing, [(540, 200), (700, 260)])
  expect built_bays(tower.scaffold).has(Bay { column: 20, level: 0 })
  expect plan.weak_spots == []
    and built_bays(plan.scaffold).keys().all(bay => bay.column != 20 or bay.level > 6)
  expect Plan(plan.scaffold.drawing, earlier: plan.scaffold.pieces) == plan
}
