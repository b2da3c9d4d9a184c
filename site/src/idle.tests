import test_tabs
import ./bays { Bay, built_bays }
import ./plan { Plan }
import ./project { Project }
import ./test_helpers/doodler { after }
import ./test_helpers/page { count_of, draw, open_empty, pictured_pieces, says, tally_column }
import ./test_helpers/shapes { piece }
import ./test_helpers/sketches { built_columns }

fn dot_in_the_sky() -> Plan { after(Plan.empty(), :pen, [(592, 400)]) }

test "a post up to a dot leaves no piece in the picture or the tally" with test_tabs {
  tab = open_empty()
  draw(tab, [(592, 400)])
  tab.click("Finish now")
  expect count_of(tab, ".piece") == 56
  draw(tab, [(592, 0), (592, 400)])
  expect says(tab) == "That stands by itself. Try something wilder."
  expect count_of(tab, ".piece") == 0
  expect tally_column(tab, 2) + tally_column(tab, 3) == List.filled(18, Text("0"))
}

test "a dot that's fenced off keeps its red mark and no tower, until Undo" with test_tabs {
  tab = open_empty()
  draw(tab, [(592, 400)])
  tab.click("Finish now")
  tower = Set.of(pictured_pieces(tab))
  tab.click("Keep clear")
  draw(tab, [(400, 240), (800, 480)])
  expect count_of(tab, ".weak-spot") == 1 and count_of(tab, ".piece") == 0
  tab.click("Undo")
  tab.click("Finish now")
  expect Set.of(pictured_pieces(tab)) == tower and tower.size == 56
}

test "a tower that loses its top has no pole sticking up from it" {
  plan = after(dot_in_the_sky(), :pen, [(608, 328)])
  leg = plan.scaffold.pieces.filter(it => it.kind == :upright and it.from.x == 576)
  expect plan.red_marks == [] and leg.map(it => it.to.y).max() == 320
}

test "a dot that's elsewhere leaves the first tower as it is" {
  first = dot_in_the_sky().scaffold.pieces
  second = after(dot_in_the_sky(), :pen, [(208, 240)]).scaffold.pieces
  expect first.size == 56 and second.size == 89 and second[..56] == first
}

test "a walkway doesn't keep a tower that ends under an area with nothing on it" {
  tower = after(Plan.empty(), :pen, [(400, 0), (560, 480), (660, 450), (500, 0)])
  plan = after(tower, :area, [(540, 200), (700, 260)])
  expect built_bays(tower.scaffold).has(Bay { column: 20, level: 0 })
  expect plan.red_marks == []
    and built_bays(plan.scaffold).keys().all(bay => bay.column != 20 or bay.level > 6)
  expect Plan(plan.scaffold.drawing, earlier: plan.scaffold.pieces) == plan
}

fn dots(places: [(Int, Int)]) -> Plan {
  var plan = Plan.empty()
  for place in places { plan = after(plan, :pen, [place]) }
  plan
}

// Keeping a dot's own bay clear takes its prop, and leaves no way to give it another.
fn fenced_off(plan: Plan, dot: (Int, Int)) -> Plan { after(plan, :area, [dot]) }

test "a prop that still touches ink stays, though the drawing could do without it" {
  first = dot_in_the_sky()
  held = after(first, :pen, [(630, 0), (630, 400), (592, 400)])
  expect Plan(held.scaffold.drawing).scaffold.pieces.all(it => it.from.y == 0)
  expect first.scaffold.pieces.all(it => held.scaffold.pieces.has(it))
}

test "when the middle one of three towers goes, the others are joined by a walkway" {
  three = dots([(336, 150), (400, 150), (464, 150)])
  expect built_columns(three.scaffold, 0) == [10, 12, 14]
  two = fenced_off(three, (400, 150))
  expect built_columns(two.scaffold, 0) == [10, 14]
  expect two.scaffold.pieces.has(piece(:ledger, 352, 96, 448, 96))
  expect two.scaffold.pieces.size == 2 * 19 + 4
}

test "a tower stays whole when the one that it shared a leg with goes" {
  plan = fenced_off(dots([(336, 400), (368, 240)]), (336, 400))
  expect built_columns(plan.scaffold, 0) == [11]
  expect plan.scaffold.pieces.size == dots([(368, 240)]).scaffold.pieces.size
}

test "a bridge keeps both of its piers while it has a load, and neither after that" {
  bridged = after(after(Plan.empty(), :area, [(400, 0), (520, 80)]), :pen, [(464, 215)])
  expect built_columns(bridged.scaffold, 0) == [11, 17]
  expect built_columns(after(bridged, :pen, [(900, 150)]).scaffold, 3)
    == [11, 12, 13, 14, 15, 16, 17, 28]
  expect fenced_off(bridged, (464, 215)).scaffold.pieces == []
}

// The area is inside the third lift. It takes the ladder there, and leaves the legs.
test "a tower with no prop stays as far as it's the only way to one" {
  plan = after(dots([(336, 280)]), :area, [(336, 80)])
  expect plan.red_marks == []
  expect built_columns(plan.scaffold, 0) == [10, 11] and built_columns(plan.scaffold, 3) == [10, 11]
  expect built_columns(plan.scaffold, 4) == [10]
}

test "a tower that was built up to a walkway keeps its share of that when the walkway goes" {
  walkway = piece(:ledger, 352, 96, 448, 96)
  three = dots([(336, 280), (464, 280), (400, 125)])
  expect three.scaffold.pieces.has(walkway)
  one = fenced_off(fenced_off(three, (336, 280)), (464, 280))
  expect built_columns(one.scaffold, 0) == [12]
    and one.scaffold.pieces.has(piece(:ledger, 384, 96, 416, 96))
}

// The tall tower's leg goes on past the top of the short one, whose ledger and prop it holds.
test "a prop stays up while the pole under it is changed for a shorter one" {
  both = dots([(336, 400), (368, 240)])
  var project = Project()
  project.follow(both)
  project.finish()
  project.follow(fenced_off(both, (336, 400)))
  expect project.standing.pieces.any(it => not both.scaffold.pieces.has(it))
  expect Set.of(project.standing.pieces) == Set.of(project.plan.scaffold.pieces)
  expect not project.crew.has_work()
}
