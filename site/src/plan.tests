import random
import ./bays { built_bays }
import ./drawing { Stroke, pen_radius }
import ./geometry { Box, bay_size, site_height, site_width }
import ./pen
import ./project { Project }
import ./slow_checks/auditor { audit, on_poles }
import ./slow_checks/engineer { inspect_plan, inspect_standing }
import ./slow_checks/inspector { cut_off_decks, inspect }
import ./test_helpers/doodler { any_sweep, landscape, scribble, sweep_at }
import ./test_helpers/shapes { piece, rectangle, stroke }
import ./test_helpers/sketches { all_of }

fn plan_of(strokes: [Stroke], areas: [Box] = []) -> Plan { Plan(Drawing { strokes, areas }) }

const slab = rectangle(300, 210, 600, 260)

test "a drawing that stands by itself gets no scaffolding" {
  expect plan_of([]).scaffold.pieces.is_empty()
  expect plan_of([rectangle(100, 0, 200, 400)]).scaffold.pieces.is_empty()
}

test "a floating slab is propped all along its underside, by props that touch it" {
  plan = plan_of([slab])
  expect plan.red_marks.is_empty()
  expect all_of(:prop, plan).all(prop => prop.to.y == 210 - pen_radius - 1)
  for x in 300..=600 {
    expect all_of(:prop, plan).any(prop => (prop.to.x - x).abs() <= 2 * bay_size)
  }
}

test "something just off the ground is propped from the ground" {
  plan = plan_of([rectangle(300, 24, 400, 60)])
  expect plan.red_marks.is_empty()
  expect plan.scaffold.pieces.all(it => it.kind == :prop and it.from.y == 0)
}

test "a dot is propped wherever it is" {
  (x, y) = (each(0, 13, 575, 576, site_width), each(20, 333, site_height))
  plan = plan_of([stroke([(x, y), (x, y)])])
  expect plan.red_marks.is_empty() and all_of(:prop, plan).size == 1
}

test "a slab over an area is propped from a bridge" {
  plan = plan_of([slab], areas: [Box { left: 262, bottom: 0, right: 634, top: 90 }])
  expect plan.red_marks.is_empty()
  feet = plan.scaffold.pieces.filter(it => it.kind == :upright and it.from.y == 0)
  expect feet.map(it => it.from.x).sorted() == [224, 256, 640, 672]
}

test "even a narrow area under the load is bridged" {
  ball = rectangle(380, 300, 480, 380)
  plan = plan_of([ball], areas: [Box { left: 358, bottom: 0, right: 506, top: 90 }])
  expect plan.scaffold.pieces.count(it => it.kind == :deck and it.from.y == 96) == 7
}

test "a lopsided letter gets a few props, and not a heap of them in its corner" {
  plan = plan_of([stroke([(316, 490), (308, 310), (410, 304)])])
  expect plan.red_marks.is_empty() and all_of(:prop, plan).size <= 3
}

test "an overhang that can't be reached is pointed out, and nothing is built for it" {
  plan = plan_of([slab], areas: [Box { left: 0, bottom: 0, right: site_width, top: 58 }])
  expect plan.scaffold.pieces.is_empty() and not plan.red_marks.is_empty()
}

test "a beam that a narrow area is marked across is carried from each side of it" {
  beam = stroke([(200, 206), (700, 206)])
  fence = Box { left: 390, bottom: 0, right: 474, top: 218 }
  first = plan_of([beam]).scaffold.pieces
  expect Plan(Drawing { strokes: [beam], areas: [fence] }, earlier: first).red_marks == []
}

test "a slab with one half fenced off is saved by a prop under its middle" {
  fence = Box { left: 198, bottom: 0, right: 346, top: 314 }
  plan = plan_of([rectangle(300, 210, 400, 260)], areas: [fence])
  expect plan.red_marks == [] and all_of(:prop, plan).any(prop => prop.to.x <= 358)
}

test "a loose end whose prop goes to its neighbor still gets one of its own" {
  plan = plan_of([stroke([(0, 39), (0, 120), (60, 120), (160, 41), (32, 41)])])
  expect plan.red_marks == [] and all_of(:prop, plan).any(prop => prop.to.x < 8)
}

test "a prop that an area stops just short of the ink doesn't count as holding it" {
  plan = plan_of([stroke([(330, 206), (370, 206)])], areas: [
    Box { left: 262, bottom: 198, right: 442, top: 250 },
  ])
  expect all_of(:prop, plan) == [] and not plan.red_marks.is_empty()
}

test "a leaning prop isn't laid over a brace" {
  plan = plan_of([stroke([(340, 80), (330, 190)]), stroke([(320, 270), (330, 270)])].map(retraced))
  for prop in all_of(:prop, plan) {
    lean = (prop.to.x - prop.from.x).clamp(-1, 1)
    corner = Point(prop.from.x + lean * bay_size, prop.from.y + bay_size)
    braces = plan.scaffold.pieces.filter(it => it.kind == :brace)
    expect braces.filter(it => [it.from, it.to] == [prop.from, corner]) == []
  }

  expect plan.red_marks == []
}

test "a saved prop that falls short is replaced by one that doesn't" {
  plan = Plan(Drawing { strokes: [stroke([(336, 50), (336, 50)])] }, earlier: [
    piece(:prop, 336, 0, 336, 41),
  ])
  expect all_of(:prop, plan).map(prop => prop.to.y) == [45] and plan.red_marks == []
}

test "a new stroke extends the scaffolding that's there" {
  first = plan_of([slab]).scaffold.pieces
  second = Plan(Drawing { strokes: [slab, rectangle(420, 400, 480, 440)] }, earlier: first)
  expect second.scaffold.pieces[..first.size] == first
  expect second.red_marks.is_empty()
  expect all_of(:prop, second).any(prop => prop.to.y > 380)
}

test "a stroke through the scaffolding has it rebuilt round the new ink" {
  first = plan_of([slab]).scaffold.pieces
  second = Plan(Drawing { strokes: [slab, stroke([(280, 100), (620, 100)])] }, earlier: first)
  expect not first.all(it => second.scaffold.pieces.has(it))
  expect second.red_marks.is_empty()
}

test "a tower that loses a leg keeps no braces or ladders that lead nowhere" {
  dot = stroke([(336, 150), (336, 150)])
  first = plan_of([dot]).scaffold.pieces
  fence = Box { left: 340, bottom: 70, right: site_width, top: site_height }
  var stump = Scaffold(Drawing { areas: [fence] })
  stump.salvage(first)
  clear_stubs(edit stump)
  second = stump.pieces
  expect second.count(it => it.kind == :brace) == 2 and second.count(it => it.kind == :ladder) == 2

  // With no prop to carry, the rest comes down too.
  expect Plan(stump.drawing, earlier: first).scaffold.pieces == []
}

type Mark = line(Point, Point, Point) | block(Point, Point) | area(Point, Point)

fn add_mark(edit drawing: Drawing, mark: Mark) {
  match mark {
    :line(a, b, c) => drawing.strokes.push(Stroke { ink: :red, points: [a, b, c] })
    :block(a, b) => drawing.strokes.push(rectangle(a.x, a.y, b.x, b.y))
    :area(a, b) => drawing.areas.push(Box.around(a, b))
  }
}

test "any doodle passes inspection, after each of its marks" (marks: [Mark; 4]) {
  set_time_limit(120s)
  var drawing = Drawing {}, pieces = List<Piece>()
  for mark in marks {
    add_mark(edit drawing, mark)
    plan = Plan(drawing, earlier: pieces)
    pieces = plan.scaffold.pieces
    inspect(plan.scaffold)
    inspect_standing(pieces, drawing, plan.scaffold.fill_boxes, plan.red_marks)
    audit(pieces)
  }
}

// Pieces keep well away from one long slanting step, so a prop may not get under it. The pen never
// makes such a step.
test "any doodle that's drawn with the pen is propped wherever that's easy" (marks: [Mark; 4]) {
  set_time_limit(120s)
  var drawing = Drawing {}, plan = Plan.empty()
  for mark in marks {
    add_mark(edit drawing, mark)
    plan = Plan(
      Drawing { ..drawing, strokes: drawing.strokes.map(retraced) },
      earlier: plan.scaffold.pieces,
    )
    inspect_plan(plan)
    audit(plan.scaffold.pieces)
  }
}

test "a plan that was saved with any of its pieces missing is made good" (
  marks: [Mark; 3],
  kept: u8,
) {
  set_time_limit(120s)
  var drawing = Drawing {}
  for mark in marks { add_mark(edit drawing, mark) }
  drawing.strokes = drawing.strokes.map(retraced)
  pieces = Plan(drawing).scaffold.pieces
  plan = Plan(drawing, earlier: pieces[..pieces.size * kept / 256])
  inspect_plan(plan)
  audit(plan.scaffold.pieces)
}

test "a saved plan that's off the grid, as only an editor could leave it, is made good too" {
  set_time_limit(120s)
  var rng = random.new(each(0..20))
  plan = scribble(rng.below(1000)).revise(Plan.empty()) else return
  shift = rng.between(1, 31)
  moved = plan.scaffold.pieces
    .filter(it => max(it.from.x, it.to.x) + shift <= site_width)
    .map(it => {
      Piece { ..it, from: Point(it.from.x + shift, it.from.y), to: Point(it.to.x + shift, it.to.y) }
    })

  strokes = plan.scaffold.drawing.strokes.map(line => {
    Stroke { ..line, points: line.points.map(point => Point(point.x + shift, point.y)) }
  })

  loaded = Plan(Drawing { strokes }, earlier: moved)
  inspect(loaded.scaffold)
  inspect_standing(
    loaded.scaffold.pieces,
    Drawing { strokes },
    loaded.scaffold.fill_boxes,
    loaded.red_marks,
  )
}

// What a change leaves of the earlier pieces, before anything is added or found to be idle.
fn spared(plan: Plan, earlier: [Piece]) -> Scaffold {
  var scaffold = Scaffold(plan.scaffold.drawing, fill_boxes: plan.scaffold.fill_boxes)
  restore(edit scaffold, earlier)
  scaffold
}

// The plan as it would be if nothing came down for being idle.
fn with_nothing_taken_down(plan: Plan, earlier: [Piece]) -> (List<Piece>, List<Point>) {
  var planner = Planner(spared(plan, earlier))
  add_props(edit planner)
  (planner.scaffold.pieces, planner.balance.red_marks())
}

fn audit_change(earlier: [Piece], plan: Plan) {
  pieces = plan.scaffold.pieces
  (whole, marks) = with_nothing_taken_down(plan, earlier)
  inspect(plan.scaffold)
  audit(pieces)
  expect every i, piece in pieces { is_within_reach(piece, pieces[..i]) }
  expect Plan(plan.scaffold.drawing, earlier: pieces) == plan

  // Every prop stays, and the marks can only change if there's room for one more.
  props = whole.filter(it => it.kind == :prop)
  expect props.filter(prop => not pieces.has(prop)) == []
  expect plan.red_marks == marks or (all_of(:prop, plan).size > props.size)

  // A bay that stays and had all four sides keeps them.
  (had, has) = (on_poles(whole), on_poles(pieces))
  centers = built_bays(plan.scaffold).keys().map(bay => bay.center())
  for at in centers {
    sides = [(-16, 0), (16, 0), (0, 16), (0, -16)].map(((x, y)) => Point(at.x + x, at.y + y))
    if sides.all(it => it.y == 0 or had.has(it)) {
      expect sides.filter(it => it.y > 0 and not has.has(it)) == []
    }
  }

  // It keeps its deck too, unless there's no way to that any more.
  lost = whole.filter(it => it.kind is :deck | :ladder and not pieces.any(kept => kept.doubles(it)))
  floors = lost.filter(it => it.kind == :deck and centers.has(Point(it.middle().x, it.from.y + 16)))
  expect cut_off_decks(pieces + floors + lost.filter(it => it.kind == :ladder)) == floors
}

fn damage(seed: Int, landscapes: Int = 0) {
  var rng = random.new(seed), plan = Plan.empty(), project = Project()
  for turn in 0..12 {
    (drawing, earlier) = (copy plan.scaffold.drawing, copy plan.scaffold.pieces)
    sweep = if turn < landscapes {
      landscape(edit rng)
    } else if turn < 3 or rng.chance(0.3) {
      any_sweep(edit rng, drawing)
    } else {
      sweep_at(edit rng, earlier)
    }

    if sweep.tool == :eraser { continue }
    plan = sweep.revise(plan) else continue
    audit_change(earlier, plan)

    // A prop that stays isn't taken down and put back, unless the old work moves onto new bays.
    project.follow(plan)
    left = spared(plan, earlier)
    (old_bays, bays) = (built_bays(left), built_bays(plan.scaffold))
    if not bays.keys().any(bay => not old_bays.has(bay) and old_bays.has(bay.moved(0, 1))) {
      expect left.pieces.filter(it => it.kind == :prop and not project.standing.pieces.has(it))
        == []
    }

    project.finish()
  }
}

test "however the scaffolding is cut, what's idle comes down, and no prop or bay that's in use" {
  set_time_limit(120s)
  damage(each(0..30))
}

test "the same goes for scaffolding on the ink" {
  set_time_limit(120s)
  damage(each(0..8), landscapes: 2)
}

// A part only gives way 6 m from what holds it. So a beam or a slab can cross 9 m that no prop may
// enter, and its end can stick 4.5 m into such a place.
test "whatever can be carried from outside an area stands, in any order of drawing" (seed: u32) {
  set_time_limit(120s)
  var rng = random.new(seed)
  (left, bays) = (rng.between(8, 20) * bay_size, rng.between(3, 5))
  fence = pen.area_between(Point(left, 0), Point(left + (bays - 1) * bay_size, site_height))
  start = fence.left - rng.between(130, 250)
  end = if rng.chance(0.5) {
    fence.right + rng.between(100, 250)
  } else {
    fence.left + rng.between(40, 72)
  }

  (y, rise, thickness) = (rng.between(200, 400), rng.between(-100, 100), rng.below(2) * 40)
  shape = stroke([
    (start, y),
    (end, y + rise),
    (end, y + rise + thickness),
    (start, y + thickness),
    (start, y),
  ])
  drawing = Drawing { strokes: [retraced(shape)], areas: [fence] }
  expect Plan(drawing).red_marks == []
  expect Plan(drawing, earlier: plan_of(drawing.strokes).scaffold.pieces).red_marks == []
}

fn retraced(line: Stroke) -> Stroke {
  var traced = pen.start(line.ink, line.points[0])
  for point in line.points { pen.draw_to(edit traced, point) }
  traced
}
