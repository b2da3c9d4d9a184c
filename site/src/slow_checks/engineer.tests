// A slow, plain check that a drawing would stand on its props, which shares no code with Balance.
// It only objects to what would clearly fall, since the page works in cells of 25 cm.
import ../drawing { Drawing, pen_radius }
import ../geometry { Box, Point }
import ../piece { Piece }
import ../plan { Plan }
import ../silhouette { Silhouette }
import ../test_helpers/shapes { in_helium, rectangle, stroke }
import ./survey { Survey, beside, distance_to_line, peg_at, peg_count, pegs_in, point_of, spacing }

// Ink holds on to whatever is this near to its middle.
const grip = 7.0

// A part clearly falls if it juts out 7 m from what holds it, or its weight is 1 m outside that.
const breaking_span = 112
const tipping_distance = 16

// One red mark stands for the 8 m on each side of it. The rest allows for the cells.
const mark_range = 128 + 8

// The drawing and its fills as they would be if the helium weren't there. No picture shows those
// fills, so they're put past the survey here.
pub fn without_helium(drawing: Drawing, fills: [Box]) -> (Drawing, List<Box>) {
  strokes = drawing.strokes.filter(line => not line.is_helium)
  if strokes == drawing.strokes { return (drawing, fills) }
  heavy_fills = Silhouette(strokes).fills().map(fill => fill.box)
  survey = Survey(strokes, heavy_fills)
  expect survey.missed_fill(survey.insides()) is none and survey.spilled_fill() is none
  (Drawing { ..drawing, strokes }, heavy_fills)
}

// Helium may lie right on top of other ink, where it's in the way of a prop's tip or its foot.
const helium_margin = 8

fn boxes_round_helium(drawing: Drawing) -> List<Box> {
  drawing.strokes.filter(line => line.is_helium).flat_map(line => {
    List.filled_by(
      line.points.size - 1,
      i => Box.around(line.points[i], line.points[i + 1]).grown_by(helium_margin),
    )
  })
}

// The plan would stand but for its marks, and nothing's marked that's easy to prop.
pub fn inspect_plan(plan: Plan) {
  (drawing, fills) = (plan.scaffold.drawing, plan.fills.map(fill => fill.box))
  inspect_standing(plan.scaffold.pieces, drawing, fills, plan.red_marks)

  (heavy, heavy_fills) = without_helium(drawing, fills)
  helium = boxes_round_helium(drawing) + fills.filter(fill => not heavy_fills.has(fill))
  (survey, pieces) = (Survey(heavy.strokes, heavy_fills), plan.scaffold.pieces)
  in_the_way = drawing.areas + helium
  expect plan.red_marks.filter(mark => has_easy_prop(mark, survey, in_the_way)) == []
  expect easy_from_ink(plan.red_marks, pieces, survey, drawing.areas, helium: helium) == []
  expect easily_stopped_slide(pieces, survey, in_the_way) is none
}

// Leaving out the helium, every prop touches ink, all that would fall is marked, and every mark is
// on the drawing.
pub fn inspect_standing(pieces: [Piece], drawing: Drawing, fills: [Box], marks: [Point]) {
  props = pieces.filter(it => it.kind == :prop)
  (heavy, heavy_fills) = without_helium(drawing, fills)
  expect props.filter(prop => not touches_ink(prop, heavy)) == []

  survey = Survey(heavy.strokes, heavy_fills)
  expect unmarked_fall(survey, props, marks) is none
  expect marks.filter(mark => not is_solid(survey, peg_at(mark))) == []
}

fn touches_ink(prop: Piece, drawing: Drawing) -> Bool {
  drawing.strokes.any(line => any i in 1..line.points.size {
    distance_to_line(prop.to, line.points[i - 1], line.points[i]) <= grip
  })
}

fn is_solid(survey: Survey, peg: Int, radius: F64 = grip) -> Bool {
  survey.to_ink[peg] <= radius or survey.is_filled[peg]
}

// The pegs of each body that hangs together.
fn bodies(survey: Survey, radius: F64 = grip) -> List<Set<Int>> {
  var found = List<Set<Int>>(), is_seen = List.filled(peg_count, false)
  for start in 0..peg_count {
    if is_seen[start] or not is_solid(survey, start, radius: radius) { continue }
    var body = Set<Int>(), ahead: List<Int> = [start]
    while ahead.pop() is some(peg) {
      if is_seen[peg] or not is_solid(survey, peg, radius: radius) { continue }
      is_seen[peg] = true
      body.add(peg)
      ahead.extend(beside(peg))
    }

    found.push(body)
  }

  found
}

// A point of the drawing that would fall and has no red mark, if there's one.
fn unmarked_fall(survey: Survey, props: [Piece], marks: [Point]) -> Point? {
  for body in bodies(survey) {
    held = held_pegs(body, props)
    own_marks = marks.filter(mark => body.has(peg_at(mark)))
    if own_marks.is_empty() and tips(body, held, survey) { return point_of(body.key_at(0)) }
    for point in out_of_span(body, held) {
      if own_marks.all(mark => (mark.x - point.x).abs() > mark_range) { return point }
    }
  }

  none
}

fn held_pegs(body: Set<Int>, props: [Piece], margin: Int = spacing) -> List<Int> {
  heads = props.flat_map(prop => pegs_in(Box.around(prop.to, prop.to), margin: margin))
  body.keys().filter(peg => point_of(peg).y == 0) + heads.filter(peg => body.has(peg))
}

fn tips(body: Set<Int>, held: [Int], survey: Survey, allowance: Int = tipping_distance) -> Bool {
  heavy = body.keys().filter(peg => survey.to_ink[peg] <= F64(pen_radius) or survey.is_filled[peg])
  center = heavy.sum(peg => point_of(peg).x) / heavy.size
  held.all(peg => point_of(peg).x < center - allowance)
    or held.all(peg => point_of(peg).x > center + allowance)
}

// The points that are too far sideways from what's held. Going up or down through a body is free.
fn out_of_span(body: Set<Int>, held: [Int], span: Int = breaking_span) -> List<Point> {
  var safe = Set<Int>(), ahead: List<Int> = held
  for _ in 0..=span by spacing {
    var further = List<Int>()
    while ahead.pop() is some(peg) {
      if not body.has(peg) or not safe.add(peg) { continue }
      further.extend(beside(peg)[..2])
      ahead.extend(beside(peg)[2..])
    }

    ahead = further
  }

  body.keys().filter(peg => not safe.has(peg)).map(point_of)
}

// Strokes that barely touch or barely miss may count either way. So the drawing is taken apart into
// bodies twice, with a pen that's a little too wide and one that's a little too narrow.
fn readings(survey: Survey) -> List<List<Set<Int>>> {
  [bodies(survey), bodies(survey, radius: 3.0)]
}

// Whether a body at the point is firm on the ground and these props, by the limits that are given.
fn is_firm(
  point: Point,
  reading: [Set<Int>],
  props: [Piece],
  survey: Survey,
  limits: (Int, Int),
) -> Bool {
  near = pegs_in(Box.around(point, point), margin: 6)
  reading.filter(body => near.any(peg => body.has(peg))).any(body => {
    held = held_pegs(body, props, margin: 6)
    sagging = Set.of(out_of_span(body, held, span: limits.0))
    not tips(body, held, survey, allowance: limits.1)
      and near.any(peg => body.has(peg) and not sagging.has(point_of(peg)))
  })
}

// Those of the pieces on ink that were fixed while it would clearly still fall, tip or sag.
pub fn on_weak_ink(
  on_ink: [Piece],
  pieces: [Piece],
  drawing: Drawing,
  fills: [Box],
) -> List<Piece> {
  if on_ink.is_empty() { return [] }
  survey = Survey(drawing.strokes, fills)
  both = readings(survey)
  on_ink.filter(fixed => {
    earlier = pieces[..pieces.find(fixed) else panic("it's one of the pieces")]
    props = earlier.filter(it => it.kind == :prop)
    end = if fixed.kind == :rope { fixed.to } else { fixed.from }
    not both.any(reading => is_firm(end, reading, props, survey, (breaking_span, tipping_distance)))
  })
}

// The marks over ink that's clearly firm and not steep, with plenty of room for an upright prop on
// that ink or on a plain tower, and for a rope ladder from the ground, which may pass the helium.
fn easy_from_ink(
  marks: [Point],
  pieces: [Piece],
  survey: Survey,
  areas: [Box],
  helium: [Box] = [],
) -> List<Point> {
  if marks.is_empty() { return [] }
  in_the_way = areas + helium
  (both, props) = (readings(survey), pieces.filter(it => it.kind == :prop))
  marks.filter(mark => {
    has_way_up =
      areas.all(area => area.left > mark.x + 48 or area.right < mark.x - 48 or area.bottom > mark.y)
    has_way_up
      and [feet_of_prop(mark, survey, in_the_way), feet_of_tower(mark, survey, in_the_way)].any(
        feet => feet is some(all_feet)
          and all_feet.all(
            foot => both.all(reading => is_firm(foot, reading, props, survey, (72, 0)))
          )
      )
  })
}

// A place where an upright prop would easily reach a floating body whose props all lean one way.
fn easily_stopped_slide(pieces: [Piece], survey: Survey, areas: [Box]) -> Point? {
  props = pieces.filter(it => it.kind == :prop)
  if props.count(it => it.from.x != it.to.x) < 2 { return none }
  both = readings(survey)
  for body in both[1] {
    own = props_under(body, props)
    leans = Set.of(own.map(it => (it.to.x - it.from.x).clamp(-1, 1)))
    if own.size < 2 or leans.size > 1 or leans.has(0) { continue }

    // A body that may be part of a larger one is left alone.
    whole = both[0].first_where(it => it.has(body.key_at(0))) else continue
    if props_under(whole, props) != own or whole.keys().any(peg => point_of(peg).y == 0) {
      continue
    }

    undersides = body.keys().filter(peg => not body.has(beside(peg)[2])).map(point_of)
    if undersides.first_where(it => it.x % 32 == 16 and has_easy_prop(it, survey, areas))
        is some(spot) {
      return spot
    }
  }

  none
}

fn props_under(body: Set<Int>, props: [Piece]) -> List<Piece> {
  props.filter(it => pegs_in(Box.around(it.to, it.to), margin: 4).any(peg => body.has(peg)))
}

fn feet_of_prop(mark: Point, survey: Survey, areas: [Box]) -> List<Point>? {
  feet = try surface(mark.x - 8, mark.x + 8, mark.y - 24, survey)
  shaft = Box.around(Point(mark.x, feet[0].y + 24), Point(mark.x, mark.y - 14))
  if mark.y - feet[0].y <= 80 and is_roomy(shaft, survey, areas) { feet } else { none }
}

fn feet_of_tower(mark: Point, survey: Survey, areas: [Box]) -> List<Point>? {
  left = min(mark.x / 32 * 32, 1120)
  feet = try surface(left - 8, left + 40, mark.y - 24, survey)
  (bottom, top) = (max(feet[0].y, feet[1].y) + 24, (mark.y - 24) / 32 * 32)
  tower = Box.around(Point(left, bottom), Point(left + 32, top))
  shaft = Box.around(Point(mark.x, top), Point(mark.x, mark.y - 14))
  has_room = is_roomy(tower, survey, areas) and is_roomy(shaft, survey, areas)
  if top >= bottom + 56 and has_room { feet } else { none }
}

// The top of the ink that's next below this height, at each end of a stretch. It's none if the ink
// is missing anywhere along the stretch, or slopes by more than 45 degrees.
fn surface(left: Int, right: Int, below: Int, survey: Survey) -> List<Point>? {
  var tops = List<Point>()
  for x in left..=right by 4 {
    var y = below
    while y > 0 and not is_solid(survey, peg_at(Point(x, y)), radius: 4.0) { y -= 1 }
    if y <= 0 or y == below or ((tops.last()?.y else y) - y).abs() > 4 { return none }
    tops.push(Point(x, y))
  }

  [tops[0], tops[tops.size - 1]]
}

// Whether there's plenty of room for an upright prop under the mark, and a plain tower under that.
// Without this, a planner could build nothing and mark everything.
fn has_easy_prop(mark: Point, survey: Survey, areas: [Box]) -> Bool {
  left = min(mark.x / 32 * 32, 1120)
  for floor in 0..mark.y - 16 by 32 {
    prop = Box.around(Point(mark.x, floor), Point(mark.x, mark.y - 14))
    tower = Box.around(Point(left, 0), Point(left + 32, floor))
    if mark.y - floor <= 96
        and is_roomy(prop, survey, areas)
        and (floor == 0 or is_roomy(tower, survey, areas)) {
      return true
    }
  }

  false
}

fn is_roomy(box: Box, survey: Survey, areas: [Box]) -> Bool {
  pegs_in(box, margin: 4).all(peg => not is_solid(survey, peg)) and areas.all(area => {
    across = max(area.left - box.right, box.left - area.right)
    max(across, max(area.bottom - box.top, box.bottom - area.top)) > 16
  })
}

fn prop_to(x: Int, y: Int) -> Piece {
  Piece { kind: :prop, from: Point(x, y - 20), to: Point(x, y) }
}

// Whether something would fall, with props and marks at these places along a beam from 300 to 700.
fn beam_falls(props: [Int], marks: [Int] = []) -> Bool {
  survey = Survey([stroke([(300, 200), (700, 200)])], [])
  unmarked_fall(survey, props.map(x => prop_to(x, 195)), marks.map(x => Point(x, 198))) is not none
}

test "the engineer finds a beam that floats or sags, unless all of that is marked" {
  expect beam_falls([]) and beam_falls([310, 690]) and beam_falls([500, 650])
  expect not beam_falls([400, 600])
  expect not beam_falls([500, 650], marks: [310]) and beam_falls([500, 650], marks: [690])
}

test "the engineer finds a block that tips, and counts the weight of its fill" {
  (block, tail) = (rectangle(300, 200, 360, 400), stroke([(360, 200), (460, 200), (460, 600)]))
  fill = Box { left: 300, bottom: 200, right: 360, top: 400 }
  props = [prop_to(380, 195), prop_to(400, 195)]
  expect unmarked_fall(Survey([block, tail], []), props, []) is none
  expect unmarked_fall(Survey([block, tail], [fill]), props, []) is not none
}

test "the engineer finds a prop that falls short, and a mark that a prop could reach" {
  dot = Drawing { strokes: [stroke([(336, 150), (336, 150)])] }
  expect touches_ink(prop_to(336, 145), dot) and not touches_ink(prop_to(336, 141), dot)

  (survey, mark) = (Survey(dot.strokes, []), Point(334, 146))
  expect has_easy_prop(mark, survey, [])
  expect not has_easy_prop(mark, survey, [Box { left: 300, bottom: 0, right: 400, top: 58 }])
}

test "the engineer finds a prop that's on a beam too soon, and a mark that one could reach" {
  (beam, dot) = (stroke([(300, 200), (700, 200)]), stroke([(400, 260), (400, 260)]))
  drawing = Drawing { strokes: [beam, dot] }
  (left, right, upper) =
    (prop_to(400, 195), prop_to(600, 195), shapes.piece(:prop, 400, 205, 400, 255))
  expect on_weak_ink([upper], [left, right, upper], drawing, []) == []
  expect on_weak_ink([upper], [left, upper, right], drawing, []) == [upper]
  expect on_weak_ink([upper], [prop_to(530, 195), prop_to(534, 195), upper], drawing, []) == [upper]

  (survey, marks) = (Survey(drawing.strokes, []), [Point(398, 258)])
  expect easy_from_ink(marks, [left, right], survey, []) == marks
  expect easy_from_ink([Point(598, 500)], [left, right], survey, []) != []
  expect easy_from_ink(marks, [left], survey, []) == []
  expect easy_from_ink(marks, [left, right], survey, [
    Box { left: 0, bottom: 0, right: 900, top: 26 },
  ]) == []
}

test "the engineer finds a bar that would slide off its props" {
  survey = Survey([stroke([(120, 60), (150, 60)])], [])
  leaning = [70, 85].map(x => shapes.piece(:prop, x, 0, x + 55, 55))
  expect easily_stopped_slide(leaning, survey, []) is not none
  expect easily_stopped_slide(leaning + [prop_to(130, 55)], survey, []) is none
}

test "the engineer leaves out helium, and the fill of a shape that it closes" {
  cup = stroke([(300, 300), (300, 200), (400, 200), (400, 300)])
  drawing = Drawing { strokes: [cup, in_helium(stroke([(300, 300), (400, 300)]))] }
  fill = Box { left: 300, bottom: 200, right: 400, top: 300 }
  expect without_helium(drawing, [fill]) == (Drawing { strokes: [cup] }, [])
}
