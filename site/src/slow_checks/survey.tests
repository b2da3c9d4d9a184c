// A slow, plain survey of a drawing, which shares no code with Silhouette. It measures the real
// distance to the ink at every second unit, which is twice as fine as the page works.
import ../drawing { Drawing, Stroke }
import ../geometry { Box, Point, site_height, site_width }
import ../test_helpers/shapes { rectangle, stroke }

pub const spacing = 2
const width = site_width / spacing + 1
const height = site_height / spacing + 1

// No distance beyond this matters.
const far = 12

// The measured points are called pegs, and are numbered row by row from the ground up.
pub const peg_count = width * height

pub fn peg_at(point: Point) -> Int { point.y / spacing * width + point.x / spacing }

pub fn point_of(peg: Int) -> Point { Point(peg % width * spacing, peg / width * spacing) }

// The pegs to the left and right, and below and above. At the site's edge, one is the peg itself.
pub fn beside(peg: Int) -> [Int; 4] {
  [
    if peg % width > 0 { peg - 1 } else { peg },
    if peg % width < width - 1 { peg + 1 } else { peg },
    if peg >= width { peg - width } else { peg },
    if peg < peg_count - width { peg + width } else { peg },
  ]
}

pub fn pegs_in(box: Box, margin: Int = 0) -> List<Int> {
  (low, high) =
    (Point(box.left - margin, box.bottom - margin), Point(box.right + margin, box.top + margin))
  var pegs = List<Int>()
  for row in low.y.ceil_div(spacing)..=high.y / spacing {
    for column in low.x.ceil_div(spacing)..=high.x / spacing { pegs.push(row * width + column) }
  }

  pegs
}

pub fn distance_to_line(p: Point, a: Point, b: Point) -> F64 {
  (across, up) = (F64(b.x - a.x), F64(b.y - a.y))
  (x, y) = (F64(p.x - a.x), F64(p.y - a.y))
  along = ((x * across + y * up) / max(across * across + up * up, 1.0)).clamp(0.0, 1.0)
  (x - along * across).hypot(y - along * up)
}

// For each peg, how far it is from the middle of the nearest stroke, and whether it's under a fill.
pub data Survey { to_ink: List<F64>, is_filled: List<Bool> }

pub fn Survey.new(strokes: [Stroke], fills: [Box]) -> Survey {
  var to_ink = List.filled(peg_count, F64(far)), is_filled = List.filled(peg_count, false)
  for line in strokes {
    for i in 1..line.points.size {
      (a, b) = (line.points[i - 1], line.points[i])
      for peg in pegs_in(Box.around(a, b), margin: far) {
        to_ink[peg] = min(to_ink[peg], distance_to_line(point_of(peg), a, b))
      }
    }
  }

  for fill in fills {
    for peg in pegs_in(fill) { is_filled[peg] = true }
  }

  Survey { to_ink, is_filled }
}

// Which pegs would be in the open air, if the pen had this radius. Air comes from the top and the
// sides, and into any space that has 16 m of bare ground in all.
fn Survey.open_air(self, radius: F64) -> List<Bool> {
  var edges = List.filled_by(width, i => peg_count - 1 - i)
  for row in 0..height { edges.extend([row * width, (row + 1) * width - 1]) }

  var is_seen = List.filled(peg_count, false)
  _ = @explore(edges, radius, edit is_seen)
  var is_open = copy is_seen
  for start in 0..width {
    room = @explore([start], radius, edit is_seen)
    floor = room.filter(peg => peg < width)

    // Each stretch is measured from ink to ink, so it has one more step than it has pegs.
    if (floor.size + floor.count(peg => not floor.has(peg - 1))) * spacing < 256 { continue }
    for peg in room { is_open[peg] = true }
  }

  is_open
}

// The pegs that can be got to from these without crossing ink, and haven't been seen before.
fn Survey.explore(self, starts: [Int], radius: F64, edit is_seen: List<Bool>) -> List<Int> {
  var found = List<Int>(), ahead: List<Int> = starts
  while ahead.pop() is some(peg) {
    if is_seen[peg] or @to_ink[peg] <= radius { continue }
    is_seen[peg] = true
    found.push(peg)
    ahead.extend(beside(peg))
  }

  found
}

// The page works in cells of 25 cm, so strokes that barely touch or barely miss may go either way.
// A shape has to count as closed if it would be with half the pen, and as open if it would be with
// twice the pen.
const half_pen = 2.0
const double_pen = 8.0

// Which pegs are surely inside a closed shape.
pub fn Survey.insides(self) -> List<Bool> { @open_air(half_pen).map(is_open => not is_open) }

// A point that's well inside a closed shape and has no fill, if there's one.
pub fn Survey.missed_fill(self, insides: [Bool]) -> Point? {
  for peg in 0..peg_count {
    if insides[peg] and @to_ink[peg] > double_pen and not @is_filled[peg] { return point_of(peg) }
  }

  none
}

// Where two strokes cross, one cell in the corner can count as shut in. Its fill reaches a cell
// further than the ink's own cells, which are up to 5 from the middle of a stroke.
const speck_reach = 9.0

// A point that has a fill and is surely in the open air, if there's one.
pub fn Survey.spilled_fill(self) -> Point? {
  for peg, is_open in @open_air(double_pen) {
    if is_open and @is_filled[peg] and @to_ink[peg] > speck_reach { return point_of(peg) }
  }

  none
}

test "the survey knows a closed shape and a tower from a cup and an arch" {
  survey = Survey(
    [
      rectangle(100, 400, 200, 500),
      stroke([(300, 500), (300, 400), (400, 400), (400, 500)]),
      stroke([(100, 0), (100, 300), (300, 300), (300, 0)]),
      stroke([(500, 0), (500, 300), (800, 300), (800, 0)]),
    ],
    [],
  )
  insides = survey.insides()
  middles = [Point(150, 450), Point(350, 450), Point(200, 100), Point(650, 100)]
  expect middles.map(point => insides[peg_at(point)]) == [true, false, true, false]
}

test "the survey measures an arch's floor from ink to ink" {
  for (right, is_closed) in [(376, true), (378, false)] {
    arch = stroke([(118, 0), (118, 200), (right, 200), (right, 0)])
    expect Survey([arch], []).insides()[peg_at(Point(250, 100))] == is_closed
  }
}

fn square_filled_to(top: Int) -> Survey {
  Survey([rectangle(100, 100, 200, 200)], [Box { left: 100, bottom: 100, right: 200, top }])
}

test "the survey finds a fill that falls short, and one that spills" {
  (exact, short, tall) = (square_filled_to(200), square_filled_to(150), square_filled_to(220))
  expect exact.missed_fill(exact.insides()) is none and exact.spilled_fill() is none
  expect short.missed_fill(short.insides()) == Point(110, 152)
  expect tall.spilled_fill() == Point(100, 210)
}
