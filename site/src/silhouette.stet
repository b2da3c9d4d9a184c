// The drawing as a grid of small cells, which tells its ink and its insides from the open air.
import ./drawing { Ink, Stroke, pen_radius }
import ./geometry { Box, Point, Segment, bay_size, site_height, site_width }

// The side of a cell. It's small enough for a stroke to hide the steps in the edge of a fill.
pub const grain = 4
pub const grid_width = site_width / grain
const grid_height = site_height / grain
pub const cell_count = grid_width * grid_height

// A shape that the ground closes is solid, like a tower, unless it has this much bare floor in all.
// Then it's a hall or an arch, and the crew can work inside it.
const hall_width = 8 * bay_size

// Cells are numbered row by row, from the bottom left.
pub type Cell = Int where 0 <= it < cell_count

type Matter = air | ink(Ink) | inside

pub type Silhouette { cells: List<Matter> }

// A strip of the color that fills a closed shape.
pub data Fill { box: Box, ink: Ink }

pub fn cell_at(point: Point) -> Cell {
  min(point.y / grain, grid_height - 1) * grid_width + min(point.x / grain, grid_width - 1)
}

pub fn center_of(cell: Cell) -> Point {
  Point(cell % grid_width * grain + grain / 2, cell / grid_width * grain + grain / 2)
}

pub fn is_on_ground(cell: Cell) -> Bool { cell < grid_width }

// Whether the centers of two cells are no more than this far apart.
pub fn are_within(distance: Int, a: Cell, b: Cell) -> Bool {
  (across, up) = (a % grid_width - b % grid_width, a / grid_width - b / grid_width)
  (across * across + up * up) * grain * grain <= distance * distance
}

// Visits the cells that share a side with this one.
fn each_neighbor(cell: Cell, visit: fn(Cell)) {
  if cell % grid_width > 0 { visit(cell - 1) }
  if cell % grid_width < grid_width - 1 { visit(cell + 1) }
  if cell >= grid_width { visit(cell - grid_width) }
  if cell < cell_count - grid_width { visit(cell + grid_width) }
}

// Spreads out from a cell, into every neighbor that `enter` accepts. It has to refuse a cell that
// it has accepted before.
fn flood(start: Cell, enter: fn(Cell) -> Bool) {
  if not enter(start) { return }
  var frontier: List<Cell> = [start]
  while frontier.pop() is some(cell) {
    each_neighbor(cell, next => if enter(next) { frontier.push(next) })
  }
}

pub fn Silhouette.new(strokes: [Stroke]) -> Silhouette {
  var silhouette = Silhouette { cells: List.filled(cell_count, Matter.inside) }
  for stroke in strokes {
    for end in 1..stroke.points.size { silhouette.trace(stroke.segment(end), stroke.ink) }
  }

  silhouette.let_air_in()
  silhouette
}

fn Silhouette.trace(edit self, line: Segment, ink: Ink) {
  (from, to) = (line.from, line.to)
  steps = max((to.x - from.x).abs(), (to.y - from.y).abs()) / 2 + 1
  for step in 0..=steps {
    nib = Point(from.x + (to.x - from.x) * step / steps, from.y + (to.y - from.y) * step / steps)
    each_cell_near(nib, pen_radius, cell => @cells[cell] = :ink(ink))
  }
}

// Visits the cells whose centers are within `radius` of the point.
pub fn each_cell_near(point: Point, radius: Int, visit: fn(Cell)) {
  (low, high) =
    (Point(point.x - radius, point.y - radius), Point(point.x + radius, point.y + radius))
  for row in low.y / grain..=min(high.y / grain, grid_height - 1) {
    for column in low.x / grain..=min(high.x / grain, grid_width - 1) {
      (across, up) = (column * grain + grain / 2 - point.x, row * grain + grain / 2 - point.y)
      if across * across + up * up <= radius * radius { visit(row * grid_width + column) }
    }
  }
}

// Air comes in from the top and the sides of the site, and into any space with enough floor.
fn Silhouette.let_air_in(edit self) {
  for row in 0..grid_height {
    @fill_with_air(row * grid_width)
    @fill_with_air((row + 1) * grid_width - 1)
  }

  for column in 0..grid_width { @fill_with_air(cell_count - 1 - column) }

  var is_measured = List.filled(cell_count, false)
  for column in 0..grid_width {
    var floor = 0
    flood(column, cell => {
      if @cells[cell] is not :inside or is_measured[cell] { return false }
      is_measured[cell] = true
      if is_on_ground(cell) { floor += grain }
      true
    })

    if floor >= hall_width { @fill_with_air(column) }
  }
}

fn Silhouette.fill_with_air(edit self, start: Cell) {
  flood(start, cell => {
    if @cells[cell] is not :inside { return false }
    @cells[cell] = :air
    true
  })
}

pub fn Silhouette.is_solid(self, cell: Cell) -> Bool { @cells[cell] is not :air }

// Each closed shape takes the color of its outline. Its strips reach one cell under that outline.
pub fn Silhouette.fills(self) -> List<Fill> {
  var tints = List<Ink?>.filled(cell_count, none), fills = List<Fill>(), start = 0
  for cell in 0..cell_count {
    if @cells[cell] is not :inside { continue }
    if tints[cell] is none { @tint(edit tints, cell) }

    // Air fills the first and last columns, so there's always ink at each end of a strip.
    if @cells[cell - 1] is :ink(_) { start = cell }
    if @cells[cell + 1] is :ink(_) and tints[cell] is some(ink) {
      fills.push(Fill { box: strip(start, cell), ink })
    }
  }

  fills
}

// Tints one closed shape with the ink that makes up most of its outline.
fn Silhouette.tint(self, edit tints: List<Ink?>, start: Cell) {
  var shape = Set<Cell>(), outline = List<Ink>()
  flood(start, cell => {
    if @cells[cell] is :ink(ink) { outline.push(ink) }
    @cells[cell] is :inside and shape.add(cell)
  })

  commonest = Ink.all.max_by(ink => outline.count(it => it == ink))
  for cell in shape { tints[cell] = commonest }
}

fn strip(first: Cell, last: Cell) -> Box {
  (left, right, margin) = (center_of(first), center_of(last), grain + 1)
  Box.around(Point(left.x - margin, left.y - margin), Point(right.x + margin, right.y + margin))
}
