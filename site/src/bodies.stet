// The drawing as separate bodies, each cut into upright slices. That's all that's needed to weigh
// it, and is small enough for every plan to keep.
import ./drawing { pen_radius }
import ./geometry { Box, Point }
import ./silhouette {
  Cell, Silhouette, cell_at, cell_count, center_of, each_cell_near, grain, grid_width, is_on_ground,
}

// A piece is touching the drawing if it's this near a solid cell's center.
pub const contact_radius = pen_radius + 2

// A run of solid cells, one above another. `beside` has the indexes of the slices that it touches.
pub data Slice { bottom: Cell, top: Cell, body: Int = 0, beside: List<Int> = [] }

// Ink and fills that hang together. `box` goes through the centers of its outermost cells.
pub data Body { weight: Int = 0, moment: Int = 0, box: Box }

// The x of its center of mass.
pub fn Body.center(self) -> Int { @moment / @weight }

// The slices and the list of bodies are in order from the lowest up.
pub type Bodies {
  pub readonly slices: List<Slice> = [],
  pub readonly list: List<Body> = [],
  // The solid cells that are on the ground.
  pub readonly grounded: List<Cell> = [],
  // The indexes of the slices in each column of cells.
  columns: List<List<Int>> = List.filled(grid_width, []),
}

pub fn Bodies.new(silhouette: Silhouette) -> Bodies {
  var bodies = Bodies {}
  for cell in 0..cell_count {
    if silhouette.is_solid(cell) { bodies.add_cell(cell) }
  }

  var is_seen = List.filled(bodies.slices.size, false)
  for start in 0..is_seen.size {
    if not is_seen[start] { bodies.add_body(start, edit is_seen) }
  }

  bodies
}

fn Bodies.add_cell(edit self, cell: Cell) {
  below = if is_on_ground(cell) { none } else { @slice_at(cell - grid_width) }
  index = below else @slices.size
  if below is none {
    @columns[cell % grid_width].push(index)
    @slices.push(Slice { bottom: cell, top: cell })
  }

  @slices[index].top = cell
  if is_on_ground(cell) { @grounded.push(cell) }
  if cell % grid_width > 0 and @slice_at(cell - 1) is some(left) {
    @slices[index].beside.push_unique(left)
    @slices[left].beside.push_unique(index)
  }
}

fn Bodies.add_body(edit self, start: Int, edit is_seen: List<Bool>) {
  first = center_of(@slices[start].bottom)
  var body = Body { box: Box.around(first, first) }, ahead: List<Int> = [start]
  while ahead.pop() is some(index) {
    if is_seen[index] { continue }
    is_seen[index] = true
    edit slice = @slices[index]
    slice.body = @list.size
    (x, weight) = (center_of(slice.bottom).x, (slice.top - slice.bottom) / grid_width + 1)
    body.weight += weight
    body.moment += weight * x
    body.box = Box.around(
      Point(min(body.box.left, x), first.y),
      Point(max(body.box.right, x), max(body.box.top, center_of(slice.top).y)),
    )
    ahead.extend(slice.beside)
  }

  @list.push(body)
}

// The index of the slice that a cell is in, unless it's air.
pub fn Bodies.slice_at(self, cell: Cell) -> Int? {
  column = @columns[cell % grid_width]
  index = try column.get(column.partition_point(it => @slices[it].top < cell))
  if @slices[index].bottom <= cell { index } else { none }
}

// The top cell of each slice from one x to another.
pub fn Bodies.tops_between(self, left: Int, right: Int) -> List<Cell> {
  @columns[left / grain..min(right / grain + 1, grid_width)].flat_map(
    column => column.map(index => @slices[index].top)
  )
}

// Whether there's nothing but air between this underside and the ground.
pub fn Bodies.has_open_drop(self, cell: Cell) -> Bool {
  @columns[cell % grid_width].all(index => @slices[index].bottom >= cell)
}

// The solid cell that the end of a piece would touch at this point.
pub fn Bodies.contact(self, point: Point) -> Cell? {
  own = cell_at(point)
  if center_of(own) == point and @slice_at(own) is not none { return own }
  var found = List<Cell>()
  each_cell_near(point, contact_radius, cell => if @slice_at(cell) is not none { found.push(cell) })
  found.min_by(cell => center_of(cell).distance_to(point))
}

// The index of the body that the end of a piece would touch at this point.
pub fn Bodies.body_near(self, point: Point) -> Int? {
  @slices[try @slice_at(try @contact(point))].body
}
