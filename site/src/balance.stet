// Finds the overhangs: the parts of a drawing that would sag, tip over or fall.
import ./geometry { Point, bay_size }
import ./silhouette {
  Cell, Silhouette, cell_count, center_of, each_neighbor, flood, grain, is_on_ground,
}

// How many cells a drawing can jut out sideways from whatever holds it.
const safe_span = 2 * bay_size / grain

// One connected lump of the drawing. `held` is the x of its leftmost and rightmost supports.
type Body { weight: Int = 0, moment: Int = 0, left: Int, right: Int, held: (Int, Int)? = none }

pub type Balance {
  bodies: List<Body> = [],
  // The index of each solid cell's body.
  body_at: List<Int?>,
  // How much further the drawing could jut out from each cell. It's 0 where it has gone too far.
  slack: List<Int>,
  undersides: List<Cell> = [],
}

// The drawing as it is with only the ground to hold it.
pub fn Balance.new(silhouette: Silhouette) -> Balance {
  var balance = Balance {
    body_at: List.filled(cell_count, none),
    slack: List.filled(cell_count, 0),
  }

  var footing = List<Cell>()
  for cell in 0..cell_count {
    if not silhouette.is_solid(cell) { continue }
    if balance.body_at[cell] is none { balance.add_body(silhouette, cell) }
    if silhouette.is_underside(cell) { balance.undersides.push(cell) }
    if is_on_ground(cell) { footing.push(cell) }
  }

  balance.hold(footing)
  balance
}

fn Balance.add_body(edit self, silhouette: Silhouette, start: Cell) {
  var body = Body { left: center_of(start).x, right: center_of(start).x }
  index = @bodies.size
  flood(start, cell => {
    if not silhouette.is_solid(cell) or @body_at[cell] is not none { return false }
    @body_at[cell] = index
    x = center_of(cell).x
    body.weight += 1
    body.moment += x
    (body.left, body.right) = (min(body.left, x), max(body.right, x))
    true
  })

  @bodies.push(body)
}

// Notes that these solid cells are now held up.
pub fn Balance.hold(edit self, cells: [Cell]) {
  var frontier = Deque<Cell>()
  for cell in cells {
    edit body = @bodies[@body_at[cell] else panic("only a solid cell can be held")]
    x: Int = center_of(cell).x
    (left, right) = body.held else (x, x)
    body.held = (min(left, x), max(right, x))
    @slack[cell] = safe_span
    frontier.push_back(cell)
  }

  // Support carries any distance up or down through a body, but only so far across.
  while frontier.pop_front() is some(cell) {
    each_neighbor(cell, (next, is_beside) => {
      slack = if is_beside { @slack[cell] - 1 } else { @slack[cell] }
      if @body_at[next] is none or @slack[next] >= slack { return }
      @slack[next] = slack
      if is_beside { frontier.push_back(next) } else { frontier.push_front(next) }
    })
  }
}

// The undersides that need a prop, from the lowest up.
pub fn Balance.overhangs(self) -> List<Cell> {
  @undersides.filter(cell => @slack[cell] == 0 or @body(cell).tips_toward(center_of(cell).x))
}

pub fn Balance.is_one_body(self, a: Cell, b: Cell) -> Bool { @body_at[a] == @body_at[b] }

fn Balance.body(self, cell: Cell) -> read Body {
  @bodies[@body_at[cell] else panic("an underside is solid")]
}

// A body is steady once it's held on both sides of its center of mass. A wide one needs some
// margin, and a thin one, such as a flagpole, is let off a little.
fn Body.tips_toward(self, x: Int) -> Bool {
  (held_left, held_right) = @held else return true
  center = @moment / @weight
  margin = min((@right - @left - 40) / 4, 20)
  x <= center - margin < held_left or held_right < center + margin <= x
}

// One point for each stretch of overhang, to point it out by.
pub fn Balance.weak_spots(self) -> List<Point> {
  var marked = List<Cell>()
  for cell in @overhangs() {
    is_marked = marked.any(
      other => @is_one_body(other, cell)
        and center_of(other).distance_to(center_of(cell)) < F64(4 * bay_size)
    )
    if not is_marked { marked.push(cell) }
  }

  marked.map(center_of)
}
