// Finds the overhangs: the parts of a drawing that would sag, tip over or fall.
import ./geometry { Point, bay_size }
import ./silhouette {
  Cell, Silhouette, cell_count, center_of, each_neighbor, flood, grain, is_on_ground,
}

// How many cells a drawing can jut out sideways from whatever holds it, before it gives way. The
// crew likes to prop it a bay sooner than that.
const longest_span = 3 * bay_size / grain
const safety_margin = bay_size / grain

// How far a body's center of mass can be outside its supports before it goes over.
const tipping_allowance = 8

// One connected lump of the drawing. `held` is the x of its leftmost and rightmost supports.
type Body { weight: Int = 0, moment: Int = 0, left: Int, right: Int, held: (Int, Int)? = none }

pub type Balance {
  bodies: List<Body> = [],
  // The index of each solid cell's body.
  body_at: List<Int?>,
  // How much further the drawing could jut out from each cell. It's 0 where it has gone too far.
  slack: List<Int>,
  undersides: List<Cell> = [],
}

// The drawing as it is with only the ground to hold it.
pub fn Balance.new(silhouette: Silhouette) -> Balance {
  var balance = Balance {
    body_at: List.filled(cell_count, none),
    slack: List.filled(cell_count, 0),
  }

  var footing = List<Cell>()
  for cell in 0..cell_count {
    if not silhouette.is_solid(cell) { continue }
    if balance.body_at[cell] is none { balance.add_body(silhouette, cell) }
    if silhouette.is_underside(cell) { balance.undersides.push(cell) }
    if is_on_ground(cell) { footing.push(cell) }
  }

  balance.hold(footing)
  balance
}

fn Balance.add_body(edit self, silhouette: Silhouette, start: Cell) {
  var body = Body { left: center_of(start).x, right: center_of(start).x }
  index = @bodies.size
  flood(start, cell => {
    if not silhouette.is_solid(cell) or @body_at[cell] is not none { return false }
    @body_at[cell] = index
    x = center_of(cell).x
    body.weight += 1
    body.moment += x
    (body.left, body.right) = (min(body.left, x), max(body.right, x))
    true
  })

  @bodies.push(body)
}

// Notes that these solid cells are now held up.
pub fn Balance.hold(edit self, cells: [Cell]) {
  for cell in cells {
    edit body = @bodies[@body_at[cell] else panic("only a solid cell can be held")]
    x: Int = center_of(cell).x
    (left, right) = body.held else (x, x)
    body.held = (min(left, x), max(right, x))
  }

  spread(edit @slack, cells, @body_at)
}

// Gives these cells a whole span of slack, and their neighbors what's left of it. Support carries
// any distance up or down through a body, but only so far across.
fn spread(edit slack: List<Int>, cells: [Cell], body_at: [Int?]) {
  var frontier = Deque<Cell>()
  for cell in cells {
    slack[cell] = longest_span
    frontier.push_back(cell)
  }

  while frontier.pop_front() is some(cell) {
    each_neighbor(cell, (next, is_beside) => {
      remaining = if is_beside { slack[cell] - 1 } else { slack[cell] }
      if body_at[next] is none or slack[next] >= remaining { return }
      slack[next] = remaining
      if is_beside { frontier.push_back(next) } else { frontier.push_front(next) }
    })
  }
}

// The undersides that ought to have a prop, from the lowest up.
pub fn Balance.overhangs(self) -> List<Cell> { @undersides.filter(cell => @wants_prop(cell)) }

// The undersides where a prop would only just keep a body from going over, since they're so near
// its center of mass. They'll do when no better place can be reached.
pub fn Balance.last_resorts(self) -> List<Cell> {
  @undersides.filter(cell => @is_failing(cell) and not @wants_prop(cell))
}

// The sound undersides where a prop would carry some part that sags, with the nearest to it first.
pub fn Balance.flanks(self) -> List<Cell> {
  var nearness = List.filled(cell_count, 0)
  spread(edit nearness, @undersides.filter(cell => @slack[cell] == 0), @body_at)
  @undersides
    .filter(cell => @slack[cell] > 0 and nearness[cell] > 0)
    .sorted_by(cell => -nearness[cell])
}

// Whether a prop that's meant for `spot` does its job by holding `held`.
pub fn Balance.helps(self, held: Cell, spot: Cell) -> Bool {
  @is_one_body(held, spot) and if @wants_prop(spot) { @wants_prop(held) } else { @is_failing(held) }
}

fn Balance.wants_prop(self, cell: Cell) -> Bool {
  body = @body(cell)
  @slack[cell] <= safety_margin or body.tips_toward(center_of(cell).x, body.steady_margin())
}

// Whether the drawing would really give way here, and isn't just short of a margin.
pub fn Balance.is_failing(self, cell: Cell) -> Bool {
  @slack[cell] == 0 or @body(cell).tips_toward(center_of(cell).x, -tipping_allowance)
}

pub fn Balance.is_one_body(self, a: Cell, b: Cell) -> Bool { @body_at[a] == @body_at[b] }

fn Balance.body(self, cell: Cell) -> read Body {
  @bodies[@body_at[cell] else panic("only a solid cell is in a body")]
}

// A wide body should be held well to each side of its center of mass. A flagpole needn't be.
fn Body.steady_margin(self) -> Int { ((@right - @left - 40) / 4).clamp(-tipping_allowance, 20) }

// Whether x is on a side of the center of mass that has no support at least `margin` out.
fn Body.tips_toward(self, x: Int, margin: Int) -> Bool {
  (held_left, held_right) = @held else return true
  center = @moment / @weight
  x <= center - margin < held_left or held_right < center + margin <= x
}

// One point for each stretch that would give way, to point it out by.
pub fn Balance.weak_spots(self) -> List<Point> {
  var marked = List<Cell>()
  for cell in @overhangs().filter(cell => @is_failing(cell)) {
    is_marked = marked.any(
      other => @is_one_body(other, cell)
        and center_of(other).distance_to(center_of(cell)) < F64(4 * bay_size)
    )
    if not is_marked { marked.push(cell) }
  }

  for cell in @last_resorts() {
    if not marked.any(other => @is_one_body(other, cell)) { marked.push(cell) }
  }

  marked.map(center_of)
}
