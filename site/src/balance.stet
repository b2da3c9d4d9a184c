// Finds the overhangs: the parts of a drawing that would sag, tip over or fall.
import ./bodies { Bodies, Body, Slice, contact_radius }
import ./geometry { Point, bay_size }
import ./piece { Piece }
import ./silhouette { Cell, center_of, grain, is_on_ground }

// How many cells a drawing can jut out sideways from whatever holds it, before it gives way. The
// crew likes to prop it a bay sooner than that.
const longest_span = 3 * bay_size / grain
const safety_margin = bay_size / grain

// How far a body's center of mass can be outside its supports before it goes over.
const tipping_allowance = 8

pub type Balance {
  bodies: Frozen<Bodies>,
  // The x of each body's leftmost and rightmost supports.
  held: List<(Int, Int)?>,
  // How much further the drawing could jut out from each slice. It's 0 where it has gone too far.
  slack: List<Int>,
}

// The drawing as it is with only the ground and the props among these pieces to hold it. The pieces
// themselves weigh nothing.
pub fn Balance.new(bodies: Frozen<Bodies>, pieces: [Piece] = []) -> Balance {
  claim result.bodies == bodies
  claim every body, span in result.held {
    if span is some((left, right)) {
      is_held_at(left, body, pieces, bodies.value) and is_held_at(right, body, pieces, bodies.value)
    }
  }

  var balance = Balance {
    bodies,
    held: List.filled(bodies.list.size, none),
    slack: List.filled(bodies.slices.size, 0),
  }

  props = pieces.filter(piece => piece.kind == :prop)
  balance.hold(bodies.grounded + props.filter_map(prop => bodies.contact(prop.to)))
  balance
}

// Notes that these solid cells are now held up.
pub fn Balance.hold(edit self, cells: [Cell]) {
  claim @bodies == old @bodies and comes_from(@held, old @held, cells, @bodies.value)

  for cell in cells {
    body = @body_at(cell)
    @held[body] = widened(@held[body], cell)
  }

  starts = cells.map(cell => @slice_at(cell))
  spread(edit @slack, starts, @bodies.slices)
}

fn widened(held: (Int, Int)?, cell: Cell) -> (Int, Int) {
  x: Int = center_of(cell).x
  (left, right) = held else (x, x)
  (min(left, x), max(right, x))
}

// Gives these slices a whole span of slack, and their neighbors what's left of it. Support carries
// any distance up or down through a body, but only so far across.
fn spread(edit slack: List<Int>, starts: [Int], slices: [Slice]) {
  for start in starts { slack[start] = longest_span }
  var frontier: List<Int> = starts, done = 0
  while frontier.get(done) is some(index) {
    done += 1
    for next in slices[index].beside {
      if slack[next] >= slack[index] - 1 { continue }
      slack[next] = slack[index] - 1
      frontier.push(next)
    }
  }
}

fn Balance.undersides(self) -> List<Cell> {
  @bodies.slices.map(slice => slice.bottom).filter(cell => not is_on_ground(cell))
}

// The undersides that ought to have a prop, from the lowest up.
pub fn Balance.overhangs(self) -> List<Cell> { @undersides().filter(cell => @wants_prop(cell)) }

// The undersides where a prop would only just keep a body from going over, since they're so near
// its center of mass. They'll do when no better place can be reached.
pub fn Balance.last_resorts(self) -> List<Cell> {
  @undersides().filter(cell => @is_failing(cell) and not @wants_prop(cell))
}

// The sound undersides where a prop would carry some part that sags, with the nearest to it first.
pub fn Balance.flanks(self) -> List<Cell> {
  var nearness = List.filled(@slack.size, 0)
  sagging = @undersides().map(cell => @slice_at(cell)).filter(index => @slack[index] == 0)
  spread(edit nearness, sagging, @bodies.slices)
  @undersides()
    .filter(cell => @slack_at(cell) > 0 and nearness[@slice_at(cell)] > 0)
    .sorted_by(cell => -nearness[@slice_at(cell)])
}

// Whether a prop that's meant for `spot` does its job by holding `held`.
pub fn Balance.helps(self, held: Cell, spot: Cell) -> Bool {
  @is_one_body(held, spot) and if @wants_prop(spot) { @wants_prop(held) } else { @is_failing(held) }
}

fn Balance.wants_prop(self, cell: Cell) -> Bool {
  @slack_at(cell) <= safety_margin
    or @tips_toward(cell, steady_margin(@bodies.list[@body_at(cell)]))
}

// Whether the drawing would really give way here, and isn't just short of a margin.
pub fn Balance.is_failing(self, cell: Cell) -> Bool {
  @slack_at(cell) == 0 or @tips_toward(cell, -tipping_allowance)
}

// Whether the point touches ink that doesn't fall, tip or sag. More props never make that false.
pub fn Balance.is_firm(self, point: Point) -> Bool {
  cell = @bodies.contact(point) else return false
  body = @body_at(cell)
  @slack_at(cell) > 0 and is_steady(@bodies.list[body], @held[body])
}

// The same question, for one point alone. It's quick, since it leaves out the props that are too
// far away to touch that body.
pub fn is_firm_on(pieces: [Piece], point: Point, bodies: Frozen<Bodies>) -> Bool {
  claim if result { is_held_on_both_sides(point, pieces, bodies.value) }

  body = bodies.body_near(point) else return false
  around = bodies.list[body].box.grown_by(contact_radius)
  Balance(bodies, pieces: pieces.filter(it => it.kind == :prop and around.has(it.to)))
    .is_firm(point)
}

// Whether the ground or these props hold the very body that's at the point, on both sides of its
// center of mass or within 50 cm of that.
pub spec fn is_held_on_both_sides(point: Point, pieces: [Piece], bodies: Bodies) -> Bool {
  index = bodies.body_near(point) else return false
  body = bodies.list.get(index) else return false
  if body.weight == 0 { return false }
  center = body.moment / body.weight
  (any x: Int { is_held_at(x, index, pieces, bodies) and x <= center + 8 })
    and (any x: Int { is_held_at(x, index, pieces, bodies) and x >= center - 8 })
}

spec fn is_held_at(x: Int, body: Int, pieces: [Piece], bodies: Bodies) -> Bool {
  has_cell_at(x, body, bodies.grounded, bodies) or any piece in pieces {
    piece.kind == :prop and bodies.contact(piece.to) is some(cell) and is_at(x, body, cell, bodies)
  }
}

spec fn has_cell_at(x: Int, body: Int, cells: [Cell], bodies: Bodies) -> Bool {
  any cell in cells { is_at(x, body, cell, bodies) }
}

spec fn is_at(x: Int, body: Int, cell: Cell, bodies: Bodies) -> Bool {
  center_of(cell).x == x
    and bodies.slice_at(cell) is some(index)
    and bodies.slices[index].body == body
}

// Whether each end of a body's supports was there before, or is at one of these cells.
spec fn comes_from(
  held: [(Int, Int)?],
  before: [(Int, Int)?],
  cells: [Cell],
  bodies: Bodies,
) -> Bool {
  held.size == before.size and every body, span in held {
    if span is some((left, right)) {
      ((before[body] is some(was) and was.0 == left) or has_cell_at(left, body, cells, bodies))
        and ((before[body] is some(was) and was.1 == right)
          or has_cell_at(right, body, cells, bodies))
    }
  }
}

fn is_steady(body: Body, held: (Int, Int)?) -> Bool {
  (left, right) = held else return false
  left - tipping_allowance <= body.center() <= right + tipping_allowance
}

// The undersides that would give way, a body at a time from the lowest up.
pub fn Balance.failures(self) -> List<Cell> {
  @undersides().filter(cell => @is_failing(cell)).sorted_by(cell => @body_at(cell))
}

// The undersides where a prop would keep this cell from sagging.
pub fn Balance.carriers(self, cell: Cell) -> List<Cell> {
  @span_of(cell).map(index => @bodies.slices[index].bottom).filter(it => not is_on_ground(it))
}

// How much good a prop would do here. That's the number of slices that would stop sagging, a span's
// worth more if none beside those would be left to, and another if the body would stop tipping.
pub fn Balance.relief(self, cell: Cell) -> Int {
  span = @span_of(cell)
  mended = span.filter(index => @slack[index] == 0)

  // A slice that would be left to sag is beside one of the farthest, so those are asked first.
  is_finished = not mended.is_empty() and mended.reversed().all(index => {
    @bodies.slices[index].beside.all(next => @slack[next] > 0 or span.has(next))
  })

  (body, held) = (@bodies.list[@body_at(cell)], @held[@body_at(cell)])
  is_saved = not is_steady(body, held) and is_steady(body, widened(held, cell))
  mended.size + longest_span * [is_finished, is_saved].count(it => it)
}

// The slices that would have some slack if this cell were held, with the nearest first. Each step
// is into the next column, so a slice can only have been met on this step or two steps before.
fn Balance.span_of(self, cell: Cell) -> List<Int> {
  var span: List<Int> = [@slice_at(cell)], recent = 0, done = 0
  for _ in 1..longest_span {
    size = copy span.size
    for i in done..size {
      for next in @bodies.slices[span[i]].beside {
        if not any j in recent..span.size { span[j] == next } { span.push(next) }
      }
    }

    (recent, done) = (done, size)
  }

  span
}

pub fn Balance.is_one_body(self, a: Cell, b: Cell) -> Bool { @body_at(a) == @body_at(b) }

fn Balance.slice_at(self, cell: Cell) -> Int {
  @bodies.slice_at(cell) else panic("only a solid cell is in a body")
}

fn Balance.body_at(self, cell: Cell) -> Int { @bodies.slices[@slice_at(cell)].body }

fn Balance.slack_at(self, cell: Cell) -> Int { @slack[@slice_at(cell)] }

// A wide body should be held well to each side of its center of mass. A flagpole needn't be.
fn steady_margin(body: Body) -> Int {
  ((body.box.right - body.box.left - 40) / 4).clamp(-tipping_allowance, 20)
}

// Whether a cell is on a side of its body's center of mass with no support at least `margin` out.
fn Balance.tips_toward(self, cell: Cell, margin: Int) -> Bool {
  (body, x) = (@body_at(cell), center_of(cell).x)
  (held_left, held_right) = @held[body] else return true
  center = @bodies.list[body].center()
  x <= center - margin < held_left or held_right < center + margin <= x
}

// One point for each stretch that would give way, to point it out by.
pub fn Balance.red_marks(self) -> List<Point> {
  var marked = List<Cell>()
  for cell in @overhangs().filter(cell => @is_failing(cell)) {
    is_marked = marked.any(
      other => @is_one_body(other, cell)
        and center_of(other).distance_to(center_of(cell)) < F64(4 * bay_size)
    )
    if not is_marked { marked.push(cell) }
  }

  for cell in @last_resorts() {
    if not marked.any(other => @is_one_body(other, cell)) { marked.push(cell) }
  }

  marked.map(center_of)
}
