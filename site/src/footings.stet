// Finds where a prop or a tower can stand on the drawing.
import ./geometry { Box, Point, bay_size }
import ./jobs { arms_reach, can_reach }
import ./piece { Piece, longest_pole }
import ./planner { Planner }
import ./props { ink_by, most_shortfall }
import ./ropes { Rope, elbow_room, pieces_by, rope_up_to }
import ./scaffold { Scaffold, is_clear, is_on_top_of_ink, touches_ink, underfoot }
import ./silhouette { cell_at, center_of, grain }

// How far it is down to the next solid cell, along a line that leans this way, if a prop could span
// that. It's only right to within a cell.
pub fn drop_from(top: Point, lean: Int, scaffold: Scaffold) -> Int? {
  for drop in grain..=min(longest_pole + most_shortfall, top.y) by grain {
    below = Point(top.x - lean * drop, top.y - drop)
    if below.x != top.x - lean * drop { return none }
    if scaffold.bodies.slice_at(cell_at(below)) is not none { return drop }
  }

  none
}

// The very place on that line where a foot would meet the top of the ink.
pub fn foot_below(top: Point, lean: Int, scaffold: Scaffold) -> Point? {
  rough = try drop_from(top, lean, scaffold)
  drawing = ink_by(top, Point(top.x - lean * rough, top.y - rough), scaffold)
  for drop in reverse max(rough - most_shortfall, 1)..=rough {
    foot = Point(top.x - lean * drop, top.y - drop)
    stub = Piece { kind: :prop, from: foot, to: Point(foot.x + lean, foot.y + 1) }
    if is_clear(stub, drawing, scaffold.fill_boxes) {
      return if is_on_top_of_ink(foot, drawing) { foot } else { none }
    }
  }

  none
}

// The jack that would hold up this corner of a bay, if the ink under it were firm.
pub fn jack_under(corner: Point, scaffold: Scaffold) -> Piece? {
  foot = try foot_below(corner, 0, scaffold)
  if corner.y - foot.y > longest_pole { return none }
  jack = Piece { kind: :jack, from: foot, to: corner }
  if is_clear(jack, ink_by(foot, corner, scaffold), scaffold.fill_boxes) { jack } else { none }
}

// The pieces that give a bay a floor on two jacks, and a way up to it, in the order that they go
// up.
pub data Footing { pieces: List<Piece>, cost: Int }

// A footing only depends on the pieces that are within this many columns of its bay. They're the
// ones that a worker could reach it from, or that a rope ladder there would hide.
pub const footing_range = (arms_reach + elbow_room).ceil_div(bay_size)

// One rope ladder goes up to the ink, for a worker to fix the jacks and the ledger from. A second
// carries on from that to the ledger. The first is left out if they're within reach already.
pub fn footing_on(jacks: [Piece], planner: Planner) -> Footing? {
  scaffold = planner.scaffold
  if not jacks.all(jack => planner.balance.is_firm(underfoot(jack.from))) { return none }
  floor = Box.around(jacks[0].to, jacks[1].to)
  nearby = pieces_by(floor.grown_by(arms_reach), scaffold)
  if jacks.any(jack => nearby.any(it => it != jack and it.doubles(jack))) { return none }

  var footings = List<Footing>()
  for x in floor.left + grain / 2..floor.right by grain {
    if footing_from([], jacks, x, nearby, scaffold) is some(footing) { footings.push(footing) }
    hook = hook_under(x, floor, planner) else continue
    lower = rope_up_to(hook, nearby, scaffold) else continue
    footings.push(footing_from([lower], jacks, x, nearby, scaffold) else continue)
  }

  footings.min_by(footing => footing.cost)
}

// Where a rope ladder could hook on the ink under a floor. On a slope, it may have to hook as high
// as it can for a worker to reach a corner.
fn hook_under(x: Int, floor: Box, planner: Planner) -> Point? {
  scaffold = planner.scaffold
  top = try scaffold.bodies.tops_between(x, x).map(center_of).last_where(it => it.y < floor.top)
  aside = min(x - floor.left, floor.right - x)
  stretch = F64(arms_reach * arms_reach - aside * aside).sqrt().floor().to_int_clamped()
  hook = Point(x, max(top.y, floor.top - stretch))
  if planner.balance.is_firm(hook) and (hook == top or touches_ink(hook, scaffold.drawing)) {
    hook
  } else {
    none
  }
}

fn footing_from(
  lower: [Rope],
  jacks: [Piece],
  x: Int,
  nearby: [Piece],
  scaffold: Scaffold,
) -> Footing? {
  first = lower.map(rope => rope.piece)
  posts = nearby + first + jacks
  if not jacks.all(jack => can_reach(jack.from, posts)) { return none }
  near = try jacks.find_where(jack => can_reach(jack.to, posts))
  ledger = Piece { kind: :ledger, from: jacks[near].to, to: jacks[1 - near].to }
  upper = try rope_up_to(Point(x, ledger.from.y), posts, scaffold)
  Footing {
    pieces: first + jacks + [ledger, upper.piece],
    cost: lower.sum(rope => rope.cost) + upper.cost,
  }
}
