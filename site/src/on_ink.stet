// Props what the ground can't, from ink that's firm.
import ./balance { Balance }
import ./footings { drop_from, foot_below }
import ./geometry { Box, Point, bay_size }
import ./jobs { is_within_reach }
import ./props { Aim, prop_cost, screw_out }
import ./ropes { Access }
import ./scaffold { Scaffold }
import ./silhouette { Cell, center_of }

// What any prop costs, so that one which carries a lot is better than two which carry a little.
const cost_of_a_prop = 100

// Goes through the drawing a body at a time, since each may be the footing for the next.
pub fn prop_from_ink(edit scaffold: Scaffold, edit balance: Balance) {
  // Each turn leaves less that would give way, or gives up on some spots, so the work always ends.
  var tried = Set<Cell>()
  for failing in balance.failures() {
    while balance.is_failing(failing) {
      spots = balance.carriers(failing).filter(spot => not tried.has(spot))
      before = copy balance
      if not prop_one(spots, edit scaffold, edit balance, spot => before.relief(spot)) {
        tried.extend(spots)
        break
      }
    }
  }
}

// A way to prop a spot. A foot that's on the ink has only been placed roughly.
data Choice { spot: Cell, aim: Aim }

// Adds the prop that does the most good for its cost, at one of these spots. Returns false if
// there's none that does any.
fn prop_one(
  spots: [Cell],
  edit scaffold: Scaffold,
  edit balance: Balance,
  good: fn(Cell) -> Int,
) -> Bool {
  worth = Map.of(spots, spot => (spot, good(spot)))
  var choices =
    spots.filter(spot => worth[spot] > 0).flat_map(spot => stands_under(spot, scaffold, balance))
  access = Access(Box.round(choices.map(it => it.aim.foot)) else return false, scaffold, balance)
  choices = choices.filter_map(choice => {
    cost = choice.aim.cost + (try access.ropes_to(choice.aim.foot)).sum(rope => rope.cost)
    Choice { ..choice, aim: Aim { ..choice.aim, cost } }
  })

  for choice in choices.sorted_by(it => 1000 * (cost_of_a_prop + it.aim.cost) / worth[it.spot]) {
    aim = placed(choice, scaffold) else continue
    prop = screw_out(aim, scaffold) else continue
    held = scaffold.bodies.contact(prop.to) else continue
    if not balance.is_one_body(held, choice.spot) or good(held) == 0 { continue }

    var extended = copy scaffold
    for rope in access.ropes_to(aim.foot) else continue { extended.add(rope.piece) }
    if not is_within_reach(prop, extended.pieces) or not extended.add(prop) { continue }
    scaffold = extended
    balance.hold([held])
    return true
  }

  false
}

// The props that could stand on firm ink under a spot.
fn stands_under(spot: Cell, scaffold: Scaffold, balance: Balance) -> List<Choice> {
  top = center_of(spot)
  [0, -1, 1].filter_map(lean => {
    // One that leans through the corners of the bays would be in the way of their braces.
    if lean != 0 and (top.x - lean * top.y) % bay_size == 0 { return none }
    rise = try drop_from(top, lean, scaffold)
    foot = Point(top.x - lean * rise, top.y - rise)
    if not balance.is_firm(foot) { return none }
    Choice { spot, aim: Aim { foot, lean, rise, bay: none, cost: prop_cost(lean, rise) } }
  })
}

fn placed(choice: Choice, scaffold: Scaffold) -> Aim? {
  top = center_of(choice.spot)
  foot = try foot_below(top, choice.aim.lean, scaffold)
  Aim { ..choice.aim, foot, rise: top.y - foot.y }
}
