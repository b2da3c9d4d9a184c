// Props what the ground can't, from ink that's firm.
import ./balance { Balance }
import ./bays { Bay }
import ./footings { drop_from, foot_below }
import ./geometry { Box, Point, bay_size }
import ./heights { Heights }
import ./planner { Planner }
import ./props { Aim, aims_at, prop_cost }
import ./ropes { Access }
import ./scaffold { Scaffold }
import ./silhouette { Cell, center_of }

// What any prop costs, so that one which carries a lot is better than two which carry a little.
const cost_of_a_prop = 100

// There are few props up here, so one that leans looks as if it might slip.
const cost_of_leaning = 100

// A cost is divided by the good that it does. That's worked out in thousandths, or rounding would
// make ties of choices that differ.
const thousandths = 1000

// Goes through the drawing a body at a time, since each may be the footing for the next.
pub fn prop_from_ink(edit planner: Planner) {
  failures = planner.balance.failures()
  if failures.is_empty() { return }

  // Each turn leaves less that would give way, or gives up on some spots, so the work always ends.
  var tried = Set<Cell>(), heights = Heights(planner)
  for failing in failures {
    while planner.balance.is_failing(failing) {
      spots = planner.balance.carriers(failing).filter(spot => not tried.has(spot))
      if spots.is_empty() { break }
      choices = best_value_first(choices_at(spots, heights, planner), planner.balance)
      if not put_up_first(choices, edit heights, edit planner, relieves) {
        tried.extend(spots)
        break
      }
    }
  }
}

fn relieves(balance: Balance, held: Cell) -> Bool { balance.relief(held) > 0 }

// The choices that would do some good, in order of their cost for each unit of it.
fn best_value_first(choices: [Choice], balance: Balance) -> List<Choice> {
  spots = Set.of(choices.map(it => it.spot))
  relief = Map.of(spots.keys(), spot => (spot, balance.relief(spot)))
  choices.filter(it => relief[it.spot] > 0).sorted_by(it => thousandths * it.cost / relief[it.spot])
}

// A way to prop a spot without the ground.
pub data Choice { spot: Cell, lean: Int, place: Place, cost: Int }

// Where its foot would go. Finding the very point on the ink is slow, so until a choice is tried,
// that's only right to within a cell.
pub type Place = on_bay(Aim) | on_ink(rough_foot: Point)

// The cost that's given is for the prop's length and the way to its foot.
fn Choice.new(spot: Cell, lean: Int, place: Place, cost: Int) -> Choice {
  Choice { spot, lean, place, cost: cost + cost_of_a_prop + cost_of_leaning * lean.abs() }
}

// Every way to prop these spots, from the ink itself or from a bay that stands on it.
pub fn choices_at(spots: [Cell], heights: Heights, planner: Planner) -> List<Choice> {
  with_access(spots.flat_map(spot => from_ink(spot, planner)), planner)
    + spots.flat_map(spot => from_bays(spot, heights))
}

fn from_ink(spot: Cell, planner: Planner) -> List<Choice> {
  top = center_of(spot)
  [0, -1, 1].filter_map(lean => {
    // One that leans through the corners of the bays would be in the way of their braces.
    if lean != 0 and (top.x - lean * top.y) % bay_size == 0 { return none }
    rise = try drop_from(top, lean, planner.scaffold)
    foot = Point(top.x - lean * rise, top.y - rise)
    if not planner.balance.is_firm(foot) { return none }
    Choice(spot, lean, :on_ink(foot), prop_cost(lean, rise))
  })
}

// Those whose feet a worker can get to, with the cost of that added.
fn with_access(choices: [Choice], planner: Planner) -> List<Choice> {
  access = Access(Box.enclosing(choices.map(it => it.place.foot())) else return [], planner)
  choices.filter_map(choice => {
    ropes = try access.ropes_to(choice.place.foot())
    Choice { ..choice, cost: choice.cost + ropes.sum(rope => rope.cost) }
  })
}

fn Place.foot(self) -> Point {
  match self {
    :on_bay(aim) => aim.foot
    :on_ink(rough_foot) => rough_foot
  }
}

fn from_bays(spot: Cell, heights: Heights) -> List<Choice> {
  aims_at(center_of(spot), heights.routes)
    .filter(aim => aim.base != :ground)
    .map(aim => Choice(spot, aim.lean, :on_bay(aim), aim.cost))
}

// Adds the first of these props that can be built, and says whether there was one. A prop may stop
// short of its spot, so `helps` says whether the cell that it really holds will do.
pub fn put_up_first(
  choices: [Choice],
  edit heights: Heights,
  edit planner: Planner,
  helps: fn(Balance, Cell) -> Bool,
) -> ignorable Bool {
  // Building out to a bay is slow, so each gets one try.
  var refused = Set<Bay>()
  for choice in choices {
    aim = choice.aim(planner.scaffold) else continue
    if aim.base is :top_of(bay) and refused.has(bay) { continue }
    propping = aim.propping(planner.scaffold, held => {
      planner.balance.is_one_body(held, choice.spot) and helps(planner.balance, held)
    }) else continue

    if heights.put_up(propping, edit planner) { return true }
    if aim.base is :top_of(bay) { refused.add(bay) }
  }

  false
}

// The exact aim, if there's a place for the foot after all.
fn Choice.aim(self, scaffold: Scaffold) -> Aim? {
  if @place is :on_bay(aim) { return aim }
  top = center_of(@spot)
  foot = try foot_below(top, @lean, scaffold)
  Aim { foot, lean: @lean, rise: top.y - foot.y, base: :ink, cost: @cost }
}
