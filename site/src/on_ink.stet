// Props what the ground can't, from ink that's firm.
import ./balance { Balance }
import ./bays { Bay, Routes, built_bays }
import ./footings { Footing, drop_from, foot_below, footing_on, jack_under }
import ./geometry { Box, Point, bay_size }
import ./layout { bays_of }
import ./piece { Piece }
import ./planner { Planner }
import ./props { Aim, Propping, aims_at, prop_cost, screw_out }
import ./ropes { Access }
import ./scaffold { Scaffold }
import ./silhouette { Cell, center_of }
import ./sliding { Slide }

// What any prop costs, so that one which carries a lot is better than two which carry a little.
const cost_of_a_prop = 100

// There are few props up here, so one that leans looks as if it might slip.
const cost_of_leaning = 100

// Goes through the drawing a body at a time, since each may be the footing for the next.
pub fn prop_from_ink(edit planner: Planner) {
  failures = planner.balance.failures()
  if failures.is_empty() { return }

  // Each turn leaves less that would give way, or gives up on some spots, so the work always ends.
  var tried = Set<Cell>(), heights = Heights(planner)
  for failing in failures {
    while planner.balance.is_failing(failing) {
      spots = planner.balance.carriers(failing).filter(spot => not tried.has(spot))
      if spots.is_empty() { break }
      if not heights.prop_one(spots, edit planner, (now, spot) => now.relief(spot), _ => true) {
        tried.extend(spots)
        break
      }
    }
  }
}

// Gives a part that would slide a prop that's upright or leans the other way, if one can reach.
pub fn stop_slide(slide: Slide, edit planner: Planner) {
  bodies = copy planner.scaffold.bodies
  var heights = Heights(planner)
  _ = heights.prop_one(
    slide.spots,
    edit planner,
    (_, _) => 1,
    aim => {
      aim.lean != slide.lean and (aim.bay is not none or bodies.body_near(aim.foot) != slide.body)
    },
  )
}

// The bays that no route from the ground gets to, and the ways to them from the ink.
type Heights {
  free: Set<Bay>,
  // The two jacks for each of those bays that's just above ink, firm or not.
  jacks: Map<Bay, List<Piece>> = Map(),
  footings: Map<Bay, Footing> = Map(),
  routes: Routes = Routes(Set(), Set()),
}

fn Heights.new(planner: Planner) -> Heights {
  free = Set.of(planner.free.keys().filter(bay => planner.routes.cost_to(bay) is none))
  var heights = Heights { free }
  for bay in free {
    if free.has(bay.moved(0, -1)) { continue }
    left = jack_under(bay.corner(0, 0), planner.scaffold) else continue
    heights.jacks[bay] = [left, jack_under(bay.corner(1, 0), planner.scaffold) else continue]
  }

  heights.survey(planner)
  heights
}

// A route starts in a bay that has a deck already, or on a new footing.
fn Heights.survey(edit self, planner: Planner) {
  scaffold = planner.scaffold
  built = built_bays(scaffold)
  decked = scaffold.pieces.filter(it => it.kind == :deck).flat_map(bays_of)
  for jack in scaffold.pieces.filter(it => it.kind == :jack) { @give_way_to(jack) }
  var starts = Map.of(decked.filter(bay => built.has(bay) and @free.has(bay)), bay => (bay, 0))
  for bay, jacks in @jacks {
    if starts.has(bay) or not @free.has(bay) { continue }
    if not @footings.has(bay) { @footings[bay] = footing_on(jacks, planner) else continue }

    starts[bay] = @footings[bay].cost
  }

  @routes = Routes.from(starts, @free, built)
}

// New pieces may be in the way of a footing that's near them, or make it cheaper.
fn Heights.forget_footings_by(edit self, added: [Piece]) {
  columns = Set.of(added.map(piece => piece.middle().x / bay_size))
  @footings.retain((bay, _) => not any step in -2..=2 { columns.has(bay.column + step) })
}

// A long jack is where the side of a lower bay would have to go.
fn Heights.give_way_to(edit self, jack: Piece) {
  for level in jack.from.y / bay_size..jack.to.y / bay_size {
    for side in 0..2 {
      @free.swap_remove(Bay { column: jack.to.x / bay_size - side, level })
    }
  }
}

// A way to prop a spot. A foot that's on the ink has only been placed roughly.
data Choice { spot: Cell, aim: Aim }

fn Choice.cost(self) -> Int {
  cost_of_a_prop + cost_of_leaning * @aim.lean.abs() + @aim.cost
}

// Adds the prop that does the most good for its cost, at one of these spots. Returns false if
// there's none that does any.
fn Heights.prop_one(
  edit self,
  spots: [Cell],
  edit planner: Planner,
  good: fn(Balance, Cell) -> Int,
  suits: fn(Aim) -> Bool,
) -> Bool {
  // Most spots have nothing to stand a prop on, so only the others are weighed up.
  stands = spots.flat_map(spot => stands_under(spot, planner))
  on_bays = spots.flat_map(spot => @from_bays(spot))
  in_reach = Set.of((stands + on_bays).map(it => it.spot))
  worth = Map.of(in_reach.keys(), spot => (spot, good(planner.balance, spot)))
  choices = with_access(stands.filter(it => worth[it.spot] > 0), planner)
    + on_bays.filter(it => worth[it.spot] > 0)
  var refused = Set<Bay>()
  for choice in choices.sorted_by(it => 1000 * it.cost() / worth[it.spot]) {
    (scaffold, balance) = (planner.scaffold, planner.balance)
    if not suits(choice.aim) { continue }
    if choice.aim.bay is some(bay) and refused.has(bay) { continue }
    prop = screw_out(placed(choice, scaffold) else continue, scaffold) else continue
    held = scaffold.bodies.contact(prop.to) else continue
    if not balance.is_one_body(held, choice.spot) or good(balance, held) == 0 { continue }
    if scaffold.pieces.any(it => it.doubles(prop)) { continue }
    if @put_up(Propping { prop, held, bay: choice.aim.bay }, edit planner) { return true }
    if choice.aim.bay is some(bay) { refused.add(bay) }
  }

  false
}

// Adds a prop and all that it needs, if the rules allow them and the crew can fix them.
fn Heights.put_up(edit self, propping: Propping, edit planner: Planner) -> Bool {
  (size, foot) = (copy planner.scaffold.pieces.size, propping.prop.from)
  var access = List<Piece>(), path = List<Bay>()
  if propping.bay is some(bay) {
    path = @routes.path_to(bay)
    if @footings.get(path[0]) is some(footing) { access = copy footing.pieces }
  } else {
    ropes = Access(Box.around(foot, foot), planner).ropes_to(foot) else return false
    access = ropes.map(rope => rope.piece)
  }

  if not planner.put_up_on_ink(propping, access, path, @free) { return false }
  @forget_footings_by(planner.scaffold.pieces[size..])
  @survey(planner)
  true
}

fn Heights.from_bays(self, spot: Cell) -> List<Choice> {
  aims_at(center_of(spot), @routes)
    .filter(aim => aim.bay is not none)
    .map(aim => Choice { spot, aim })
}

// The props on the ink itself whose feet a worker can get to, with the cost of that added.
fn with_access(choices: [Choice], planner: Planner) -> List<Choice> {
  access = Access(Box.enclosing(choices.map(it => it.aim.foot)) else return [], planner)
  choices.filter_map(choice => {
    cost = choice.aim.cost + (try access.ropes_to(choice.aim.foot)).sum(rope => rope.cost)
    Choice { ..choice, aim: Aim { ..choice.aim, cost } }
  })
}

fn stands_under(spot: Cell, planner: Planner) -> List<Choice> {
  top = center_of(spot)
  [0, -1, 1].filter_map(lean => {
    // One that leans through the corners of the bays would be in the way of their braces.
    if lean != 0 and (top.x - lean * top.y) % bay_size == 0 { return none }
    rise = try drop_from(top, lean, planner.scaffold)
    foot = Point(top.x - lean * rise, top.y - rise)
    if not planner.balance.is_firm(foot) { return none }
    Choice { spot, aim: Aim { foot, lean, rise, bay: none, cost: prop_cost(lean, rise) } }
  })
}

fn placed(choice: Choice, scaffold: Scaffold) -> Aim? {
  if choice.aim.bay is not none { return choice.aim }
  top = center_of(choice.spot)
  foot = try foot_below(top, choice.aim.lean, scaffold)
  Aim { ..choice.aim, foot, rise: top.y - foot.y }
}
