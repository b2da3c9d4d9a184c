// The bays that no route from the ground gets to, and the ways to them from the ink.
import ./bays { Bay, Routes, built_bays }
import ./footings { Footing, footing_on, footing_range, jack_under }
import ./geometry { Box, bay_size }
import ./layout { bays_of }
import ./piece { Piece }
import ./planner { Planner }
import ./props { Propping }
import ./ropes { Access }

pub type Heights {
  free: Set<Bay>,
  // The two jacks for each of those bays that's just above ink, firm or not.
  jacks: Map<Bay, List<Piece>> = Map(),
  footings: Map<Bay, Footing> = Map(),
  pub readonly routes: Routes = Routes(Set(), Set()),
}

pub fn Heights.new(planner: Planner) -> Heights {
  free = Set.of(planner.free.keys().filter(bay => planner.routes.cost_to(bay) is none))
  var heights = Heights { free }
  for bay in free {
    if free.has(bay.moved(0, -1)) { continue }
    left = jack_under(bay.corner(0, 0), planner.scaffold) else continue
    heights.jacks[bay] = [left, jack_under(bay.corner(1, 0), planner.scaffold) else continue]
  }

  heights.survey(planner)
  heights
}

// A route starts in a bay that has a deck already, or on a new footing.
fn Heights.survey(edit self, planner: Planner) {
  scaffold = planner.scaffold
  built = built_bays(scaffold)
  decked = scaffold.pieces.filter(it => it.kind == :deck).flat_map(bays_of)
  for jack in scaffold.pieces.filter(it => it.kind == :jack) { @give_way_to(jack) }
  var starts = Map.of(decked.filter(bay => built.has(bay) and @free.has(bay)), bay => (bay, 0))
  for bay, jacks in @jacks {
    if starts.has(bay) or not @free.has(bay) { continue }
    if not @footings.has(bay) { @footings[bay] = footing_on(jacks, planner) else continue }

    starts[bay] = @footings[bay].cost
  }

  @routes = Routes.from(starts, @free, built)
}

// New pieces may be in the way of a footing that's near them, or make it cheaper.
fn Heights.forget_footings_by(edit self, added: [Piece]) {
  columns = Set.of(added.map(piece => piece.middle().x / bay_size))
  @footings.retain((bay, _) => not any step in -footing_range..=footing_range {
    columns.has(bay.column + step)
  })
}

// A long jack is where the side of a lower bay would have to go.
fn Heights.give_way_to(edit self, jack: Piece) {
  for level in jack.from.y / bay_size..jack.to.y / bay_size {
    for side in 0..2 {
      @free.swap_remove(Bay { column: jack.to.x / bay_size - side, level })
    }
  }
}

// Adds a prop that's on the ink or on one of these bays, with all that it needs. Returns false if
// the rules refuse it, or the crew couldn't fix it.
pub fn Heights.put_up(edit self, propping: Propping, edit planner: Planner) -> Bool {
  size = copy planner.scaffold.pieces.size
  (access, path) = @way_to(propping, planner) else return false
  if not planner.put_up_on_ink(propping, access, path, @free) { return false }
  @forget_footings_by(planner.scaffold.pieces[size..])
  @survey(planner)
  true
}

// The pieces that get a worker onto the ink, and the bays from there to the prop's foot.
fn Heights.way_to(self, propping: Propping, planner: Planner) -> (List<Piece>, List<Bay>)? {
  if propping.base is :top_of(bay) {
    path = @routes.path_to(bay)
    return (@footings.get(path[0])?.pieces else [], path)
  }

  foot = propping.prop.from
  ropes = try Access(Box.around(foot, foot), planner).ropes_to(foot)
  (ropes.map(rope => rope.piece), [])
}
