// A plan in the making. Every change to its scaffold goes through here, which keeps what's known
// about that scaffold up to date.
import ./balance { Balance }
import ./bays { Bay, Routes, built_bays, free_bays }
import ./framing
import ./idle { is_loose }
import ./jobs { is_within_reach }
import ./piece { Piece }
import ./props { Propping }
import ./scaffold { Scaffold }

pub type Planner {
  pub readonly scaffold: Scaffold,
  // How the drawing stands on the props so far.
  pub readonly balance: Balance,
  // The bays that have room for scaffolding, and the cheapest way from the ground to each.
  pub readonly free: Set<Bay>,
  pub readonly routes: Routes,
  // The pieces that were left when the idle ones last came down.
  tidied: List<Piece> = [],
}
  claim every piece in @tidied { not is_loose(piece, @tidied) }

pub fn Planner.new(take scaffold: Scaffold) -> Planner {
  free = free_bays(scaffold)
  Planner { scaffold, balance: scaffold.balance(), free, routes: from_ground(free, scaffold) }
}

fn from_ground(free: Set<Bay>, scaffold: Scaffold) -> Routes { Routes(free, built_bays(scaffold)) }

// Builds from the ground out to a prop, and adds it. Returns false if the rules refuse the prop.
pub fn Planner.put_up(edit self, propping: Propping) -> ignorable Bool {
  if propping.base is :top_of(bay) {
    framing.build(edit @scaffold, @routes.path_to(bay), @free)
    @routes = from_ground(@free, @scaffold)
  }

  @add_prop(propping)
}

// Adds the pieces that give a way onto the ink, then a path of bays, and then the prop. It adds
// nothing, and returns false, unless the rules allow the prop and the crew can fix every piece.
// `heights` are the free bays that the ground has no route to, so building there changes no route.
pub fn Planner.put_up_on_ink(
  edit self,
  propping: Propping,
  access: [Piece],
  path: [Bay],
  heights: Set<Bay>,
) -> Bool {
  size = copy @scaffold.pieces.size
  @scaffold.salvage(access)
  framing.build(edit @scaffold, path, heights)
  pieces = @scaffold.pieces
  is_in_reach = is_within_reach(propping.prop, pieces)
    and every i in size..pieces.size { is_within_reach(pieces[i], pieces[..i]) }
  if is_in_reach and @add_prop(propping) { return true }
  @scaffold.take_down_to(size)
  false
}

fn Planner.add_prop(edit self, propping: Propping) -> Bool {
  if not @scaffold.add(propping.prop) { return false }
  @balance.hold([propping.held])
  true
}

pub fn Planner.add_walkways(edit self) { framing.add_walkways(edit @scaffold, @free) }

// Returns whether anything came down.
pub fn Planner.take_down_idle(edit self) -> Bool {
  claim every piece in @scaffold.pieces { not is_loose(piece, @scaffold.pieces) }

  // The search is slow, and would find nothing in what the last one left.
  if @scaffold.pieces == @tidied or not idle.take_down_idle(edit @scaffold) { return false }
  @tidied = copy @scaffold.pieces
  @balance = @scaffold.balance()
  @routes = from_ground(@free, @scaffold)
  true
}
