// Plans the scaffolding for a drawing: it props one overhang after another, from the lowest up.
import ./balance { Balance }
import ./bays { Bay, Routes, built_bays, free_bays }
import ./drawing { Drawing }
import ./framing
import ./geometry { Point, bay_size }
import ./idle { is_loose, take_down_idle }
import ./jobs { is_within_reach }
import ./on_ink { prop_from_ink, stop_slide }
import ./piece { Piece }
import ./props { Propping, best_propping }
import ./scaffold { Scaffold, can_clamp, is_supported }
import ./silhouette { Cell, Fill, Silhouette, center_of, grain, grid_width }
import ./sliding { slides }

// Spots that are within this many cells of each other are tried together.
const nearness = bay_size / grain

// `red_marks` are the overhangs that no prop could reach.
pub type Plan {
  pub readonly scaffold: Scaffold,
  pub readonly fills: List<Fill> = [],
  pub readonly red_marks: List<Point> = [],
}
  // The fills that are drawn are the ones that the pieces keep out of.
  claim @scaffold.fill_boxes == @fills.map(fill => fill.box)
  // No jack is left with nothing on it.
  claim every piece in @scaffold.pieces {
    if piece.kind == :jack { is_joined(piece, piece.to, @scaffold.pieces) }
  }
  // No pole or brace ends in the air.
  claim every piece in @scaffold.pieces {
    if piece.kind is :upright | :ledger | :brace {
      is_joined(piece, piece.from, @scaffold.pieces)
        and is_joined(piece, piece.to, @scaffold.pieces)
    }
  }

// Whether this end of a piece is on the ground, on another pole, at an end of a brace, on top of
// a jack or at the foot of a prop.
spec fn is_joined(piece: Piece, end: Point, pieces: [Piece]) -> Bool {
  end.y == 0 or any other in pieces {
    other != piece and match other.kind {
      :upright | :ledger => other.bears(end)
      :brace => end == other.from or end == other.to
      :prop => end == other.from
      :jack => end == other.to
      :deck | :ladder | :rope => false
    }
  }
}

pub fn Plan.empty() -> Plan { Plan { scaffold: Scaffold(Drawing {}) } }

// The plan keeps the earlier pieces that the drawing still allows, and extends them.
pub fn Plan.new(drawing: Drawing, earlier: [Piece] = []) -> Plan {
  claim result.scaffold.drawing == drawing

  fills = Silhouette(drawing.strokes).fills()
  var scaffold = Scaffold(drawing, fill_boxes: fills.map(fill => fill.box))
  touching = earlier.filter(it => it.kind != :prop or scaffold.bodies.contact(it.to) is not none)
  restore(edit scaffold, touching)

  // Nothing is idle until the new props have had the chance to use it. What comes down may then
  // have been in the way of a prop or a walkway, so this goes on until it has nothing new to try.
  free = free_bays(scaffold)
  var tried = Set<List<Piece>>(), tidied = List<Piece>(), balance = scaffold.balance()
  loop {
    invariant every piece in tidied { not is_loose(piece, tidied) }

    tried.add(scaffold.pieces)
    add_props(edit scaffold, edit balance, free)
    framing.add_walkways(edit scaffold, free)

    // A search for what's idle is slow, and would find nothing in what the last one left.
    if tidied == scaffold.pieces or not take_down_idle(edit scaffold) { break }
    tidied = copy scaffold.pieces
    balance = scaffold.balance()
    if tried.has(scaffold.pieces) { break }
  }

  Plan { scaffold, fills, red_marks: balance.red_marks() }
}

// New bays can make a prop worth having that wasn't before. Going on until none is left means that
// a finished plan comes back from the planner just as it was, as it has to after a reload.
fn add_props(edit scaffold: Scaffold, edit balance: Balance, free: Set<Bay>) {
  claim scaffold.drawing == old scaffold.drawing and scaffold.fill_boxes == old scaffold.fill_boxes

  loop {
    size = copy scaffold.pieces.size
    prop_overhangs(edit scaffold, edit balance, free)
    prop_flanks(edit scaffold, edit balance, free)

    // The ink is only built on once the ground can do no more.
    if scaffold.pieces.size == size { prop_from_ink(edit scaffold, edit balance, free) }
    if scaffold.pieces.size == size { stop_slides(edit scaffold, edit balance, free) }
    if scaffold.pieces.size == size { return }
  }
}

// Ink that has lost one prop may be kept firm by a later one. What stands on it then has to wait
// for that, and so takes another turn.
fn restore(edit scaffold: Scaffold, earlier: [Piece]) {
  claim scaffold.drawing == old scaffold.drawing and scaffold.fill_boxes == old scaffold.fill_boxes

  loop {
    size = copy scaffold.pieces.size
    for piece in earlier {
      if not has_lost_its_pole(piece, earlier, scaffold) { scaffold.add(piece) }
    }

    clear_stubs(edit scaffold)
    is_any_late = earlier.any(it => {
      it.kind is :prop | :jack | :rope
        and scaffold.accepts(it)
        and not is_supported(it, scaffold.pieces)
    })

    if scaffold.pieces.size <= size or not is_any_late { return }
  }
}

// Such a prop comes down, even if the stroke that cut the pole is right under its foot.
fn has_lost_its_pole(piece: Piece, earlier: [Piece], scaffold: Scaffold) -> Bool {
  piece.kind == :prop
    and not can_clamp(piece.from, scaffold.pieces)
    and can_clamp(piece.from, earlier)
}

// A stroke through the scaffolding leaves stubs that are of no use. Each one that's taken down may
// leave others.
fn clear_stubs(edit scaffold: Scaffold) {
  claim scaffold.drawing == old scaffold.drawing and scaffold.fill_boxes == old scaffold.fill_boxes

  loop {
    var useful = List<Piece>()
    for i, piece in scaffold.pieces {
      // A bare upright is left for now, since the new work may be built on it.
      is_stub = piece.kind != :upright and is_loose(piece, scaffold.pieces)
      if is_within_reach(piece, scaffold.pieces[..i]) and not is_stub { useful.push(piece) }
    }

    if useful.size == scaffold.pieces.size { return }
    scaffold.take_down()
    scaffold.salvage(useful)
  }
}

fn prop_overhangs(edit scaffold: Scaffold, edit balance: Balance, free: Set<Bay>) {
  // Each turn adds a prop or gives up on a spot, so the work always ends.
  var tried = Set<Cell>(), routes = Routes(free, built_bays(scaffold))
  var waiting = untried(balance, tried)
  while waiting.first() is some(lowest) {
    // They're in order, so only the first few can be near the lowest.
    low = waiting.partition_point(cell => cell - lowest <= nearness * grid_width)
    spots = waiting[..low].filter(it => are_near(it, lowest) and balance.is_one_body(it, lowest))
    best = best_propping(
      spots,
      routes,
      scaffold,
      held => balance.helps(held, spots[0]),
      is_for_a_margin: not balance.is_failing(spots[0]),
    )
    if best is some(propping) {
      is_added = put_up(propping, edit scaffold, edit balance, edit routes, free)

      // The prop may have gone to a neighbor, and left this spot to fall.
      if not is_added or not balance.is_failing(lowest) { tried.add(lowest) }
      waiting = untried(balance, tried)
    } else {
      // A spot that's failing is worth more trouble, so it still gets a turn of its own.
      tried.extend(spots.filter(cell => balance.is_failing(lowest) or not balance.is_failing(cell)))
      left = waiting[..low].filter(cell => not are_near(cell, lowest) or not tried.has(cell))
      waiting.replace_range(0, low, left)
      if waiting.is_empty() { waiting = untried(balance, tried) }
    }
  }
}

// A stretch that sags where no prop can reach it may still be carried from beside it.
fn prop_flanks(edit scaffold: Scaffold, edit balance: Balance, free: Set<Bay>) {
  var flanks = Set.of(balance.flanks()), routes = Routes(free, built_bays(scaffold))
  for spot in balance.flanks() {
    if not flanks.has(spot) { continue }
    propping = best_propping([spot], routes, scaffold, held => flanks.has(held)) else continue
    put_up(propping, edit scaffold, edit balance, edit routes, free)
    flanks = Set.of(balance.flanks())
  }
}

fn stop_slides(edit scaffold: Scaffold, edit balance: Balance, free: Set<Bay>) {
  claim scaffold.drawing == old scaffold.drawing and scaffold.fill_boxes == old scaffold.fill_boxes

  for slide in slides(scaffold) {
    var routes = Routes(free, built_bays(scaffold))
    best = best_propping(
      slide.spots,
      routes,
      scaffold,
      held => balance.is_one_body(held, slide.spots[0]),
      unwanted_lean: slide.lean,
    )
    is_stopped =
      best is some(propping) and put_up(propping, edit scaffold, edit balance, edit routes, free)
    if not is_stopped { stop_slide(slide, edit scaffold, edit balance, free) }
  }
}

// Builds out to a prop and adds it. Returns false if the rules refuse it.
fn put_up(
  propping: Propping,
  edit scaffold: Scaffold,
  edit balance: Balance,
  edit routes: Routes,
  free: Set<Bay>,
) -> ignorable Bool {
  if propping.bay is some(bay) { framing.build(edit scaffold, routes.path_to(bay), free) }
  routes = Routes(free, built_bays(scaffold))
  if not scaffold.add(propping.prop) { return false }
  balance.hold([propping.held])
  true
}

fn untried(balance: Balance, tried: Set<Cell>) -> List<Cell> {
  overhangs = balance.overhangs().filter(cell => not tried.has(cell))
  if overhangs.is_empty() {
    balance.last_resorts().filter(cell => not tried.has(cell))
  } else {
    overhangs
  }
}

fn are_near(a: Cell, b: Cell) -> Bool {
  (across, up) = (a % grid_width - b % grid_width, a / grid_width - b / grid_width)
  across * across + up * up <= nearness * nearness
}
