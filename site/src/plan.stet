// Plans the scaffolding for a drawing. It keeps what it can of an earlier plan, adds props, and
// takes down what's then idle.
import ./drawing { Drawing }
import ./geometry { Point }
import ./idle { is_loose }
import ./jobs { is_within_reach }
import ./on_ground { prop_flanks, prop_overhangs }
import ./on_ink { prop_from_ink }
import ./piece { Piece }
import ./planner { Planner }
import ./scaffold { Scaffold, can_clamp, grip_of, is_supported }
import ./silhouette { Fill, Silhouette }
import ./sliding { stop_slides }

// `red_marks` are the overhangs that no prop could reach.
pub type Plan {
  pub readonly scaffold: Scaffold,
  pub readonly fills: List<Fill> = [],
  pub readonly red_marks: List<Point> = [],
}
  // The fills that are drawn are the ones that the pieces keep out of.
  claim @scaffold.fill_boxes == @fills.map(fill => fill.box)
  // No jack is left with nothing on it.
  claim every piece in @scaffold.pieces {
    if piece.kind == :jack { is_joined(piece, piece.to, @scaffold.pieces) }
  }
  // No pole or brace ends in the air.
  claim every piece in @scaffold.pieces {
    if piece.kind is :upright | :ledger | :brace {
      is_joined(piece, piece.from, @scaffold.pieces)
        and is_joined(piece, piece.to, @scaffold.pieces)
    }
  }

// Whether this end of a piece is on the ground, on another pole, at an end of a brace, on top of
// a jack or at the foot of a prop.
spec fn is_joined(piece: Piece, end: Point, pieces: [Piece]) -> Bool {
  end.y == 0 or any other in pieces {
    other != piece and match other.kind {
      :upright | :ledger => other.bears(end)
      :brace => end == other.from or end == other.to
      :prop => end == other.from
      :jack => end == other.to
      :deck | :ladder | :rope => false
    }
  }
}

pub fn Plan.empty() -> Plan { Plan { scaffold: Scaffold(Drawing {}) } }

// The plan keeps the earlier pieces that the drawing still allows, and extends them.
pub fn Plan.new(drawing: Drawing, earlier: [Piece] = []) -> Plan {
  claim result.scaffold.drawing == drawing

  fills = Silhouette(drawing.strokes).fills()
  var scaffold = Scaffold(drawing, fill_boxes: fills.map(fill => fill.box))
  touching = earlier.filter(it => it.kind != :prop or scaffold.bodies.contact(it.to) is not none)
  restore(edit scaffold, touching)

  // Nothing is idle until the new props have had the chance to use it. What comes down may then
  // have been in the way of a prop or a walkway, so this goes on until there's nothing new to try.
  var tried = Set.of([scaffold.pieces]), planner = Planner(scaffold)
  extend(edit planner)
  while planner.take_down_idle() and tried.add(planner.scaffold.pieces) { extend(edit planner) }
  Plan { scaffold: planner.scaffold, fills, red_marks: planner.balance.red_marks() }
}

fn extend(edit planner: Planner) {
  add_props(edit planner)
  planner.add_walkways()
}

// New bays can make a prop worth having that wasn't before. Going on until none is left means that
// a finished plan comes back from the planner just as it was, as it has to after a reload.
fn add_props(edit planner: Planner) {
  loop {
    size = copy planner.scaffold.pieces.size
    prop_overhangs(edit planner)
    prop_flanks(edit planner)

    // The ink is only built on once the ground can do no more.
    if planner.scaffold.pieces.size == size { prop_from_ink(edit planner) }
    if planner.scaffold.pieces.size == size { stop_slides(edit planner) }
    if planner.scaffold.pieces.size == size { return }
  }
}

// Ink that has lost one prop may be kept firm by a later one. What stands on it then has to wait
// for that, and so takes another turn.
fn restore(edit scaffold: Scaffold, earlier: [Piece]) {
  loop {
    size = copy scaffold.pieces.size
    for piece in earlier {
      if not has_lost_its_pole(piece, earlier, scaffold) { scaffold.add(piece) }
    }

    clear_stubs(edit scaffold)
    is_any_late = earlier.any(it => {
      grip_of(it) is not none and scaffold.accepts(it) and not is_supported(it, scaffold.pieces)
    })

    if scaffold.pieces.size <= size or not is_any_late { return }
  }
}

// Such a prop comes down, even if the stroke that cut the pole is right under its foot.
fn has_lost_its_pole(piece: Piece, earlier: [Piece], scaffold: Scaffold) -> Bool {
  piece.kind == :prop
    and not can_clamp(piece.from, scaffold.pieces)
    and can_clamp(piece.from, earlier)
}

// A stroke through the scaffolding leaves stubs that are of no use. Each one that's taken down may
// leave others.
fn clear_stubs(edit scaffold: Scaffold) {
  loop {
    var useful = List<Piece>()
    for i, piece in scaffold.pieces {
      // A bare upright is left for now, since the new work may be built on it.
      is_stub = piece.kind != :upright and is_loose(piece, scaffold.pieces)
      if is_within_reach(piece, scaffold.pieces[..i]) and not is_stub { useful.push(piece) }
    }

    if useful.size == scaffold.pieces.size { return }
    scaffold.take_down()
    scaffold.salvage(useful)
  }
}
