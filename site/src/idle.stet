// Finds the scaffolding that serves no prop, and takes it down.
import ./bays { Bay }
import ./framing { is_walkway_level }
import ./geometry { Box, Point, bay_size }
import ./jobs { can_reach, is_within_reach }
import ./layout { Layout, bays_of }
import ./piece { Piece }
import ./scaffold { Scaffold, can_clamp }
import ./sequence { in_building_order }

// Returns whether anything changed. Each turn leaves less scaffolding, so the work always ends.
pub fn take_down_idle(edit scaffold: Scaffold) -> Bool {
  claim every piece in scaffold.pieces { not is_loose(piece, scaffold.pieces) }

  var has_changed = false
  loop {
    useful = without_loose_ends(without_spare_ropes(pieces_in_use(scaffold), scaffold))
    if useful == scaffold.pieces { return has_changed }
    scaffold.take_down()
    scaffold.salvage(useful)
    has_changed = true
  }
}

// A pole that sticks out is changed for the next size down, until it ends at something.
fn without_loose_ends(take pieces: List<Piece>) -> List<Piece> {
  claim every piece in result { not is_loose(piece, result) }

  var left = pieces
  while left.find_last_where(piece => is_loose(piece, left)) is some(i) {
    bays = if left[i].kind == :upright { left[i].bays() } else { 1 }
    if bays > 1 { left[i] = left[i].stretch(0, bays - 1) } else { left.remove(i) }
  }

  left
}

// Whether the far end of a piece leads nowhere.
pub fn is_loose(piece: Piece, pieces: [Piece]) -> Bool {
  match piece.kind {
    :upright | :jack =>
      piece.to.y > 0 and not pieces.any(other => other != piece and meets(other, piece.to))
    :brace => not can_clamp(piece.to, pieces)
    :ladder => not pieces.any(other => piece.leads_to(other))
    else => false
  }
}

fn meets(piece: Piece, point: Point) -> Bool {
  match piece.kind {
    :brace => point == piece.from or point == piece.to
    :prop => point == piece.from
    else => piece.bears(point)
  }
}

// The pieces of the bays that hold up a prop, and of as few others as the crew needs to build
// those.
fn pieces_in_use(scaffold: Scaffold) -> List<Piece> {
  (pieces, layout) = (scaffold.pieces, Layout(scaffold.pieces))
  if pieces_in(layout.bearing, pieces) == pieces { return pieces }

  // Where either would do, a whole bay is kept and not just one of its poles.
  var kept = Set.of(pieces.flat_map(bays_of))
  spare = kept.keys().filter(bay => not layout.bearing.has(bay))
  shed(edit kept, spare.sorted_by(bay => not layout.is_framed(bay)), layout, scaffold)
  in_building_order(pieces_in(kept, pieces), scaffold).0
}

// Drops each of these bays that the bearing ones can be built without, from the last to the first.
// Nearly always that's all of them, so it tries them together before it tries them by halves.
fn shed(edit kept: Set<Bay>, spare: [Bay], layout: Layout, scaffold: Scaffold) {
  gone = layout.with_loads(spare)
  fewer = Set.of(kept.keys().filter(bay => not gone.has(bay)))
  (_, stranded) = in_building_order(pieces_in(fewer, scaffold.pieces), scaffold)

  // A deck or a ladder is only there for getting to the rest.
  missed = stranded.filter(piece => piece.kind is not :deck | :ladder | :rope)
  if not missed.any(it => it.kind == :prop or bays_of(it).any(bay => layout.bearing.has(bay))) {
    kept = fewer
  } else if spare.size > 1 {
    shed(edit kept, spare[spare.size / 2..], layout, scaffold)
    shed(edit kept, spare[..spare.size / 2], layout, scaffold)
  }
}

// Drops each rope ladder that all the other parts can be built without, from the longest down.
fn without_spare_ropes(take pieces: List<Piece>, site: Scaffold) -> List<Piece> {
  var kept = pieces
  for rope in kept.filter(it => it.kind == :rope).sorted_by(it => it.from.y - it.to.y) {
    others = kept.filter(it => it != rope)
    if is_only_way(rope, others) { continue }
    (order, stranded) = in_building_order(others, site)
    if stranded.all(it => it.kind == :rope) { kept = order }
  }

  kept
}

// Whether some piece plainly needs this rope ladder, which saves trying to build them without it.
fn is_only_way(rope: Piece, others: [Piece]) -> Bool {
  others.any(piece => {
    if rope.leads_to(piece) {
      return not others.any(it => it != piece and it.leads_to(piece))
    }

    can_reach(piece.from, [rope]) and not is_within_reach(piece, others)
  })
}

// The pieces that make up these bays, and the walkways from one of them to another.
fn pieces_in(bays: Set<Bay>, pieces: [Piece]) -> List<Piece> {
  walkways = pieces.filter(piece => is_walkway_between(piece, bays))
  pieces.flat_map(piece => {
    own = bays_of(piece)
    is_kept = match piece.kind {
      :prop | :rope => true
      :ledger => return if walkways.has(piece) { [piece] } else { stretches_along(bays, piece) }
      :deck => bays.has(own[0]) or walkways.any(ledger => ledger.bears(piece.middle()))
      :ladder => bays.has(own[0]) and bays.has(own[0].moved(0, 1))
      :upright | :brace | :jack => own.any(bay => bays.has(bay))
    }

    if is_kept { [piece] } else { [] }
  })
}

fn is_walkway_between(piece: Piece, bays: Set<Bay>) -> Bool {
  (span, level) = (Box.around(piece.from, piece.to), piece.from.y / bay_size)
  piece.kind == :ledger
    and is_walkway_level(level)
    and bays.has(Bay { column: span.left / bay_size - 1, level })
    and bays.has(Bay { column: span.right / bay_size, level })
}

// A bay may have been built on a walkway's long ledger. When the walkway goes, it keeps its share.
fn stretches_along(bays: Set<Bay>, ledger: Piece) -> List<Piece> {
  var stretches = List<Piece>(), start = 0
  for end in 0..=ledger.bays() {
    if end < ledger.bays() and bays_of(ledger.stretch(end, end + 1)).any(bay => bays.has(bay)) {
      continue
    }

    if start < end { stretches.push(ledger.stretch(start, end)) }
    start = end + 1
  }

  stretches
}
