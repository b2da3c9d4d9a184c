// Reads the bays back from a list of pieces, and works out which of them holds up which.
import ./bays { Bay }
import ./geometry { Box, Point, bay_size }
import ./piece { Piece }
import ./scaffold { can_clamp }

// The bays that a piece is part of. A pole is on the line between two, a deck is the floor of one,
// a jack is under two, and a prop goes with the one that it stands on.
pub fn bays_of(piece: Piece) -> List<Bay> {
  (from, box) = (piece.from, Box.around(piece.from, piece.to))
  match piece.kind {
    :prop if from.y == 0 => []
    :prop => [Bay { column: from.x / bay_size, level: (from.y - 1) / bay_size }]
    :jack => indexes(from.x, from.x).map(column => Bay { column, level: box.top / bay_size })
    :upright | :ledger => indexes(box.left, box.right).flat_map(column => {
      indexes(box.bottom, box.top).map(level => Bay { column, level })
    })
    else => [Bay { column: box.left / bay_size, level: box.bottom / bay_size }]
  }
}

// The columns or levels that a line runs through, or those on each side of it.
fn indexes(low: Int, high: Int) -> List<Int> {
  if low == high { return [(low - 1).floor_div(bay_size), low / bay_size] }
  List.filled_by((high - low) / bay_size, i => low / bay_size + i)
}

pub type Layout {
  // The bays that are there, though a stroke may have taken some of their pieces.
  framed: Set<Bay>,
  hung: Set<Bay>,
  // The bays that have a jack under each leg.
  footed: Set<Bay>,
  // The bays that props stand on, and all that hold those up.
  pub readonly bearing: Set<Bay> = Set(),
}

pub fn Layout.new(pieces: [Piece]) -> Layout {
  var framed = Set.of(pieces.filter(it => it.kind is :brace | :ladder).flat_map(bays_of))
  for deck in pieces.filter(it => it.kind == :deck) {
    bay = bays_of(deck)[0]
    if not framed.has(bay) and is_closed_in(deck, pieces) { framed.add(bay) }
  }

  // A bay hangs if a side was let down from the one above, and nobody climbs up out of it.
  hangers = pieces.filter(it => it.kind == :upright and it.to.y < it.from.y)
  climbed =
    Set.of(pieces.filter(it => it.kind == :ladder and it.to.y > it.from.y).flat_map(bays_of))
  hung =
    hangers.flat_map(bays_of).filter(bay => framed.has(bay.moved(0, 1)) and not climbed.has(bay))

  jacked = pieces.filter(it => it.kind == :jack).flat_map(bays_of)
  footed = jacked.filter(bay => jacked.count(it => it == bay) == 2)

  var layout = Layout { framed, hung: Set.of(hung), footed: Set.of(footed) }
  under_props =
    pieces.filter(it => it.kind == :prop and can_clamp(it.from, pieces)).flat_map(bays_of)
  layout.bearing = spread(under_props, bay => layout.supports(bay))
  layout
}

// Whether a deck has a pole on each side of it and one overhead, which a walkway's hasn't.
fn is_closed_in(deck: Piece, pieces: [Piece]) -> Bool {
  (middle, half) = (deck.middle(), bay_size / 2)
  [(-half, half), (0, bay_size), (half, half)].all(((across, up)) => {
    can_clamp(Point(middle.x + across, middle.y + up), pieces)
  })
}

pub fn Layout.is_framed(self, bay: Bay) -> Bool { @framed.has(bay) }

// These bays, and all that they hold up.
pub fn Layout.with_loads(self, bays: [Bay]) -> Set<Bay> {
  spread(bays, bay => {
    neighbors = [bay.moved(0, 1), bay.moved(-1, 0), bay.moved(1, 0), bay.moved(0, -1)]
    neighbors.filter(other => @supports(other).has(bay))
  })
}

fn spread(start: [Bay], next: fn(Bay) -> List<Bay>) -> Set<Bay> {
  var found = Set<Bay>(), ahead: List<Bay> = start
  while ahead.pop() is some(bay) {
    if found.add(bay) { ahead.extend(next(bay)) }
  }

  found
}

// A bridge is held from each side on which it lands, so it keeps both of its piers.
fn Layout.supports(self, bay: Bay) -> List<Bay> {
  if bay.level == 0 or @footed.has(bay) or not @framed.has(bay) { return [] }
  if @hung.has(bay) { return [bay.moved(0, 1)] }
  if not @is_bridge(bay) { return [bay.moved(0, -1)] }

  var beside = List<Bay>()
  for direction in [-1, 1] {
    var landing = bay.moved(direction, 0)
    while @is_bridge(landing) { landing = landing.moved(direction, 0) }
    if @framed.has(landing) { beside.push(bay.moved(direction, 0)) }
  }

  beside
}

// Whether a bay neither stands on the ground, jacks or another bay, nor hangs from one.
fn Layout.is_bridge(self, bay: Bay) -> Bool {
  below = bay.moved(0, -1)
  @framed.has(bay)
    and bay.level > 0
    and not @footed.has(bay)
    and not @hung.has(bay)
    and (not @framed.has(below) or @hung.has(below))
}
