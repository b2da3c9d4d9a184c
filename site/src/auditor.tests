// A slow, plain check that a finished picture has no scaffolding to spare, which shares no code
// with the planner. It asks of each braced bay what it's for, and needs no order of building.
import ./geometry { Point }
import ./helpers
import ./inspector { points_on }
import ./piece { Piece }

pub fn audit(pieces: [Piece]) {
  expect loose_ends(pieces) == []
  expect idle_bays(pieces) == []
  expect without_a_prop(pieces) == []
  expect stray_decks(pieces) == []
}

// The poles and braces with an end that isn't on the ground, a pole, a brace or a prop's foot.
fn loose_ends(pieces: [Piece]) -> List<Piece> {
  frame = pieces.filter(it => it.kind is :upright | :ledger | :brace)
  var meetings = Map<Point, Int>()
  for point in frame.flat_map(points_on) + props_of(pieces).map(prop => prop.from) {
    meetings.get_or_insert(point, 0) += 1
  }

  frame.filter(it => [it.from, it.to].any(end => end.y > 0 and meetings[end] == 1))
}

fn props_of(pieces: [Piece]) -> List<Piece> { pieces.filter(it => it.kind == :prop) }

// The pieces that aren't joined to any prop, other than by the ground.
fn without_a_prop(pieces: [Piece]) -> List<Piece> {
  var joined = Set.of(props_of(pieces).map(prop => prop.from))
  var rest = pieces.filter(it => it.kind != :prop).map(points_on)
  loop {
    size = copy rest.size
    rest.retain(points => {
      if not points.any(point => joined.has(point)) { return true }
      joined.extend(points)
      false
    })

    if rest.size == size { return pieces.filter(it => not joined.has(it.from)) }
  }
}

// A bay goes by its column and level.
fn bay_of(piece: Piece) -> (Int, Int) { (piece.middle().x / 32, piece.middle().y / 32) }

// A stroke may have taken a bay's brace. It's still a bay if it has a ladder, or a floor and a top.
fn bays_in(pieces: [Piece]) -> Set<(Int, Int)> {
  tops = Set.of(pieces.filter(it => it.kind == :ledger).flat_map(points_on))
  Set.of(
    pieces
      .filter(it => {
        it.kind is :brace | :ladder
          or (it.kind == :deck and tops.has(Point(it.middle().x, it.from.y + 32)))
      })
      .map(bay_of)
  )
}

// The decks that are outside any bay, and not on a walkway from one bay to another.
fn stray_decks(pieces: [Piece]) -> List<Piece> {
  bays = bays_in(pieces)
  pieces.filter(deck => {
    (x, y) = bay_of(deck)
    is_placed = bays.has((x, y))
      or (y % 3 == 0 and [-1, 1].all(way => any step in 1..=3 { bays.has((x + way * step, y)) }))
    deck.kind == :deck and not is_placed and can_be_built(pieces.filter(it => it != deck))
  })
}

fn idle_bays(pieces: [Piece]) -> List<(Int, Int)> {
  bays = bays_in(pieces)
  hung = Set.of(pieces.filter(it => it.kind == :ladder and it.to.y < it.from.y).map(bay_of))
  feet = props_of(pieces).map(prop => prop.from)
  spanning = Set.of(bays.keys().filter(((x, y)) => {
    y > 0 and not hung.has((x, y)) and (not bays.has((x, y - 1)) or hung.has((x, y - 1)))
  }))

  loaded = Set.of(bays.keys().filter(((x, y)) => {
    feet.any(foot => foot.y == (y + 1) * 32 and 0 <= foot.x - x * 32 <= 32)
      or (bays.has((x, y + 1)) and not hung.has((x, y)))
      or hung.has((x, y - 1))
  }))

  var idle = List<(Int, Int)>()
  for (x, y) in pieces.filter(it => it.kind == :brace).map(bay_of) {
    // It carries a bridge if there's a load on one side of it, and it lands there or on the other.
    carries_a_bridge = [-1, 1].any(way => {
      var load = x + way, landing = x
      while spanning.has((load, y)) and not loaded.has((load, y)) { load += way }
      while spanning.has((landing, y)) { landing -= way }
      spanning.has((load, y)) and bays.has((landing, y))
    })

    if loaded.has((x, y)) or carries_a_bridge { continue }
    if can_be_built(without_bay(pieces, x, y, bays)) { idle.push((x, y)) }
  }

  idle
}

// Leaves out the pieces that are part of this bay and no other.
fn without_bay(pieces: [Piece], x: Int, y: Int, bays: Set<(Int, Int)>) -> List<Piece> {
  pieces.filter(piece => {
    owners = if piece.kind is :upright | :ledger {
      points_on(piece)
        .filter(at => (at.x + at.y) % 32 == 16)
        .flat_map(at => [((at.x - 1).floor_div(32), (at.y - 1) / 32), (at.x / 32, at.y / 32)])
        .filter(bay => bays.has(bay))
    } else {
      [bay_of(piece)]
    }

    piece.kind == :prop or owners != [(x, y)]
  })
}

// Whether a crew could put up all of the props and braces, in some order, from the ground and from
// the decks that it has got to.
fn can_be_built(pieces: [Piece]) -> Bool {
  var firm = Set<Point>(), tips = Set<Point>(), trodden = Set<Point>(), stands = List<Point>()
  var left: List<Piece> = pieces
  loop {
    size = copy left.size
    left.retain(piece => {
      points = points_on(piece)
      is_start_firm = piece.from.y == 0 or firm.has(piece.from)
      is_held = match piece.kind {
        :ledger => is_start_firm and (firm.has(piece.to) or tips.has(piece.to))
        :deck => points.all(it => firm.has(it)) and points.any(it => trodden.has(it))
        :ladder => firm.has(piece.to) and (piece.from.y == 0 or trodden.has(piece.from))
        else => is_start_firm
      }

      is_near = piece.from.y <= 32 or stands.any(it => it.distance_to(piece.from) <= 40.0)
      if not is_held or not is_near { return true }
      if piece.kind is :upright | :ledger { firm.extend(points) }
      if piece.kind is :deck | :ladder { trodden.extend(points) }
      if piece.kind == :brace { tips.add(piece.to) }
      if piece.kind == :deck { stands.push(piece.middle()) }
      false
    })

    if left.size == size { return left.all(it => it.kind is not :prop | :brace) }
  }
}

test "the auditor finds a bare pole, a lone leg, and a bay or a deck that serves nothing" {
  bay: List<Piece> = [
    helpers.piece(:upright, 32, 0, 32, 32), helpers.piece(:upright, 64, 0, 64, 32),
    helpers.piece(:ledger, 32, 32, 64, 32), helpers.piece(:brace, 32, 0, 64, 32),
  ]
  propped = bay + [helpers.piece(:prop, 48, 32, 48, 50)]
  audit(propped)
  expect idle_bays(bay) == [(1, 0)]

  (pole, leg) = (helpers.piece(:upright, 32, 32, 32, 64), helpers.piece(:upright, 96, 0, 96, 32))
  expect loose_ends(propped + [pole]) == [pole]
  expect without_a_prop(propped + [leg]) == [leg]

  annex = [leg, helpers.piece(:ledger, 64, 32, 96, 32), helpers.piece(:brace, 64, 0, 96, 32)]
  expect idle_bays(propped + annex) == [(2, 0)]

  deck = helpers.piece(:deck, 32, 32, 64, 32)
  expect stray_decks(propped + [helpers.piece(:ladder, 42, 0, 42, 32), deck]) == [deck]
}
