// A slow, plain check that a finished picture has no scaffolding to spare, which shares no code
// with the planner. It asks of each braced bay what it's for, and needs no order of building.
import ../geometry { Point }
import ../piece { Piece }
import ../test_helpers/shapes
import ./inspector { points_on }

pub fn audit(pieces: [Piece]) {
  expect loose_ends(pieces) == []
  expect idle_bays(pieces) == []
  expect without_a_prop(pieces) == []
  expect stray_decks(pieces) == []
  expect idle_ropes(pieces) == []
}

// The props and jacks that stand on ink.
fn on_ink(pieces: [Piece]) -> List<Piece> {
  poles = on_poles(pieces)
  pieces.filter(it => it.kind is :prop | :jack and it.from.y > 0 and not poles.has(it.from))
}

// A rope ladder has to lead to a deck or to another, or pass within reach of a foot on the ink.
fn idle_ropes(pieces: [Piece]) -> List<Piece> {
  feet = on_ink(pieces).map(it => it.from)
  onward = Set.of(pieces.filter(it => it.kind == :deck).flat_map(points_on))
  pieces.filter(rope => {
    rope.kind == :rope
      and not onward.has(rope.to)
      and not pieces.any(it => it.kind == :rope and it.from == rope.to)
      and not stands_on(rope).any(at => feet.any(foot => foot.distance_to(at) <= 40.0))
  })
}

// The decks that work on the ink is done from, or that a rope ladder starts on. Another rope ladder
// may look as if it would do, but be hooked on the very ink that this work makes firm.
fn landings(pieces: [Piece]) -> List<Piece> {
  feet = on_ink(pieces).map(it => it.from)
  ropes = Set.of(pieces.filter(it => it.kind == :rope).map(it => it.from))
  pieces.filter(deck => {
    deck.kind == :deck
      and (points_on(deck).any(at => ropes.has(at))
        or feet.any(foot => foot.distance_to(deck.middle()) <= 40.0))
  })
}

// Whether a deck is in this bay, or on a walkway that ends at it.
fn is_at_or_beside(deck: Piece, x: Int, y: Int, bays: Set<(Int, Int)>) -> Bool {
  (column, level) = bay_of(deck)
  reach = if y % 3 == 0 and not bays.has((column, level)) { 3 } else { 0 }
  level == y and (column - x).abs() <= reach
}

// Workers spread out evenly up a rope ladder, as few as will leave them no more than a lift apart.
fn stands_on(piece: Piece) -> List<Point> {
  match piece.kind {
    :deck => [piece.middle()]
    :rope => {
      rungs = points_on(piece)
      workers = (rungs.size + 30) / 32
      List.filled_by(workers, i => rungs[(rungs.size - 1) * (i + 1) / workers])
    }
    else => []
  }
}

// The poles and braces with an end that isn't on the ground, a pole, a brace, a jack or a prop's
// foot, and the jacks with nothing on top.
fn loose_ends(pieces: [Piece]) -> List<Piece> {
  frame = pieces.filter(it => it.kind is :upright | :ledger | :brace | :jack)
  var meetings = Map<Point, Int>()
  for point in frame.flat_map(points_on) + props_of(pieces).map(prop => prop.from) {
    meetings.get_or_insert(point, 0) += 1
  }

  frame.filter(it => {
    ends: List<Point> = if it.kind == :jack { [it.to] } else { [it.from, it.to] }
    ends.any(end => end.y > 0 and meetings[end] == 1)
  })
}

fn props_of(pieces: [Piece]) -> List<Piece> { pieces.filter(it => it.kind == :prop) }

// The pieces that aren't joined to any prop, or to a stand within reach of one, but by the ground.
fn without_a_prop(pieces: [Piece]) -> List<Piece> {
  feet = (props_of(pieces) + on_ink(pieces)).map(it => it.from)
  stands = pieces.flat_map(stands_on)
  var joined = Set.of(feet + stands.filter(at => feet.any(foot => foot.distance_to(at) <= 40.0)))
  var rest = pieces.filter(it => it.kind != :prop).map(points_on)
  loop {
    size = copy rest.size
    rest.retain(points => {
      if not points.any(point => joined.has(point)) { return true }
      joined.extend(points)
      false
    })

    if rest.size == size { return pieces.filter(it => not joined.has(it.from)) }
  }
}

// A bay goes by its column and level.
fn bay_of(piece: Piece) -> (Int, Int) { (piece.middle().x / 32, piece.middle().y / 32) }

pub fn on_poles(pieces: [Piece]) -> Set<Point> {
  Set.of(pieces.filter(it => it.kind is :upright | :ledger).flat_map(points_on))
}

// A stroke may have taken a bay's brace. It's still a bay if it has a ladder, or all four sides.
fn bays_in(pieces: [Piece]) -> Set<(Int, Int)> {
  poles = on_poles(pieces)
  Set.of(
    pieces
      .filter(it => {
        (x, y) = (it.middle().x, it.from.y)
        sides = [Point(x - 16, y + 16), Point(x + 16, y + 16), Point(x, y + 32)]
        it.kind is :brace | :ladder or (it.kind == :deck and sides.all(side => poles.has(side)))
      })
      .map(bay_of)
  )
}

// Whether a pole goes up beside this place that's all that a stroke has left of a bay.
fn has_lone_leg(x: Int, y: Int, bays: Set<(Int, Int)>, poles: Set<Point>) -> Bool {
  any line in x..=x + 1 {
    poles.has(Point(line * 32, y * 32 + 16))
      and not bays.has((line - 1, y))
      and not bays.has((line, y))
  }
}

fn has_prop(x: Int, y: Int, props: [Piece]) -> Bool {
  props.any(prop => prop.from.y == (y + 1) * 32 and 0 <= prop.from.x - x * 32 <= 32)
}

// A walkway that has had something built on it is a bridge, and has to start from somewhere.
fn ends_a_loaded_walkway(x: Int, y: Int, pieces: [Piece]) -> Bool {
  pieces.any(ledger => {
    ledger.kind == :ledger
      and (ledger.from == Point(x * 32 + 32, y * 32) or ledger.to == Point(x * 32, y * 32))
      and pieces.any(
        it => it.kind == :upright
          and it.from.y == y * 32
          and ledger.from.x < it.from.x < ledger.to.x
      )
  })
}

// The decks that are outside any bay, and not on a walkway from one bay to another.
fn stray_decks(pieces: [Piece]) -> List<Piece> {
  (bays, poles, in_use) = (bays_in(pieces), on_poles(pieces), landings(pieces))
  pieces.filter(deck => {
    (x, y) = bay_of(deck)
    reach = if y % 3 == 0 { 3 } else { 0 }
    is_placed = [-1, 1].all(way => any step in 0..=reach {
      bays.has((x + way * step, y))
        or has_lone_leg(x + way * step, y, bays, poles)
        or in_use.any(it => bay_of(it) == (x + way * step, y))
    })

    deck.kind == :deck
      and not is_placed
      and not in_use.any(it => is_at_or_beside(it, x, y, bays))
      and not has_prop(x, y, props_of(pieces))
      and not ends_a_loaded_walkway(x, y, pieces)
      and stranded(pieces.filter(it => it != deck), pieces)
        .all(it => it.kind is :deck | :ladder and not in_use.has(it))
  })
}

fn idle_bays(pieces: [Piece]) -> List<(Int, Int)> {
  (bays, poles, in_use) = (bays_in(pieces), on_poles(pieces), landings(pieces))
  hangers = pieces.filter(it => it.kind == :upright and it.to.y < it.from.y)
  climbs = pieces.filter(it => it.kind == :ladder and it.to.y > it.from.y).map(bay_of)
  hung = Set.of(hangers
    .flat_map(it => owners(it, bays))
    .filter(((x, y)) => { bays.has((x, y + 1)) and not climbs.has((x, y)) }))

  props = props_of(pieces)
  jacked = pieces.filter(it => it.kind == :jack).map(it => it.to)
  spanning = Set.of(bays.keys().filter(((x, y)) => {
    is_footed = jacked.has(Point(x * 32, y * 32)) and jacked.has(Point(x * 32 + 32, y * 32))
    y > 0
      and not is_footed
      and not hung.has((x, y))
      and (not bays.has((x, y - 1)) or hung.has((x, y - 1)))
  }))

  loaded = Set.of(bays.keys().filter(((x, y)) => {
    has_prop(x, y, props)
      or pieces.any(it => it.kind == :rope and it.to.y == y * 32 and it.to.x / 32 == x)
      or in_use.any(deck => is_at_or_beside(deck, x, y, bays))
      or (bays.has((x, y + 1)) and not hung.has((x, y)))
      or hung.has((x, y - 1))
      or has_lone_leg(x, y + 1, bays, poles)
      or ends_a_loaded_walkway(x, y, pieces)
  }))

  var idle = List<(Int, Int)>()
  for (x, y) in pieces.filter(it => it.kind == :brace).map(bay_of) {
    if loaded.has((x, y)) { continue }

    // It carries a bridge that's in use on one side of it, if that lands here or on the other side.
    carries_a_bridge = [-1, 1].any(way => {
      var landing = x, span = List<(Int, Int)>()
      while spanning.has((landing, y)) { landing -= way }
      while spanning.has((x + way * (span.size + 1), y)) {
        span.push((x + way * (span.size + 1), y))
      }

      bays.has((landing, y))
        and (span.any(bay => loaded.has(bay))
          or span.any(bay => props_of(stranded(without(bay, pieces, bays), pieces)) != []))
    })

    if carries_a_bridge { continue }

    // A walkway is no reason to keep it, and nor is a deck that leads to nothing else.
    lost = stranded(without((x, y), pieces, bays), pieces)
    if not lost.any(it => in_use.has(it))
        and lost.all(
          it => it.kind is :deck | :ladder or (it.kind == :ledger and owners(it, bays) == [])
        ) {
      idle.push((x, y))
    }
  }

  idle
}

// The bays that a piece is part of.
fn owners(piece: Piece, bays: Set<(Int, Int)>) -> List<(Int, Int)> {
  if piece.kind is not :upright | :ledger { return [bay_of(piece)] }
  points_on(piece)
    .filter(at => (at.x + at.y) % 32 == 16)
    .flat_map(at => [((at.x - 1).floor_div(32), (at.y - 1) / 32), (at.x / 32, at.y / 32)])
    .filter(bay => bays.has(bay))
}

fn without(bay: (Int, Int), pieces: [Piece], bays: Set<(Int, Int)>) -> List<Piece> {
  pieces.filter(it => it.kind is :prop | :jack | :rope or owners(it, bays) != [bay])
}

// The pieces that a crew couldn't put up in any order, from the ground and the decks that it has
// and rope ladders that it has got to. It takes all ink to be firm.
fn stranded(pieces: [Piece], whole: [Piece]) -> List<Piece> {
  footings = on_ink(whole).map(it => it.from)
  var firm = Set<Point>(), tips = Set<Point>(), trodden = Set<Point>(), stands = List<Point>()
  var rope_feet = Set<Point>(), left: List<Piece> = pieces
  firm.extend(footings)
  loop {
    size = copy left.size
    left.retain(piece => {
      points = points_on(piece)
      is_start_firm = piece.from.y == 0 or firm.has(piece.from)
      is_held = match piece.kind {
        :ledger => is_start_firm and (firm.has(piece.to) or tips.has(piece.to))
        :deck => points.all(it => firm.has(it)) and points.any(it => trodden.has(it))
        :ladder => firm.has(piece.to) and (piece.from.y == 0 or trodden.has(piece.from))
        :rope => piece.from.y == 0 or rope_feet.has(piece.from)
        else => is_start_firm
      }

      is_near = piece.from.y <= 32 or stands.any(it => it.distance_to(piece.from) <= 40.0)
      if not is_held or not is_near { return true }
      if piece.kind is :upright | :ledger { firm.extend(points) }
      if piece.kind is :deck | :ladder { trodden.extend(points) }
      if piece.kind == :jack { firm.add(piece.to) }
      if piece.kind == :brace { tips.add(piece.to) }
      if piece.kind == :rope { trodden.add(piece.to) }
      if piece.kind is :deck | :rope { rope_feet.extend(points) }
      stands.extend(stands_on(piece))
      false
    })

    if left.size == size { return left }
  }
}

test "the auditor finds a bare pole, a lone leg, and a bay or a deck that serves nothing" {
  bay: List<Piece> = [
    shapes.piece(:upright, 32, 0, 32, 32), shapes.piece(:upright, 64, 0, 64, 32),
    shapes.piece(:ledger, 32, 32, 64, 32), shapes.piece(:brace, 32, 0, 64, 32),
  ]
  propped = bay + [shapes.piece(:prop, 48, 32, 48, 50)]
  audit(propped)
  expect idle_bays(bay) == [(1, 0)]

  (pole, leg) = (shapes.piece(:upright, 32, 32, 32, 64), shapes.piece(:upright, 96, 0, 96, 32))
  expect loose_ends(propped + [pole]) == [pole]
  expect without_a_prop(propped + [leg]) == [leg]

  annex = [leg, shapes.piece(:ledger, 64, 32, 96, 32), shapes.piece(:brace, 64, 0, 96, 32)]
  expect idle_bays(propped + annex) == [(2, 0)]

  deck = shapes.piece(:deck, 32, 32, 64, 32)
  expect stray_decks(propped + [shapes.piece(:ladder, 42, 0, 42, 32), deck]) == [deck]
}

test "the auditor finds a rope ladder that leads to no prop" {
  (prop, rope) = (shapes.piece(:prop, 48, 105, 48, 130), shapes.piece(:rope, 70, 0, 70, 102))
  audit([rope, prop])
  far = shapes.piece(:rope, 90, 0, 90, 102)
  expect idle_ropes([rope, prop, far]) == [far]
}
