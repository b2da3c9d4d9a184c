// A slow, plain check of the site's rules, which shares no code with Scaffold. It measures real
// distances, and walks the site as a worker would.
import ../drawing { Drawing, pen_radius }
import ../geometry { Box, Point }
import ../piece { Piece }
import ../scaffold { Scaffold }
import ../test_helpers/shapes { drawing_of }
import ./engineer { on_weak_ink, without_helium }
import ./survey { Survey, distance_to_line, peg_at }

pub fn inspect(scaffold: Scaffold) {
  (pieces, drawing) = (scaffold.pieces, scaffold.drawing)
  on_ink = unsupported(pieces)
  (heavy, heavy_fills) = without_helium(drawing, scaffold.fill_boxes)
  expect on_ink.filter(piece => not meets_ink(piece, heavy)) == []
  expect on_weak_ink(on_ink, pieces, heavy, heavy_fills) == []
  inspect_picture(pieces, drawing, scaffold.fill_boxes)
}

// All that can be checked without knowing which piece came first.
pub fn inspect_picture(pieces: [Piece], drawing: Drawing, fills: [Box]) {
  expect pieces.filter(piece => hits(piece, drawing)) == []
  expect cut_off_decks(pieces) == []

  survey = Survey(drawing.strokes, fills)
  insides = survey.insides()
  expect pieces.filter(piece => is_shut_in(piece, insides)) == []
  expect survey.missed_fill(insides) is none
  expect survey.spilled_fill() is none
}

fn is_shut_in(piece: Piece, insides: [Bool]) -> Bool {
  piece.kind != :rope and points_on(piece).any(point => insides[peg_at(point)])
}

// Whether it's a rope ladder whose top touches a stroke, or a prop or a jack that stands on one.
fn meets_ink(piece: Piece, drawing: Drawing) -> Bool {
  end = if piece.kind == :rope { piece.to } else { piece.from }
  piece.kind is :prop | :jack | :rope and drawing.strokes.any(line => any i in 1..line.points.size {
    (a, b) = (line.points[i - 1], line.points[i])
    distance_to_line(end, a, b) <= 7.0 and (piece.kind == :rope or min(a.y, b.y) < end.y)
  })
}

// Each whole-numbered point along a piece.
pub fn points_on(piece: Piece) -> List<Point> {
  (across, up) = (piece.to.x - piece.from.x, piece.to.y - piece.from.y)
  steps = max(across.abs(), up.abs())
  List.filled_by(
    steps + 1,
    i => Point(piece.from.x + across * i / steps, piece.from.y + up * i / steps),
  )
}

pub fn hits(piece: Piece, drawing: Drawing) -> Bool {
  points = points_on(piece)
  for area in drawing.areas {
    if points.any(p => area.left <= p.x <= area.right and area.bottom <= p.y <= area.top) {
      return true
    }
  }

  if piece.kind == :rope { return false }
  room = F64(pen_radius + piece.kind.girth) - 0.001
  for stroke in drawing.strokes {
    for i in 1..stroke.points.size {
      (a, b) = (stroke.points[i - 1], stroke.points[i])
      if a.distance_to(piece.from) > a.distance_to(b) + 200.0 { continue }
      if points.any(p => distance_to_line(p, a, b) < room) { return true }
    }
  }

  false
}

// The pieces that were put up with no ground or scaffolding yet there to hold them.
fn unsupported(pieces: [Piece]) -> List<Piece> {
  var on_poles = Set<Point>(), brace_tips = Set<Point>(), loose = List<Piece>()
  for piece in pieces {
    is_start_held = piece.from.y == 0 or on_poles.has(piece.from)
    is_held = match piece.kind {
      :ledger => is_start_held and (on_poles.has(piece.to) or brace_tips.has(piece.to))
      :deck => points_on(piece).all(point => on_poles.has(point))
      :ladder => is_start_held and on_poles.has(piece.to)
      :rope => on_poles.has(piece.to)
      :jack => false
      else => is_start_held
    }

    if not is_held { loose.push(piece) }
    if piece.kind is :upright | :ledger { on_poles.extend(points_on(piece)) }
    if piece.kind == :jack { on_poles.add(piece.to) }
    if piece.kind == :brace { brace_tips.add(piece.to) }
  }

  loose
}

// The decks and rope ladders that a worker can't get to, whatever order the pieces came in.
pub fn cut_off_decks(pieces: [Piece]) -> List<Piece> {
  var visited = Set<Point>(), ahead = pieces.filter(piece => piece.kind is :deck | :ladder | :rope)
  while ahead.find_where(piece => ways_on(piece).any(p => p.y == 0 or visited.has(p))) is some(i) {
    piece = ahead.remove(i)
    visited.extend(ways_on(piece) + [piece.to])
  }

  ahead.filter(piece => piece.kind != :ladder)
}

fn ways_on(piece: Piece) -> List<Point> {
  if piece.kind == :rope { [piece.from] } else { points_on(piece) }
}

test "the inspector finds a pole in the air, a pole through ink and a deck with no ladder" {
  pole = Piece { kind: :upright, from: Point(32, 32), to: Point(32, 64) }
  deck = Piece { kind: :deck, from: Point(32, 32), to: Point(64, 32) }
  expect unsupported([pole]) == [pole]
  expect hits(pole, drawing_of([(0, 50), (90, 40)]))
  expect cut_off_decks([deck]) == [deck]
}

test "the inspector finds a pole inside a tower that wasn't filled" {
  tower = drawing_of([(100, 0), (100, 300), (300, 300), (300, 0)])
  insides = Survey(tower.strokes, []).insides()
  expect is_shut_in(Piece { kind: :upright, from: Point(192, 0), to: Point(192, 96) }, insides)
  expect not is_shut_in(Piece { kind: :upright, from: Point(64, 0), to: Point(64, 96) }, insides)
}
