// What a Scaffold's rules come to, said without the functions that check them.
part of scaffold

import ../balance { is_held_on_both_sides }
import ../geometry {
  Fraction, Segment, between, kept_segment_never_enters, kept_segments_never_meet,
}

spec fn is_on(point: Point, piece: Piece) -> Bool {
  (min(piece.from.x, piece.to.x) <= point.x <= max(piece.from.x, piece.to.x))
    and (min(piece.from.y, piece.to.y) <= point.y <= max(piece.from.y, piece.to.y))
    and (piece.from.x == piece.to.x or piece.from.y == piece.to.y)
}

// Each piece starts on the ground, or has an end on a piece that was there before it, or is a prop
// or a jack on top of ink that those pieces had made firm. So nothing floats, and no two pieces
// hold each other up.
pub proof fn nothing_hangs_in_the_air(scaffold: Scaffold, index: Size) {
  require index < scaffold.pieces.size

  spec piece = scaffold.pieces[index]
  spec earlier = scaffold.pieces[..index]
  claim piece.from.y == 0
    or (any other in earlier { is_on(piece.from, other) })
    or (piece.kind is :prop | :jack
      and is_by_ink(piece.from, scaffold.drawing)
      and is_held_on_both_sides(underfoot(piece.from), earlier, scaffold.bodies.value))

  if not is_supported(piece, earlier) {
    prove is_on_firm_ink(piece, earlier, scaffold.drawing, scaffold.bodies)
    if piece.kind == :rope {
      prove has_way_in(piece, earlier)
    } else {
      prove grip_of(piece) == some(underfoot(piece.from))
      prove is_held_on_both_sides(underfoot(piece.from), earlier, scaffold.bodies.value)
    }
  }
}

// A rope ladder hooks on a ledger that was there before it, or on ink that earlier pieces had made
// firm.
pub proof fn every_rope_has_a_hook(scaffold: Scaffold, index: Size) {
  require index < scaffold.pieces.size and scaffold.pieces[index].kind == :rope

  spec hook = scaffold.pieces[index].to
  spec earlier = scaffold.pieces[..index]
  claim (any other in earlier { other.kind == :ledger and is_on(hook, other) })
    or (is_by_ink(hook, scaffold.drawing)
      and is_held_on_both_sides(hook, earlier, scaffold.bodies.value))

  if not is_supported(scaffold.pieces[index], earlier) {
    prove is_on_firm_ink(scaffold.pieces[index], earlier, scaffold.drawing, scaffold.bodies)
    prove touches_ink(hook, scaffold.drawing)
    prove is_held_on_both_sides(hook, earlier, scaffold.bodies.value)
  }
}

// Whether the point is within 7 units of the middle of a stroke that isn't helium, which is 3 from
// its edge.
spec fn is_by_ink(point: Point, drawing: Drawing) -> Bool {
  any stroke in drawing.strokes {
    not stroke.is_helium
      and any end in 1..stroke.points.size { stroke.segment(end).comes_near(point, 7) }
  }
}

// Each step of a way to a deck is between a deck and a deck or a ladder, or from one rope ladder to
// another, and the two really meet.
pub proof fn a_way_has_no_gaps(a: Piece, b: Piece) {
  require a.leads_to(b)
  claim a.kind is :deck | :ladder | :rope
    and b.kind is :deck | :ladder | :rope
    and (a.kind == :deck or b.kind == :deck or (a.kind == :rope and b.kind == :rope))
  claim is_on(b.from, a) or is_on(b.to, a) or is_on(a.to, b)
}

// No point on a piece's center line is nearer to the middle of a stroke than the pen's radius and
// the piece's girth together, unless it's a rope ladder.
pub proof fn no_piece_enters_the_ink(
  scaffold: Scaffold,
  index: Size,
  stroke: Size,
  end: Size,
  s: Fraction,
  t: Fraction,
) {
  require index < scaffold.pieces.size and stroke < scaffold.drawing.strokes.size
  require scaffold.pieces[index].kind != :rope
  require 1 <= end < scaffold.drawing.strokes[stroke].points.size and s.whole == t.whole

  spec piece = scaffold.pieces[index]
  spec a = scaffold.drawing.strokes[stroke].points[end - 1]
  spec b = scaffold.drawing.strokes[stroke].points[end]
  spec across = between(piece.from.x, piece.to.x, s) - between(a.x, b.x, t)
  spec up = between(piece.from.y, piece.to.y, s) - between(a.y, b.y, t)
  spec room = (pen_radius + piece.kind.girth) * s.whole
  claim across * across + up * up >= room * room

  kept_segments_never_meet(
    piece.line(),
    Segment { from: a, to: b },
    pen_radius + piece.kind.girth,
    s,
    t,
  )
}

// No point on a piece's center line is in an area that's kept clear. Only a rope ladder's may be in
// a filled shape.
pub proof fn no_piece_trespasses(scaffold: Scaffold, index: Size, box: Box, at: Fraction) {
  require index < scaffold.pieces.size
  require scaffold.drawing.areas.has(box)
    or (scaffold.fill_boxes.has(box) and scaffold.pieces[index].kind != :rope)

  spec piece = scaffold.pieces[index]
  spec x = between(piece.from.x, piece.to.x, at)
  spec y = between(piece.from.y, piece.to.y, at)
  claim x < box.left * at.whole
    or x > box.right * at.whole
    or y < box.bottom * at.whole
    or y > box.top * at.whole

  kept_segment_never_enters(piece.line(), box, piece.kind.girth, at)
}

pub proof fn every_prop_touches_ink(scaffold: Scaffold, prop: Piece) {
  require scaffold.pieces.has(prop) and prop.kind == :prop
  claim is_by_ink(prop.to, scaffold.drawing)
}

// Whether the point is on the center line of a piece, which may be at a slant.
spec fn is_along(point: Point, piece: Piece) -> Bool {
  (from, to) = (piece.from, piece.to)
  (min(from.x, to.x) <= point.x <= max(from.x, to.x))
    and (min(from.y, to.y) <= point.y <= max(from.y, to.y))
    and (from.x == to.x or from.y == to.y or (point.x - from.x).abs() == (point.y - from.y).abs())
}

// Two pieces share no more than a point, so each one that the tally counts can be seen. Only a deck
// or a ladder may lie along a piece of another kind, since it's wider and shows beside it.
pub proof fn no_piece_hides_another(
  scaffold: Scaffold,
  earlier: Size,
  later: Size,
  a: Point,
  b: Point,
) {
  require earlier < later < scaffold.pieces.size

  spec one = scaffold.pieces[earlier]
  spec other = scaffold.pieces[later]

  require is_along(a, one) and is_along(a, other) and is_along(b, one) and is_along(b, other)

  spec has_wide_one = one.kind is :deck | :ladder or other.kind is :deck | :ladder
  claim a == b or (one.kind != other.kind and has_wide_one)
}
