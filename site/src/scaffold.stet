// The rules of the site. The planner and the crew only propose pieces, and a Scaffold decides.
part proofs/scaffold

import ./atlas { Atlas }
import ./balance { Balance, is_firm_on }
import ./bodies { Bodies }
import ./drawing { Drawing, pen_radius }
import ./geometry { Box, Point }
import ./piece { Piece }
import ./silhouette { Silhouette }

// A prop's tip, a foot or a hook may be this far from the middle of a stroke, which is 3 from its
// edge. The fitting on the end fills some of that gap.
pub const touching_distance = pen_radius + 3

// `fill_boxes` are the boxes of the drawing's fills, and `bodies` is the drawing as it's weighed,
// which is without its helium. `atlas` is for the planner, and no rule relies on it. `pieces` are
// in the order they were added.
pub type Scaffold {
  pub readonly drawing: Drawing,
  pub readonly fill_boxes: List<Box>,
  pub readonly bodies: Frozen<Bodies>,
  pub readonly atlas: Frozen<Atlas>,
  pub readonly pieces: List<Piece>,
}
  claim @bodies.value == Bodies(Silhouette(@drawing.ordinary_strokes()))
  // A piece is added only after the pieces that support it, or that make firm the ink which does.
  claim every i, piece in @pieces {
    is_supported(piece, @pieces[..i]) or is_on_firm_ink(piece, @pieces[..i], @drawing, @bodies)
  }
  // No piece but a rope ladder passes through the drawing, and none into an area that's to be kept
  // clear.
  claim every piece in @pieces { is_clear(piece, @drawing, @fill_boxes) }
  // Every prop touches ink that isn't helium.
  claim every piece in @pieces { not falls_short(piece, @drawing) }
  // No piece hides another or is there twice, so each one that's counted can be seen.
  claim every i, piece in @pieces { is_new(piece, @pieces[..i]) }
  claim every piece: Piece { @pieces.count_of(piece) <= 1 }
  // Pieces come and go, but the drawing that they're checked against stays the same.
  claim every method { @drawing == old @drawing and @fill_boxes == old @fill_boxes }

pub fn Scaffold.new(take drawing: Drawing, take fill_boxes: List<Box> = []) -> Scaffold {
  claim result.pieces.is_empty() and result.drawing == drawing and result.fill_boxes == fill_boxes

  bodies = Frozen.of(Bodies(Silhouette(drawing.ordinary_strokes())))
  Scaffold { drawing, fill_boxes, bodies, atlas: Frozen.of(Atlas(drawing)), pieces: [] }
}

pub fn Scaffold.take_down(edit self) {
  claim @pieces.is_empty()

  @pieces.clear()
}

// Takes down the latest pieces, and leaves this many.
pub fn Scaffold.take_down_to(edit self, size: Size) { @pieces.truncate(size) }

pub fn Scaffold.balance(self) -> Balance { Balance(@bodies, pieces: @pieces) }

// Whether there's something to clamp a piece to at this point.
pub fn can_clamp(point: Point, pieces: [Piece]) -> Bool {
  point.y == 0 or pieces.any(other => other.bears(point))
}

// Whether a worker could get onto this deck or ladder.
fn has_way_in(piece: Piece, pieces: [Piece]) -> Bool {
  piece.is_ground_ladder() or pieces.any(other => other.leads_to(piece))
}

// Whether the ground and these pieces would hold the piece, with no help from the drawing.
pub fn is_supported(piece: Piece, pieces: [Piece]) -> Bool {
  match piece.kind {
    :upright | :brace | :prop => can_clamp(piece.from, pieces)
    :jack => false

    // A ledger is held at both ends. Its far end may meet the tip of a brace, and that triangle is
    // how a bridge gets out over empty air.
    :ledger => can_clamp(piece.from, pieces)
      and (can_clamp(piece.to, pieces)
        or pieces.any(other => other.kind == :brace and other.to == piece.to))

    :ladder | :rope =>
      has_way_in(piece, pieces) and pieces.any(other => other.runs_through(:ledger, piece.to))

    :deck => has_way_in(piece, pieces)
      and pieces.any(
        other => other.runs_through(:ledger, piece.from) and other.runs_through(:ledger, piece.to)
      )
  }
}

fn is_on_firm_ink(piece: Piece, pieces: [Piece], drawing: Drawing, bodies: Frozen<Bodies>) -> Bool {
  grip = grip_of(piece) else return false
  grips_ink(piece, pieces, drawing) and is_firm_on(pieces, grip, bodies)
}

// The point where ink has to be firm to hold this piece, if it's of a kind that ink can hold.
pub fn grip_of(piece: Piece) -> Point? {
  match piece.kind {
    :prop | :jack => underfoot(piece.from)
    :rope => piece.to
    else => none
  }
}

// The ink that holds a piece is no further than this from its grip. A foot is one touching distance
// above its grip, and may touch ink that's another beyond it.
pub const grip_range = 2 * touching_distance

// Whether the drawing would hold a piece that has a grip, if it were firm there.
pub fn grips_ink(piece: Piece, pieces: [Piece], drawing: Drawing) -> Bool {
  require grip_of(piece) is not none

  if piece.kind == :rope {
    has_way_in(piece, pieces) and touches_ink(piece.to, drawing)
  } else {
    is_on_top_of_ink(piece.from, drawing)
  }
}

// A foot has to have the stroke under it, and not just beside it.
pub fn is_on_top_of_ink(foot: Point, drawing: Drawing) -> Bool {
  drawing.strokes.any(stroke => {
    not stroke.is_helium
      and stroke.comes_near(foot, touching_distance)
      and stroke.comes_near(underfoot(foot), pen_radius)
  })
}

pub fn underfoot(foot: Point) -> Point { Point(foot.x, foot.y - touching_distance) }

// Helium doesn't count, since no piece holds it or is held by it.
pub fn touches_ink(point: Point, drawing: Drawing) -> Bool {
  drawing.strokes.any(
    stroke => not stroke.is_helium and stroke.comes_near(point, touching_distance)
  )
}

pub fn is_clear(piece: Piece, drawing: Drawing, fill_boxes: [Box]) -> Bool {
  (line, girth) = (piece.line(), piece.kind.girth)
  if not drawing.areas.all(area => line.keeps_out_of(area, girth)) { return false }
  if piece.kind == :rope { return true }
  keeps_from_ink(piece, drawing) and fill_boxes.all(box => line.keeps_out_of(box, girth))
}

fn keeps_from_ink(piece: Piece, drawing: Drawing) -> Bool {
  (line, gap) = (piece.line(), pen_radius + piece.kind.girth)
  if drawing.strokes.all(stroke => stroke.keeps_from(line, gap)) { return true }
  piece.kind is :prop | :jack
    and piece.from.y > 0
    and is_on_top_of_ink(piece.from, drawing)
    and drawing.strokes.all(stroke => stroke.keeps_from_foot(line, gap))
}

// Whether this is a prop that doesn't get as far as any ink.
pub fn falls_short(piece: Piece, drawing: Drawing) -> Bool {
  piece.kind == :prop and not touches_ink(piece.to, drawing)
}

fn is_new(piece: Piece, pieces: [Piece]) -> Bool { pieces.all(other => not piece.doubles(other)) }

pub fn Scaffold.accepts(self, piece: Piece) -> Bool {
  is_new(piece, @pieces)
    and (is_supported(piece, @pieces) or is_on_firm_ink(piece, @pieces, @drawing, @bodies))
    and is_clear(piece, @drawing, @fill_boxes)
    and not falls_short(piece, @drawing)
}

// Adds the piece if the rules allow it, and says whether they did.
pub fn Scaffold.add(edit self, piece: Piece) -> ignorable Bool {
  claim result == old @accepts(piece)
  claim @pieces == if result { old @pieces + [piece] } else { old @pieces }

  if not @accepts(piece) { return false }
  @pieces.push(piece)
  true
}

// Puts up whichever of these pieces the rules allow. After the drawing has changed, that leaves out
// the pieces that the new ink crosses, and all that depended on them.
pub fn Scaffold.salvage(edit self, pieces: [Piece]) {
  claim every piece in @pieces { old @pieces.has(piece) or pieces.has(piece) }

  for piece in pieces { @add(piece) }
}

// The ladders and decks that lead from the ground to the one at this index, in walking order.
pub fn Scaffold.way_to(self, index: Int) -> List<Piece> {
  require 0 <= index < @pieces.size and @pieces[index].kind is :deck | :ladder | :rope
  claim result.size > 0 and result[0].is_ground_ladder()
  claim result[result.size - 1] == @pieces[index]
  claim every i in 1..result.size { result[i - 1].leads_to(result[i]) }
  claim every piece in result { @pieces.has(piece) }
  claim never panics
  claim terminates

  var way: List<Piece> = [@pieces[index]], at = index
  while not @pieces[at].is_ground_ladder() {
    invariant 0 <= at < @pieces.size and @pieces[at].kind is :deck | :ladder | :rope
    invariant 0 < way.size <= @pieces.size - at and way[0] == @pieces[at]

    piece = @pieces[at]
    at = @pieces[..at].find_last_where(other => other.leads_to(piece))
      else panic("every deck and ladder has a way in")
    way.insert(0, @pieces[at])
  }

  way
}
