// Draws the scaffolding. Each piece is one <path>, which begins with the ends of its center line.
import ./piece { Piece }
import ./tally { Part }

// From the back to the front.
pub const behind_ink: List<Part> = [
  :brace, :ladder, :short_pole, :medium_pole, :long_pole, :deck, :prop, :jack,
]

pub const before_ink: List<Part> = [:rope]

table thickness(part: Part) -> F64 {
  :brace         => 1.3
  :ladder        => 1.3
  :deck          => 1.0
  :prop          => 2.0
  :jack or :rope => 1.8
  else           => 2.4
}

pub view Pieces(pieces: [Piece], layers: [Part], picked_out: Part?) {
  for part in layers {
    is_faded = picked_out is some(picked) and picked != part
    <Layer part={part} class="layer" class.faded={is_faded} data-part={part.name}>
      for piece in pieces if Part.of(piece) == part key piece {
        <path class="piece" d={shape(piece)} pathLength="1"/>
      }
    </Layer>
  }
}

// Gives the shapes inside it the look of this part. A part that meets the ink is a solid shape with
// a pale edge, so that it shows against any color.
pub view Layer(part: Part, children: view(), ...g) {
  live is_edged = part is :jack | :rope

  <g
    stroke={if @is_edged { "#fff8e7" } else { part.color }}
    paint-order={if @is_edged { some("stroke") } else { none }}
    stroke-width={thickness(part)}
    stroke-linecap="round"
    stroke-linejoin="round"
    fill={if @is_edged { part.color } else if part == :deck { "#d9a066" } else { "none" }}
    ...
  >
    children()
  </g>
}

pub fn shape(piece: Piece) -> Text {
  (from, to) = (piece.from, piece.to)
  match piece.kind {
    :brace => "M {from.x} {from.y} L {to.x} {to.y}"
    :upright => "M {from.x} {from.y} L {to.x} {to.y} m -1 0 h 2"
    :ledger => "M {from.x} {from.y} L {to.x} {to.y} m 0 -1 v 2"
    :deck => "M {from.x} {from.y} L {to.x} {to.y} v 3.5 H {from.x} Z"
    :ladder => "M {from.x} {from.y} M {to.x} {to.y} m -3 0 V {from.y} m 6 0 V {to.y}" + rungs(piece)
    :prop => "M {from.x} {from.y} L {to.x} {to.y}" + prop_fittings(piece)
    :jack => "M {from.x} {from.y} M {to.x} {to.y}" + jack_outline(piece)
    :rope => "M {from.x} {from.y} M {to.x} {to.y}" + rope_outline(piece)
  }
}

// A screw on a wide plate, with a nut under the leg if there's room for one.
fn jack_outline(jack: Piece) -> Text {
  length = jack.to.y - jack.from.y
  nut = if length > 10 { " m -2.5 -6 h 8 v 2.5 h -8 Z" } else { "" }
  " m -1.5 0 v {-length} h 3 v {length} Z{nut} M {jack.from.x - 6} {jack.from.y - 1} h 12 l -4 4 h -4 Z"
}

// Two ropes that hang from rings, and rungs that sag between them.
fn rope_outline(rope: Piece) -> Text {
  length = rope.to.y - rope.from.y
  side = "v {-length} h 1.4 v {length} Z m -1.1 -1 a 1.8 1.8 0 1 1 0 0.1 Z"
  " m -3.7 0 {side} m 7.1 1 {side} M {rope.to.x - 3} {rope.to.y}"
    + " m 0 -7 l 3 -1.2 l 3 1.2 v 1.5 l -3 -1.2 l -3 1.2 Z".repeat(max(length - 2, 0) / 7)
}

fn rungs(ladder: Piece) -> Text {
  " M {ladder.from.x - 3} {min(ladder.from.y, ladder.to.y) + 2}" + " m 0 5 h 6 m -6 0".repeat(5)
}

// A head to press on the drawing, a handle to turn, and a plate to stand on.
fn prop_fittings(prop: Piece) -> Text {
  (from, to) = (prop.from, prop.to)
  crossbar = if to.x == from.x {
    " m -4 0 h 8"
  } else if to.x > from.x {
    " m -3 3 l 6 -6"
  } else {
    " m -3 -3 l 6 6"
  }

  handle = "M {F64(from.x + to.x) / 2.0} {F64(from.y + to.y) / 2.0}"
  "{crossbar} {if to.y - from.y > 12 { handle + crossbar } else { "" }} M {from.x - 3} {from.y + 1} h 6"
}

// A part at a size that fits in a bay, lying level about the origin.
pub view Miniature(part: Part) {
  <Layer part={part} data-part={part.name}><path d={miniature_shape(part)}/></Layer>
}

const small_rope = "M -13 -3.7 h 26 v 1.4 h -26 Z m 0 6 h 26 v 1.4 h -26 Z M -16 -3"
  + " m 6.5 0 h 1.5 l -1.2 3 l 1.2 3 h -1.5 l -1.2 -3 Z".repeat(4)

table miniature_shape(part: Part) -> Str {
  :long_pole   => "M -15 0 h 30"
  :medium_pole => "M -11 0 h 22"
  :short_pole  => "M -7 0 h 14"
  :brace       => "M -10 -4 l 20 8"
  :deck        => "M -11 -2 h 22 v 4 h -22 Z"
  :ladder      => "M -12 -3 h 24 m 0 6 h -24 m 4 0 v -6 m 5.3 0 v 6 m 5.4 0 v -6 m 5.3 0 v 6"
  :prop        => "M -9 0 h 18 m 0 -4 v 8 m -9 -1 v -6 m -9 0 v 6"
  :jack        => "M -8 -1.5 h 17 v 3 h -17 Z M -9 -6 l 4 4 v 4 l -4 4 Z M 3 -4 h 2.5 v 8 h -2.5 Z"
  :rope        => small_rope
}
