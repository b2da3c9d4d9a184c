// Draws the scaffolding. Each piece is one <path>, which begins with the ends of its center line.
import ./piece { Piece }
import ./tally { Part }

// From the back to the front.
const layers: List<Part> = [:brace, :ladder, :short_pole, :medium_pole, :long_pole, :deck, :prop]

table thickness(part: Part) -> F64 {
  :brace  => 1.3
  :ladder => 1.3
  :deck   => 1.0
  :prop   => 2.0
  else    => 2.4
}

pub view Pieces(pieces: [Piece], picked_out: Part?) {
  for part in layers {
    is_faded = picked_out is some(picked) and picked != part
    <Layer part={part} class="layer" class.faded={is_faded} data-part={part.name}>
      for piece in pieces if Part.of(piece) == part key piece {
        <path class="piece" d={shape(piece)} pathLength="1"/>
      }
    </Layer>
  }
}

// Gives the shapes inside it the look of this part.
pub view Layer(part: Part, children: view(), ...g) {
  <g
    stroke={part.color}
    stroke-width={thickness(part)}
    stroke-linecap="round"
    stroke-linejoin="round"
    fill={if part == :deck { "#d9a066" } else { "none" }}
    ...
  >
    children()
  </g>
}

pub fn shape(piece: Piece) -> Text {
  (from, to) = (piece.from, piece.to)
  match piece.kind {
    :brace => "M {from.x} {from.y} L {to.x} {to.y}"
    :upright => "M {from.x} {from.y} L {to.x} {to.y} m -1 0 h 2"
    :ledger => "M {from.x} {from.y} L {to.x} {to.y} m 0 -1 v 2"
    :deck => "M {from.x} {from.y} L {to.x} {to.y} v 3.5 H {from.x} Z"
    :ladder => "M {from.x} {from.y} M {to.x} {to.y} m -3 0 V {from.y} m 6 0 V {to.y}" + rungs(piece)
    :prop => "M {from.x} {from.y} L {to.x} {to.y}" + prop_fittings(piece)
  }
}

fn rungs(ladder: Piece) -> Text {
  " M {ladder.from.x - 3} {min(ladder.from.y, ladder.to.y) + 2}" + " m 0 5 h 6 m -6 0".repeat(5)
}

// A head to press on the drawing, a handle to turn, and a plate to stand on.
fn prop_fittings(prop: Piece) -> Text {
  (from, to) = (prop.from, prop.to)
  crossbar = if to.x == from.x {
    " m -4 0 h 8"
  } else if to.x > from.x {
    " m -3 3 l 6 -6"
  } else {
    " m -3 -3 l 6 6"
  }

  handle = "M {F64(from.x + to.x) / 2.0} {F64(from.y + to.y) / 2.0}"
  "{crossbar} {if to.y - from.y > 12 { handle + crossbar } else { "" }} M {from.x - 3} {from.y + 1} h 6"
}

// A part at a size that fits in a bay, lying level about the origin.
pub view Miniature(part: Part) {
  <Layer part={part} data-part={part.name}><path d={miniature_shape(part)}/></Layer>
}

table miniature_shape(part: Part) -> Str {
  :long_pole   => "M -15 0 h 30"
  :medium_pole => "M -11 0 h 22"
  :short_pole  => "M -7 0 h 14"
  :brace       => "M -10 -4 l 20 8"
  :deck        => "M -11 -2 h 22 v 4 h -22 Z"
  :ladder      => "M -12 -3 h 24 m 0 6 h -24 m 4 0 v -6 m 5.3 0 v 6 m 5.4 0 v -6 m 5.3 0 v 6"
  :prop        => "M -9 0 h 18 m 0 -4 v 8 m -9 -1 v -6 m -9 0 v 6"
}
