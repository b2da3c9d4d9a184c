// The parts in the yard's catalog, and how many of each a scaffold uses.
import ./geometry { bay_size }
import ./piece { Piece }

pub table Part | label: Str    | color: Literal {
  long_pole    | "6 m pole"    | "#34465e"
  medium_pole  | "4 m pole"    | "#3f7f93"
  short_pole   | "2 m pole"    | "#8494a5"
  brace        | "Brace"       | "#a3adb8"
  deck         | "Deck"        | "#b9773a"
  ladder       | "Ladder"      | "#dfa617"
  prop         | "Screw prop"  | "#e8501f"
  jack         | "Base jack"   | "#d4149b"
  rope         | "Rope ladder" | "#5c3410"
}

// The length of a piece that's level or upright.
spec fn taped_length(piece: Piece) -> Int {
  (piece.to.x - piece.from.x).abs() + (piece.to.y - piece.from.y).abs()
}

// Uprights and ledgers are cut from the same stock, so they go by their length.
pub fn Part.of(piece: Piece) -> Part {
  spec length = taped_length(piece)
  spec is_pole = piece.kind is :upright | :ledger
  claim (result == :long_pole) == (is_pole and length == 3 * bay_size)
  claim (result == :medium_pole) == (is_pole and length == 2 * bay_size)
  claim (result == :short_pole) == (is_pole and length == bay_size)
  claim is_pole or result.name == piece.kind.name

  match piece.kind {
    :upright | :ledger if piece.bays() == 3 => :long_pole
    :upright | :ledger if piece.bays() == 2 => :medium_pole
    :upright | :ledger => :short_pole
    :brace => :brace
    :deck => :deck
    :ladder => :ladder
    :prop => :prop
    :jack => :jack
    :rope => :rope
  }
}

spec fn count_of(part: Part, pieces: [Piece]) -> Int { pieces.count(it => Part.of(it) == part) }

pub data Line { part: Part, count: Int }

// A line for each part in the catalog, in which every piece is counted exactly once.
pub fn tally(pieces: [Piece]) -> List<Line> {
  claim result.map(line => line.part) == Part.all
  claim every line in result { line.count == count_of(line.part, pieces) }
  claim result.sum(line => line.count) == pieces.size

  Part.all.map(part => Line { part, count: pieces.count(piece => Part.of(piece) == part) })
}

// The length of all the poles, laid end to end.
pub fn meters_of_pole(pieces: [Piece]) -> Int {
  // It's what a tape would measure along the uprights and ledgers, where a bay is 2 m.
  claim result * bay_size
    == 2 * pieces.filter(it => it.kind is :upright | :ledger).sum(taped_length)

  // It's also what a reader gets by adding up the tally's lines.
  claim result
    == 6 * count_of(:long_pole, pieces)
      + 4 * count_of(:medium_pole, pieces)
      + 2 * count_of(:short_pole, pieces)

  pieces.sum(piece => if piece.kind is :upright | :ledger { 2 * piece.bays() } else { 0 })
}
