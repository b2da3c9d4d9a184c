// Finds an order in which the crew can put up a set of pieces.
import ./geometry { Box, Point, bay_size, columns, levels }
import ./jobs { arms_reach, is_within_reach }
import ./piece { Piece }
import ./scaffold { is_supported }

// Returns the pieces in an order that the crew can follow, and those that it can't put up at all.
// A leg that was fixed from a tower that has gone has to wait for the decks of the one that stays.
pub fn in_building_order(take pieces: List<Piece>) -> (List<Piece>, List<Piece>) {
  var order = Sequence {}, waiting = pieces
  loop {
    size = copy waiting.size
    waiting.retain(piece => not order.add(piece))
    if waiting.size < size { continue }

    // A ladder that can no longer be got to from one end may be fixed from the other.
    i = waiting.find_where(it => it.kind == :ladder and order.add(turned(it)))
      else return (order.pieces, waiting)
    waiting.remove(i)
  }
}

fn turned(ladder: Piece) -> Piece { Piece { ..ladder, from: ladder.to, to: ladder.from } }

// A large site is put in order many times over. So each square of the site has a list of the pieces
// that could matter to one that starts or ends there.
type Sequence {
  pieces: List<Piece> = [],
  near: List<List<Piece>> = List.filled((columns + 1) * (levels + 1), []),
}

fn square(column: Int, level: Int) -> Int { level * (columns + 1) + column }

fn square_at(point: Point) -> Int { square(point.x / bay_size, point.y / bay_size) }

// Adds the piece if it has its supports and a worker can reach it, and says whether it did.
fn Sequence.add(edit self, piece: Piece) -> Bool {
  at_start = @near[square_at(piece.from)]
  if not is_within_reach(piece, at_start) { return false }
  if not is_supported(piece, at_start + @near[square_at(piece.to)]) { return false }

  @pieces.push(piece)
  (box, margin) =
    (Box.around(piece.from, piece.to), if piece.kind == :deck { arms_reach } else { 0 })
  low = Point(box.left - margin, box.bottom - margin)
  high = Point(box.right + margin, box.top + margin)
  for level in low.y / bay_size..=high.y / bay_size {
    for column in low.x / bay_size..=high.x / bay_size { @near[square(column, level)].push(piece) }
  }

  true
}
