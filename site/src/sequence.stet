// Finds an order in which the crew can put up a set of pieces.
import ./balance { Balance }
import ./geometry { Box, Point, bay_size, columns, levels }
import ./jobs { arms_reach, is_within_reach }
import ./piece { Piece }
import ./scaffold { Scaffold, grip_on_ink, is_supported }

// Returns the pieces in an order that the crew can follow on this site, and those that it can't put
// up at all.
// A leg that was fixed from a tower that has gone has to wait for the decks of the one that stays.
pub fn in_building_order(take pieces: List<Piece>, site: Scaffold) -> (List<Piece>, List<Piece>) {
  var order = Sequence { balance: Balance(site.bodies) }, waiting = pieces
  loop {
    size = copy waiting.size
    waiting.retain(piece => not order.add(piece, site))
    if waiting.size < size { continue }

    // A ladder that can no longer be got to from one end may be fixed from the other.
    i = waiting.find_where(it => it.kind == :ladder and order.add(turned(it), site))
      else return (order.pieces, waiting)
    waiting.remove(i)
  }
}

fn turned(ladder: Piece) -> Piece { Piece { ..ladder, from: ladder.to, to: ladder.from } }

// A large site is put in order many times over. So each square of the site has a list of the pieces
// that could matter to one that starts or ends there.
type Sequence {
  balance: Balance,
  pieces: List<Piece> = [],
  near: List<List<Piece>> = List.filled((columns + 1) * (levels + 1), []),
}

fn square(column: Int, level: Int) -> Int { level * (columns + 1) + column }

fn square_at(point: Point) -> Int { square(point.x / bay_size, point.y / bay_size) }

// Adds the piece if it has its supports and a worker can reach it, and says whether it did.
fn Sequence.add(edit self, piece: Piece, site: Scaffold) -> Bool {
  at_start = @near[square_at(piece.from)]
  if not is_within_reach(piece, at_start) { return false }
  if not is_supported(piece, at_start + @near[square_at(piece.to)]) {
    grip = grip_on_ink(piece, at_start, site.drawing) else return false
    if not @balance.is_firm(grip) { return false }
  }

  @pieces.push(piece)
  if piece.kind == :prop and site.bodies.contact(piece.to) is some(held) { @balance.hold([held]) }
  margin = if piece.kind is :deck | :rope { arms_reach } else { 0 }
  box = Box.around(piece.from, piece.to).grown_by(margin)
  for level in box.bottom / bay_size..=box.top / bay_size {
    for column in box.left / bay_size..=box.right / bay_size {
      @near[square(column, level)].push(piece)
    }
  }

  true
}
