// Finds an order in which the crew can put up a set of pieces.
import ./atlas { each_square_of, square_at, square_count }
import ./balance { Balance }
import ./geometry { Box }
import ./jobs { arms_reach, is_within_reach }
import ./piece { Piece }
import ./scaffold { Scaffold, grip_of, grip_range, grips_ink, is_supported }

// Returns the pieces in an order that the crew can follow on this site, and those that it can't put
// up at all.
// A leg that was fixed from a tower that has gone has to wait for the decks of the one that stays.
pub fn in_building_order(take pieces: List<Piece>, site: Scaffold) -> (List<Piece>, List<Piece>) {
  var order = Sequence { balance: Balance(site.bodies) }, waiting = pieces
  loop {
    size = copy waiting.size
    waiting.retain(piece => not order.add(piece, site))
    if waiting.size < size { continue }

    // A ladder that can no longer be got to from one end may be fixed from the other.
    i = waiting.find_where(it => it.kind == :ladder and order.add(turned(it), site))
      else return (order.pieces, waiting)
    waiting.remove(i)
  }
}

fn turned(ladder: Piece) -> Piece { Piece { ..ladder, from: ladder.to, to: ladder.from } }

// A large site is put in order many times over. So each square of the site has a list of the pieces
// that could matter to one that starts or ends there.
type Sequence {
  balance: Balance,
  pieces: List<Piece> = [],
  near: List<List<Piece>> = List.filled(square_count, []),
}

// Adds the piece if it has its supports and a worker can reach it, and says whether it did.
fn Sequence.add(edit self, piece: Piece, site: Scaffold) -> Bool {
  at_start = @near[square_at(piece.from)]
  if not is_within_reach(piece, at_start) { return false }
  is_held = is_supported(piece, at_start + @near[square_at(piece.to)])
    or @is_on_firm_ink(piece, at_start, site)
  if not is_held { return false }

  @pieces.push(piece)
  if piece.kind == :prop and site.bodies.contact(piece.to) is some(held) { @balance.hold([held]) }
  margin = if piece.kind is :deck | :rope { arms_reach } else { 0 }
  box = Box.around(piece.from, piece.to).grown_by(margin)
  each_square_of(box, square => @near[square].push(piece))
  true
}

// This is a Scaffold's own test, made quicker. A piece may be tried many times before its ink is
// firm, so that's asked first, and the ink near its grip is only looked up once it is.
fn Sequence.is_on_firm_ink(self, piece: Piece, at_start: [Piece], site: Scaffold) -> Bool {
  grip = grip_of(piece) else return false
  @balance.is_firm(grip)
    and grips_ink(piece, at_start, site.atlas.near(Box.around(grip, grip).grown_by(grip_range)))
}
