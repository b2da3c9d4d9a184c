// Works out where a worker has to stand to fix each piece, and how to get there.
import ./bays { Bay, built_bays }
import ./geometry { bay_size, columns }
import ./piece { Piece }
import ./scaffold { Scaffold }

// From the middle of a deck, a worker can reach the four corners of its bay.
pub const arms_reach = 40

// `column` is the bay where the piece leaves the ground, and `way` is the ladders and decks that it
// goes along from there. That's empty if it can be fixed from the ground.
pub data Job { piece: Piece, column: Int, way: List<Piece> }

// A job for each piece of the plan that isn't standing yet, in the plan's order.
pub fn jobs_left(plan: Scaffold, standing: Scaffold) -> List<Job> {
  claim result.map(job => job.piece) == plan.pieces.filter(piece => not standing.pieces.has(piece))

  // A piece that's fixed from the ground starts in the worker's own bay, or on its edge.
  claim every job in result {
    if job.way.is_empty() { 0 <= job.piece.from.x - job.column * bay_size <= bay_size }
  }

  (done, built) = (Set.of(standing.pieces), built_bays(plan))
  var jobs = List<Job>()
  for index, piece in plan.pieces {
    if done.has(piece) { continue }

    column = column_of(plan.pieces[index..])
    is_low = piece.from.y == bay_size and piece.kind is :ledger | :deck | :prop
    is_from_ground = piece.from.y == 0 or (is_low and built.has(Bay { column, level: 0 }))
    if not is_from_ground and deck_for(piece, plan.pieces[..index]) is some(deck) {
      way = plan.way_to(deck)
      jobs.push(Job { piece, column: way[0].from.x / bay_size, way })
    } else {
      jobs.push(Job { piece, column, way: [] })
    }
  }

  jobs
}

// Whether a worker on the ground, or on one of these earlier decks, could fix the piece.
pub fn is_within_reach(piece: Piece, earlier: [Piece]) -> Bool {
  piece.from.y <= bay_size or deck_for(piece, earlier) is not none
}

// The column that the first of these pieces starts in. An upright is on the line between two, so it
// goes in the one that's nearer to the piece that follows it.
fn column_of(pieces: [Piece]) -> Int {
  x = pieces[0].from.x
  (left, right) = (max(x - 1, 0) / bay_size, min(x / bay_size, columns - 1))
  next = pieces.first_where(it => it.kind != :upright) else pieces[0]
  (next.middle().x / bay_size).clamp(left, right)
}

// The index of the deck to work from. Of those within reach, the newest is where the gang will be.
fn deck_for(piece: Piece, earlier: [Piece]) -> Int? {
  earlier.find_last_where(
    it => it.kind == :deck and it.middle().distance_to(piece.from) <= F64(arms_reach)
  )
}
