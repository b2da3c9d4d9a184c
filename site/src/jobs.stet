// Works out where a worker has to stand to fix each piece, and how to get there.
import ./bays { Bay, built_bays }
import ./geometry { Point, bay_size, columns }
import ./piece { Piece }
import ./scaffold { Scaffold }

// From the middle of a deck, a worker can reach the four corners of its bay.
pub const arms_reach = 40

// `column` is the bay where the piece leaves the ground, and `way` is the ladders and decks that it
// goes along from there. That's empty if it can be fixed from the ground. If the way ends in a rope
// ladder, the piece may be fixed from a stand that's short of its top.
pub data Job { piece: Piece, column: Int, way: List<Piece>, stands_short: Int = 0 }

// A job for each piece of the plan that isn't standing yet, in the plan's order.
pub fn jobs_left(plan: Scaffold, standing: Scaffold) -> List<Job> {
  claim result.map(job => job.piece) == plan.pieces.filter(piece => not standing.pieces.has(piece))

  // A piece that's fixed from the ground starts in the worker's own bay, or on its edge.
  claim every job in result {
    if job.way.is_empty() { 0 <= job.piece.from.x - job.column * bay_size <= bay_size }
  }

  (done, built) = (Set.of(standing.pieces), built_bays(plan))
  var jobs = List<Job>()
  for index, piece in plan.pieces {
    if done.has(piece) { continue }

    column = column_of(plan.pieces[index..])
    is_low = piece.from.y == bay_size and piece.kind is :ledger | :deck | :prop
    is_from_ground = piece.from.y == 0 or (is_low and built.has(Bay { column, level: 0 }))
    if not is_from_ground and post_for(piece.from, plan.pieces[..index]) is some(post) {
      way = plan.way_to(post)
      stands_short = stands_above(plan.pieces[post], piece.from)
      jobs.push(Job { piece, column: way[0].from.x / bay_size, way, stands_short })
    } else {
      jobs.push(Job { piece, column, way: [] })
    }
  }

  jobs
}

// Whether a worker on the ground, or on one of these earlier pieces, could fix the piece.
pub fn is_within_reach(piece: Piece, earlier: [Piece]) -> Bool { can_reach(piece.from, earlier) }

pub fn can_reach(point: Point, pieces: [Piece]) -> Bool {
  point.y <= bay_size or post_for(point, pieces) is not none
}

// The column that the first of these pieces starts in. An upright is on the line between two, so it
// goes in the one that's nearer to the piece that follows it.
fn column_of(pieces: [Piece]) -> Int {
  x = pieces[0].from.x
  (left, right) = (max(x - 1, 0) / bay_size, min(x / bay_size, columns - 1))
  next = pieces.first_where(it => it.kind != :upright) else pieces[0]
  (next.middle().x / bay_size).clamp(left, right)
}

// The index of the piece to work from. A deck is better than a rope ladder, and of those within
// reach, the newest is where the gang will be.
fn post_for(point: Point, earlier: [Piece]) -> Int? {
  deck = earlier.find_last_where(it => it.kind == :deck and is_near(it.middle(), point))
  if deck is not none { return deck }
  earlier.find_last_where(
    it => it.kind == :rope
      and (it.from.x - point.x).abs() <= arms_reach
      and stands_on(it).any(stand => is_near(stand, point))
  )
}

fn is_near(stand: Point, point: Point) -> Bool { stand.distance_to(point) <= F64(arms_reach) }

// Where workers can stand on a piece. On a rope ladder, they're no more than a lift apart.
pub fn stands_on(piece: Piece) -> List<Point> {
  if piece.kind == :deck { return [piece.middle()] }
  if piece.kind != :rope { return [] }
  length = piece.to.y - piece.from.y
  count = length.ceil_div(bay_size)
  List.filled_by(count, i => Point(piece.from.x, piece.from.y + length * (i + 1) / count))
}

// How many of a piece's stands are above the one that's nearest to the point.
fn stands_above(post: Piece, point: Point) -> Int {
  stands = stands_on(post)
  nearest = stands.min_by(it => it.distance_to(point)) else panic("a post has somewhere to stand")
  stands.count(it => it.y > nearest.y)
}

// The stands that a chain uses on one piece of its way. Nobody waits at the top of a rope ladder if
// there's a deck to step onto.
pub fn stands_along(way: [Piece], index: Int) -> List<Point> {
  var stands = stands_on(way[index])
  if way[index].kind == :rope and way.get(index + 1)?.kind == :deck { _ = stands.pop() }
  stands
}
