// Where each worker in a gang's chain is, and each piece that they're passing along it.
import ./crew { Gang }
import ./geometry { bay_size }
import ./jobs { stands_along }
import ./piece { Piece }

// How far above its feet a worker holds a piece.
const hand_height = 16.0

// Only every other worker has a piece, so that the rest have their hands free for it.
const stations_between_loads = 2.0

pub data Spot { x: F64, y: F64 }

// `number` tells the workers of a gang apart. `hands` is the direction that the arms reach in.
pub data Worker { key number: Int, at: Spot, hands: Spot, stride: F64 = 0.0 }

// A piece is held level along a walkway, and on end up a tower.
pub data Load { piece: Piece, at: Spot, is_level: Bool }

// A place to stand, and the x of the ladder that leads to it from the station before.
data Station { at: Spot, ladder_x: F64? = none }

// Vans that are side by side park in different lanes.
pub fn parking_spot(gang: Gang) -> Spot {
  Spot {
    x: F64(gang.column * bay_size + bay_size / 2),
    y: if gang.column % 2 == 0 { -26.0 } else { -48.0 },
  }
}

fn stations(gang: Gang) -> List<Station> {
  van = parking_spot(gang)
  var found: List<Station> = [Station { at: van }, Station { at: Spot { x: van.x, y: 0.0 } }]
  var ladder_x: F64? = none
  for i, piece in gang.way {
    if piece.kind != :deck { ladder_x = F64(piece.from.x) }
    for stand in stands_along(gang.way, i) {
      at = Spot { x: F64(stand.x), y: F64(stand.y) + if piece.kind == :deck { 3.5 } else { 0.0 } }
      found.push(Station { at, ladder_x })
    }

    if piece.kind == :deck { ladder_x = none }
  }

  found
}

// The two stations that a place on the chain is between, and how far it is from the first.
fn stretch_at(route: [Station], place: F64) -> (Station, Station, F64) {
  index = place.floor().to_int_clamped(0, route.size - 2)
  (route[index], route[index + 1], place - F64(index))
}

fn blend(a: F64, b: F64, part: F64) -> F64 { a + (b - a) * part }

pub fn workers(gang: Gang) -> List<Worker> {
  route = stations(gang)
  List.filled_by(gang.reach.ceil().to_int_clamped(low: 0), number => {
    (from, to, part) = stretch_at(route, gang.reach - F64(number))

    // A climber steps over to the ladder, and back again at the top.
    x = blend(from.at.x, to.at.x, part)
    on_ladder = min(4.0 * min(part, 1.0 - part), 1.0)
    at = Spot { x: blend(x, to.ladder_x else x, on_ladder), y: blend(from.at.y, to.at.y, part) }
    Worker { number, at, hands: hands(gang, number), stride: on_ladder * (part * 12.0).sin() }
  })
}

// A worker reaches down for the next piece, follows it past, and hands it on.
fn hands(gang: Gang, number: Int) -> Spot {
  if gang.jobs.is_empty() { return Spot { x: 0.6, y: 0.8 } }
  passed =
    (F64(number) + gang.beat * stations_between_loads + 1.0).floor_mod(stations_between_loads)
  angle = (passed - 1.0) * 1.2
  Spot { x: angle.cos(), y: angle.sin() }
}

// The pieces that have left the van and aren't fixed yet.
pub fn loads(gang: Gang) -> List<Load> {
  claim result.size <= gang.jobs.size
  claim every i, load in result { load.piece == gang.jobs[i].piece }

  route = stations(gang)
  var found = List<Load>()
  for i, job in gang.jobs {
    place = gang.reach - (F64(i + 1) - gang.beat) * stations_between_loads
    if place <= 0.5 { break }

    (from, to, part) = stretch_at(route, place)
    is_level = from.at.y == to.at.y
    at = Spot {
      x: blend(from.at.x, to.at.x, part) + if is_level { 0.0 } else { 6.0 },
      y: blend(from.at.y, to.at.y, part) + hand_height,
    }

    found.push(Load { piece: job.piece, at, is_level })
  }

  found
}

// Once the vans have left, someone stays behind on the deck under each prop, to keep an eye on it.
pub fn lookouts(pieces: [Piece]) -> List<Worker> {
  var posts = Set<Piece>()
  for prop in pieces.filter(piece => piece.kind == :prop) {
    posts.extend(pieces.filter(piece => is_deck_under(piece, prop)))
  }

  List.filled_by(posts.size, number => {
    post = posts.key_at(number).middle()
    Worker {
      number,
      at: Spot { x: F64(post.x), y: F64(post.y) + 3.5 },
      hands: Spot { x: 0.6, y: 0.8 },
    }
  })
}

fn is_deck_under(piece: Piece, prop: Piece) -> Bool {
  piece.kind == :deck
    and piece.from.y == prop.from.y - bay_size
    and piece.middle().x / bay_size == prop.from.x / bay_size
}
