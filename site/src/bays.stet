// The site as a grid of bays, and the cheapest way to build from the ground to each one.
import ./drawing { pen_radius }
import ./geometry { Box, Point, bay_size, columns, levels }
import ./piece { Kind }
import ./scaffold { Scaffold }

// A square of scaffolding, with a deck or the ground for its floor.
pub data Bay { column: Int, level: Int }

pub fn Bay.moved(self, across: Int, up: Int) -> Bay {
  Bay { column: @column + across, level: @level + up }
}

// `side` is 0 for the left and 1 for the right, and `height` is 0 for the floor and 1 for the top.
pub fn Bay.corner(self, side: Int, height: Int) -> Point {
  Point((@column + side) * bay_size, (@level + height) * bay_size)
}

pub fn Bay.center(self) -> Point {
  Point(@column * bay_size + bay_size / 2, @level * bay_size + bay_size / 2)
}

// The bays that have room for scaffolding, with all that goes on it.
pub fn free_bays(scaffold: Scaffold) -> Set<Bay> {
  var free = Set<Bay>()
  for level in 0..levels {
    for column in 0..columns {
      bay = Bay { column, level }
      if has_room(scaffold, Box.around(bay.corner(0, 0), bay.corner(1, 1))) { free.add(bay) }
    }
  }

  free
}

fn has_room(scaffold: Scaffold, box: Box) -> Bool {
  girth = Kind.deck.girth
  scaffold.drawing.areas.all(area => box.keeps_out_of(area, girth))
    and scaffold.fill_boxes.all(filled => box.keeps_out_of(filled, girth))
    and scaffold.drawing.strokes.all(stroke => stroke.keeps_out_of(box, pen_radius + girth))
}

// A brace is the last piece of a bay, so the braces show which bays are finished.
pub fn built_bays(scaffold: Scaffold) -> Set<Bay> {
  Set.of(scaffold.pieces.filter(piece => piece.kind == :brace).map(brace => Bay {
    column: min(brace.from.x, brace.to.x) / bay_size,
    level: min(brace.from.y, brace.to.y) / bay_size,
  }))
}

// The cost of the cheapest route to a bay, and the bay before it on that route.
data Arrival { bay: Bay, cost: Int, from: Bay? }

pub type Routes { arrivals: Map<Bay, Arrival> }

pub fn Routes.new(free: Set<Bay>, built: Set<Bay>) -> Routes {
  Routes.from(Map.of(free.keys().filter(bay => bay.level == 0), bay => (bay, 0)), free, built)
}

// `starts` are the bays that a route may begin in, with what it costs to get onto their floors.
pub fn Routes.from(starts: Map<Bay, Int>, free: Set<Bay>, built: Set<Bay>) -> Routes {
  var arrivals = Map<Bay, Arrival>(), frontier = Heap<Arrival>()
  for bay, cost in starts {
    frontier.push(Arrival { bay, cost: cost + step_cost(bay, 1, built), from: none }, is_cheaper)
  }

  while frontier.pop(is_cheaper) is some(arrival) {
    if arrivals.has(arrival.bay) { continue }
    arrivals[arrival.bay] = arrival
    for (across, up) in [(0, 1), (-1, 0), (1, 0), (0, -1)] {
      bay = arrival.bay.moved(across, up)
      if bay.level == 0 or not free.has(bay) or arrivals.has(bay) { continue }
      cost = arrival.cost + step_cost(bay, up, built)
      frontier.push(Arrival { bay, cost, from: arrival.bay }, is_cheaper)
    }
  }

  Routes { arrivals }
}

fn is_cheaper(a: Arrival, b: Arrival) -> Bool { a.cost < b.cost }

// Any tower is better than one bay of bridge, a low bridge is better than a high one, and hanging a
// bay from another is the last resort.
fn step_cost(bay: Bay, up: Int, built: Set<Bay>) -> Int {
  if built.has(bay) { return 1 }
  match up {
    1 => 10
    0 => 200 + bay.level
    else => 300
  }
}

pub fn Routes.cost_to(self, bay: Bay) -> Int? { @arrivals.get(bay)?.cost }

// The bays from the start of the route to this one, which has to be within reach.
pub fn Routes.path_to(self, bay: Bay) -> List<Bay> {
  var path: List<Bay> = [bay]
  while @arrivals[path[0]].from is some(previous) { path.insert(0, previous) }
  path
}
