// Turns a path of bays into poles, braces, ladders and decks, in an order that can be built.
// A Scaffold refuses a piece that's there already, so a path may go through finished bays, and it
// mends the ones that have lost pieces.
import ./bays { Bay, built_bays }
import ./geometry { Point, bay_size, columns, levels }
import ./piece { Kind, Piece }
import ./scaffold { Scaffold, can_clamp }

// Towers are joined by a walkway at every third lift.
pub fn is_walkway_level(level: Int) -> Bool { level % 3 == 0 }

// Builds a path whose first bay has a floor. Each bridge on it gets a pier at its far end, if
// there's open ground to put one on.
pub fn build(edit scaffold: Scaffold, path: [Bay], free: Set<Bay>) {
  var start = 0
  for end, bay in path {
    if path[start].level != bay.level { start = end }
    if end == start or path.get(end + 1)?.level == bay.level { continue }

    // A single bay is only a bracket, unless it's the start of the way over an area.
    if end - start > 1 or scaffold.drawing.is_over_area(bay.center()) {
      land_bridge(edit scaffold, path[..end + 1], start, free)
    }
  }

  frame(edit scaffold, path)
}

// The path ends in a level run that begins at `start`. This carries it on to the first column with
// open ground, and builds the span from both ends to meet in the middle.
fn land_bridge(edit scaffold: Scaffold, path: [Bay], start: Int, free: Set<Bay>) {
  direction = path[start + 1].column - path[start].column
  var span: List<Bay> = path[start..], last = path[path.size - 1]
  while not tower_under(last).all(bay => free.has(bay)) {
    last = last.moved(direction, 0)
    if not free.has(last) { return }
    span.push(last)
  }

  frame(edit scaffold, tower_under(last) + span[(span.size + 1) / 2..].reversed())
  frame(edit scaffold, path[..start] + span)
}

fn tower_under(bay: Bay) -> List<Bay> {
  List.filled_by(bay.level, level => Bay { column: bay.column, level })
}

fn frame(edit scaffold: Scaffold, path: [Bay]) {
  for i, bay in path {
    previous = if i == 0 { bay.moved(0, -1) } else { path[i - 1] }
    if previous.level < bay.level {
      climb_into(edit scaffold, bay)
    } else if previous.level > bay.level {
      hang(edit scaffold, bay)
    } else {
      reach_into(edit scaffold, bay, near: if previous.column < bay.column { 0 } else { 1 })
    }

    close_in(edit scaffold, bay, lifts: lifts_ahead(path[i..]))
  }
}

// How many bays the path goes straight up through, counting the first.
fn lifts_ahead(path: [Bay]) -> Int {
  var lifts = 1
  while path.get(lifts) == path[0].moved(0, lifts) { lifts += 1 }
  lifts
}

fn climb_into(edit scaffold: Scaffold, bay: Bay) {
  if bay.level == 0 { return }
  (foot, head) = ladder_ends(bay.moved(0, -1))
  put(edit scaffold, :ladder, foot, head)
  put(edit scaffold, :deck, bay.corner(0, 0), bay.corner(1, 0))
}

fn hang(edit scaffold: Scaffold, bay: Bay) {
  for side in 0..2 {
    put(edit scaffold, :upright, bay.corner(side, 1), bay.corner(side, 0))
  }

  put(edit scaffold, :ledger, bay.corner(0, 0), bay.corner(1, 0))
  (foot, head) = ladder_ends(bay)
  put(edit scaffold, :ladder, head, foot)
  put(edit scaffold, :deck, bay.corner(0, 0), bay.corner(1, 0))
}

// With nothing under the far corner, a brace goes out first to hold the floor.
fn reach_into(edit scaffold: Scaffold, bay: Bay, near: Int = 0) {
  (inner, outer) = (bay.corner(near, 0), bay.corner(1 - near, 0))
  if not can_clamp(outer, scaffold.pieces) {
    put(edit scaffold, :brace, bay.corner(near, 1), outer)
  }

  put(edit scaffold, :ledger, inner, outer)
  put(edit scaffold, :deck, inner, outer)
}

// Gives a bay that has a floor its sides, its top and its brace.
fn close_in(edit scaffold: Scaffold, bay: Bay, lifts: Int = 1) {
  for side in 0..2 {
    // Every other leg starts with a shorter pole, so that no two joints are side by side.
    longest = if bay.level == 0 and (bay.column + side) % 2 == 1 { 2 } else { 3 }
    for length in reverse 1..=min(lifts, longest) {
      if put(edit scaffold, :upright, bay.corner(side, 0), bay.corner(side, length)) { break }
    }
  }

  put(edit scaffold, :ledger, bay.corner(0, 1), bay.corner(1, 1))
  if not built_bays(scaffold).has(bay) {
    side = (bay.column + bay.level) % 2
    put(edit scaffold, :brace, bay.corner(side, 0), bay.corner(1 - side, 1))
  }
}

// Ladders swap sides at each lift.
fn ladder_ends(bay: Bay) -> (Point, Point) {
  floor = bay.corner(0, 0)
  x = floor.x + if bay.level % 2 == 0 { 10 } else { bay_size - 10 }
  (Point(x, floor.y), Point(x, floor.y + bay_size))
}

// Joins towers that are within a pole's length of each other. It works from the top, since the crew
// lays the walkways on its way down.
pub fn add_walkways(edit scaffold: Scaffold, free: Set<Bay>) {
  built = built_bays(scaffold)
  for level in reverse 1..levels {
    if not is_walkway_level(level) { continue }
    for column in 0..columns {
      bay = Bay { column, level }
      gap = gap_after(bay, built, free) else continue
      lay_walkway(edit scaffold, bay, gap)
    }
  }
}

// A walkway needs a deck to start from, and a ledger of its own for the whole way.
fn lay_walkway(edit scaffold: Scaffold, bay: Bay, gap: Int) {
  ledger = Piece { kind: :ledger, from: bay.corner(1, 0), to: bay.corner(gap + 1, 0) }
  if not scaffold.pieces.any(it => it.runs_through(:deck, ledger.from)) { return }
  if not scaffold.add(ledger) and not scaffold.pieces.has(ledger) { return }
  for side in 1..=gap {
    put(edit scaffold, :deck, bay.corner(side, 0), bay.corner(side + 1, 0))
  }
}

// The number of empty bays between this finished one and the next, if one pole would span them.
fn gap_after(bay: Bay, built: Set<Bay>, free: Set<Bay>) -> Int? {
  if not built.has(bay) { return none }
  for gap in 1..=3 {
    if built.has(bay.moved(gap, 0)) or not free.has(bay.moved(gap, 0)) { return none }
    if built.has(bay.moved(gap + 1, 0)) { return gap }
  }

  none
}

fn put(edit scaffold: Scaffold, kind: Kind, from: Point, to: Point) -> ignorable Bool {
  scaffold.add(Piece { kind, from, to })
}
