// The pieces that scaffolding is made of, and how two of them can meet.
import json { Json }
import ./geometry { Box, Point, Segment, bay_size }

pub const longest_pole = 3 * bay_size

// How far a piece reaches on each side of its center line.
pub type Girth = Int where 1 <= it <= 4

pub table Kind | girth: Girth {
  upright      | 2
  ledger       | 2
  brace        | 1
  deck         | 4
  ladder       | 4
  prop         | 1
  jack         | 1
  rope         | 4
}

pub Kind is Json

// A piece is fixed at `from` first, and reaches out to `to`. It can only be a standard size.
pub data Piece is Json { kind: Kind, from: Point, to: Point } where is_standard(kind, from, to)

pub fn is_standard(kind: Kind, from: Point, to: Point) -> Bool {
  (across, up) = ((to.x - from.x).abs(), (to.y - from.y).abs())
  match kind {
    :upright => across == 0 and is_pole_length(up)
    :ledger => up == 0 and is_pole_length(across)
    :brace => across == bay_size and up == bay_size
    :deck => across == bay_size and up == 0
    :ladder => across == 0 and up == bay_size
    // A prop screws out to any length within its range, straight up or at a slant.
    :prop => 0 < to.y - from.y <= longest_pole and (across == 0 or across == up)
    :jack => 0 < to.y - from.y <= longest_pole and across == 0
    :rope => 0 < to.y - from.y and across == 0
  }
}

fn is_pole_length(length: Int) -> Bool {
  length == bay_size or length == 2 * bay_size or length == longest_pole
}

pub fn Piece.line(self) -> Segment { Segment { from: @from, to: @to } }

pub fn Piece.middle(self) -> Point { Point((@from.x + @to.x) / 2, (@from.y + @to.y) / 2) }

// Which way a prop leans from its foot: -1 to the left, 1 to the right, or 0.
pub fn Piece.lean(self) -> Int { (@to.x - @from.x).clamp(-1, 1) }

// The length in bays of a pole.
pub fn Piece.bays(self) -> Int {
  max((@to.x - @from.x).abs(), (@to.y - @from.y).abs()) / bay_size
}

// The part of a pole that's from `start` to `end` bays along it.
pub fn Piece.stretch(self, start: Int, end: Int) -> Piece {
  require @kind is :upright | :ledger and 0 <= start < end <= @bays()

  (across, up) = ((@to.x - @from.x) / @bays(), (@to.y - @from.y) / @bays())
  Piece {
    kind: @kind,
    from: Point(@from.x + across * start, @from.y + up * start),
    to: Point(@from.x + across * end, @from.y + up * end),
  }
}

// Whether this is a piece of the given kind that runs through the point. It's only for the kinds
// that are level or upright.
pub fn Piece.runs_through(self, kind: Kind, point: Point) -> Bool {
  @kind == kind and Box.around(@from, @to).has(point)
}

// Whether this pole or ladder runs all the way along another, which could take its place.
pub fn Piece.covers(self, other: Piece) -> Bool {
  other.kind is :upright | :ledger | :ladder
    and @runs_through(other.kind, other.from)
    and @runs_through(other.kind, other.to)
}

// Whether another piece can be clamped to this one at the point.
pub fn Piece.bears(self, point: Point) -> Bool {
  @runs_through(:upright, point)
    or @runs_through(:ledger, point)
    or (@kind == :jack and @to == point)
}

// Whether a worker can step from this piece to the next. Each is a deck or a ladder of either sort,
// and only a rope ladder can carry on from another without a deck between them.
pub fn Piece.leads_to(self, next: Piece) -> Bool {
  match next.kind {
    :ladder => @runs_through(:deck, next.from)
    :rope => @runs_through(:deck, next.from) or (@kind == :rope and @to == next.from)
    :deck if @kind is :ladder | :rope => next.runs_through(:deck, @to)
    :deck => @runs_through(:deck, next.from) or @runs_through(:deck, next.to)
    else => false
  }
}

pub fn Piece.is_ground_ladder(self) -> Bool { @kind is :ladder | :rope and @from.y == 0 }

// Whether two pieces lie along each other, so that one would hide part of the other. A deck or a
// ladder is wide enough to show beside a piece of another kind.
pub fn Piece.doubles(self, other: Piece) -> Bool {
  if @kind != other.kind and (@kind is :deck | :ladder or other.kind is :deck | :ladder) {
    return false
  }

  (a, b, c, d) = (@from, @to, other.from, other.to)
  is_on_one_line = all_equal(a.x, b.x, c.x, d.x)
    or all_equal(a.y, b.y, c.y, d.y)
    or all_equal(a.x + a.y, b.x + b.y, c.x + c.y, d.x + d.y)
    or all_equal(a.x - a.y, b.x - b.y, c.x - c.y, d.x - d.y)
  is_on_one_line and (overlap(a.x, b.x, c.x, d.x) or overlap(a.y, b.y, c.y, d.y))
}

fn all_equal(a: Int, b: Int, c: Int, d: Int) -> Bool { a == b and b == c and c == d }

fn overlap(a: Int, b: Int, c: Int, d: Int) -> Bool {
  max(min(a, b), min(c, d)) < min(max(a, b), max(c, d))
}
