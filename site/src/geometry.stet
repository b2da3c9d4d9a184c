// Points, lines and boxes on the building site. The ground is at y = 0, and y points up.
// Everything is in whole units, so no answer here depends on rounding.
part proofs/geometry

import json { Json }

// The width of a bay of scaffolding, and the height of a lift. It stands for 2 m.
pub const bay_size = 32
pub const columns = 36
pub const levels = 20
pub const site_width = columns * bay_size
pub const site_height = levels * bay_size

pub type X = Int where 0 <= it <= site_width
pub type Y = Int where 0 <= it <= site_height
pub type Gap = Int where 1 <= it <= bay_size

pub data Point is Json { x: X, y: Y }
pub data Segment { from: Point, to: Point }
pub data Box is Json { left: X, bottom: Y, right: X, top: Y } where left <= right and bottom <= top

// The point of the site that's nearest to these coordinates.
pub fn Point.new(x: Int, y: Int) -> Point {
  Point { x: x.clamp(0, site_width), y: y.clamp(0, site_height) }
}

pub fn Point.distance_to(self, other: Point) -> F64 { F64(@x - other.x).hypot(F64(@y - other.y)) }

pub fn Box.around(a: Point, b: Point) -> Box {
  Box { left: min(a.x, b.x), bottom: min(a.y, b.y), right: max(a.x, b.x), top: max(a.y, b.y) }
}

// The smallest box that has all of these points.
pub fn Box.enclosing(points: [Point]) -> Box? {
  (xs, ys) = (points.map(it => it.x), points.map(it => it.y))
  Box.around(Point(try xs.min(), try ys.min()), Point(try xs.max(), try ys.max()))
}

pub fn Box.grown_by(self, margin: Int) -> Box {
  Box.around(Point(@left - margin, @bottom - margin), Point(@right + margin, @top + margin))
}

pub fn Box.has(self, point: Point) -> Bool {
  @left <= point.x <= @right and @bottom <= point.y <= @top
}

pub fn Box.keeps_out_of(self, other: Box, gap: Gap) -> Bool {
  are_apart(@left, @right, other.left, other.right, gap)
    or are_apart(@bottom, @top, other.bottom, other.top, gap)
}

// Whether a level, upright or diagonal corridor of this width fits between two segments. It may say
// no to a pair that only some other corridor would part, which errs on the safe side.
pub fn Segment.keeps_from(self, other: Segment, gap: Gap) -> Bool {
  (a, b, c, d) = (@from, @to, other.from, other.to)
  are_apart(a.x, b.x, c.x, d.x, gap)
    or are_apart(a.y, b.y, c.y, d.y, gap)
    or are_apart(a.x + a.y, b.x + b.y, c.x + c.y, d.x + d.y, slanted(gap))
    or are_apart(a.x - a.y, b.x - b.y, c.x - c.y, d.x - d.y, slanted(gap))
}

// The test of `keeps_from`, between a segment and all that's in a box.
pub fn Segment.keeps_out_of(self, box: Box, gap: Gap) -> Bool {
  (a, b) = (@from, @to)
  are_apart(a.x, b.x, box.left, box.right, gap)
    or are_apart(a.y, b.y, box.bottom, box.top, gap)
    or are_apart(a.x + a.y, b.x + b.y, box.left + box.bottom, box.right + box.top, slanted(gap))
    or are_apart(a.x - a.y, b.x - b.y, box.left - box.top, box.right - box.bottom, slanted(gap))
}

// Whether a corridor of this width fits between this segment's start and the other, at whatever
// angle suits them. It's slower, but a foot needs it to get close to a slope.
pub fn Segment.starts_clear_of(self, other: Segment, gap: Gap) -> Bool {
  (start, c, d) = (@from, other.from, other.to)
  @is_apart_toward(other, d.y - c.y, c.x - d.x, gap)
    or @is_apart_toward(other, start.x - c.x, start.y - c.y, gap)
    or @is_apart_toward(other, start.x - d.x, start.y - d.y, gap)
}

// Whether two segments are at least `gap` apart, as measured in one direction.
fn Segment.is_apart_toward(self, other: Segment, across: Int, up: Int, gap: Gap) -> Bool {
  (a, b) = (@from.x * across + @from.y * up, @to.x * across + @to.y * up)
  (c, d) = (other.from.x * across + other.from.y * up, other.to.x * across + other.to.y * up)
  room = max(min(a, b) - max(c, d), min(c, d) - max(a, b))
  room > 0 and room * room >= gap * gap * squared(across, up)
}

// Whether some point of the segment is within `reach` of this one. Unlike those above, it's exact.
pub fn Segment.comes_near(self, point: Point, reach: Gap) -> Bool {
  if are_apart(@from.y, @to.y, point.y, point.y, reach + 1) { return false }
  (across, up) = (@to.x - @from.x, @to.y - @from.y)
  (x, y) = (point.x - @from.x, point.y - @from.y)
  (along, aside) = (x * across + y * up, x * up - y * across)
  if along <= 0 { return squared(x, y) <= reach * reach }
  if along >= squared(across, up) { return squared(x - across, y - up) <= reach * reach }
  aside * aside <= reach * reach * squared(across, up)
}

fn squared(across: Int, up: Int) -> Int { across * across + up * up }

// Whether the numbers from a to b are at least `gap` away from the numbers from c to d.
fn are_apart(a: Int, b: Int, c: Int, d: Int, gap: Int) -> Bool {
  min(a, b) - max(c, d) >= gap or min(c, d) - max(a, b) >= gap
}

// Sums and differences of x and y overstate a distance by √2, which is just under one and a half.
fn slanted(gap: Gap) -> Int { (3 * gap + 1) / 2 }
