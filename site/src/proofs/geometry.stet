// Proofs that geometry's quick tests mean what they say.
part of geometry

// A place along a segment, `steps` out of `whole` of the way from its start.
pub data Fraction { steps: u16, whole: u16 } where 0 < whole and steps <= whole

// A coordinate of that place, multiplied by `whole` to keep it exact.
pub spec fn between(from: Int, to: Int, at: Fraction) -> Int {
  from * (at.whole - at.steps) + to * at.steps
}

// Every point of one segment is at least `gap` from every point of the other.
pub proof fn kept_segments_never_meet(a: Segment, b: Segment, gap: Gap, s: Fraction, t: Fraction) {
  require (a.keeps_from(b, gap) or a.starts_clear_of(b, gap)) and s.whole == t.whole

  spec across = between(a.from.x, a.to.x, s) - between(b.from.x, b.to.x, t)
  spec up = between(a.from.y, a.to.y, s) - between(b.from.y, b.to.y, t)
  claim across * across + up * up >= (gap * s.whole) * (gap * s.whole)

  (p, q, u, v) = (a.from, a.to, b.from, b.to)
  if a.is_apart_toward(b, v.y - u.y, u.x - v.x, gap) {
    far_in_a_direction(a, b, v.y - u.y, u.x - v.x, gap, s, t)
  } else if a.is_apart_toward(b, p.x - u.x, p.y - u.y, gap) {
    far_in_a_direction(a, b, p.x - u.x, p.y - u.y, gap, s, t)
  } else if a.is_apart_toward(b, p.x - v.x, p.y - v.y, gap) {
    far_in_a_direction(a, b, p.x - v.x, p.y - v.y, gap, s, t)
  } else if are_apart(p.x, q.x, u.x, v.x, gap) {
    // The gap across holds all the way along both segments.
    stay_apart(p.x, q.x, u.x, v.x, gap, s, t)
    far_one_way(across, up, gap * s.whole)
  } else if are_apart(p.y, q.y, u.y, v.y, gap) {
    // So does the gap in height.
    stay_apart(p.y, q.y, u.y, v.y, gap, s, t)
    far_one_way(up, across, gap * s.whole)
  } else {
    if are_apart(p.x + p.y, q.x + q.y, u.x + u.y, v.x + v.y, slanted(gap)) {
      stay_apart(p.x + p.y, q.x + q.y, u.x + u.y, v.x + v.y, slanted(gap), s, t)
    } else {
      stay_apart(p.x - p.y, q.x - q.y, u.x - u.y, v.x - v.y, slanted(gap), s, t)
    }

    prove 2 * (slanted(gap) * s.whole) >= 3 * (gap * s.whole)
    far_on_a_slant(across, up, gap * s.whole)
  }
}

proof fn far_in_a_direction(
  a: Segment,
  b: Segment,
  x: Int,
  y: Int,
  gap: Gap,
  s: Fraction,
  t: Fraction,
) {
  require x.abs() <= site_width and y.abs() <= site_width
  require a.is_apart_toward(b, x, y, gap) and s.whole == t.whole

  spec across = between(a.from.x, a.to.x, s) - between(b.from.x, b.to.x, t)
  spec up = between(a.from.y, a.to.y, s) - between(b.from.y, b.to.y, t)
  claim across * across + up * up >= (gap * s.whole) * (gap * s.whole)

  (p, q) = (a.from.x * x + a.from.y * y, a.to.x * x + a.to.y * y)
  (u, v) = (b.from.x * x + b.from.y * y, b.to.x * x + b.to.y * y)
  room = max(min(p, q) - max(u, v), min(u, v) - max(p, q))
  stay_apart(p, q, u, v, room, s, t)
  no_shorter_than_its_shadow(across, up, x, y, room, gap, s.whole)
}

// A distance is at least as long as it measures in any one direction.
proof fn no_shorter_than_its_shadow(
  across: Int,
  up: Int,
  x: Int,
  y: Int,
  room: Int,
  gap: Int,
  whole: Int,
) {
  spec shadow = across * x + up * y

  require room > 0 and whole > 0 and shadow.abs() >= room * whole
  require room * room >= gap * gap * (x * x + y * y)

  claim across * across + up * up >= (gap * whole) * (gap * whole)

  aside = across * y - up * x
  prove (across * across + up * up) * (x * x + y * y) == shadow * shadow + aside * aside
  far_one_way(shadow, 0, room * whole)
  prove (room * whole) * (room * whole) >= (gap * whole) * (gap * whole) * (x * x + y * y)
  prove x * x + y * y > 0
  cancel(across * across + up * up, (gap * whole) * (gap * whole), x * x + y * y)
}

proof fn cancel(a: Int, b: Int, factor: Int) {
  require factor > 0 and a * factor >= b * factor
  claim a >= b
}

// No point of the segment is in the box.
pub proof fn kept_segment_never_enters(line: Segment, box: Box, gap: Gap, at: Fraction) {
  require line.keeps_out_of(box, gap)

  spec x = between(line.from.x, line.to.x, at)
  spec y = between(line.from.y, line.to.y, at)
  claim x < box.left * at.whole
    or x > box.right * at.whole
    or y < box.bottom * at.whole
    or y > box.top * at.whole

  (p, q) = (line.from, line.to)
  stays_outside(p.x, q.x, box.left, box.right, gap, at)
  stays_outside(p.y, q.y, box.bottom, box.top, gap, at)
  stays_outside(p.x + p.y, q.x + q.y, box.left + box.bottom, box.right + box.top, slanted(gap), at)
  stays_outside(p.x - p.y, q.x - q.y, box.left - box.top, box.right - box.bottom, slanted(gap), at)
}

// The point of the segment that's `steps` out of `whole` of the way along is within reach.
pub spec fn is_within(line: Segment, steps: Int, whole: Int, point: Point, reach: Int) -> Bool {
  across = (line.from.x - point.x) * whole + (line.to.x - line.from.x) * steps
  up = (line.from.y - point.y) * whole + (line.to.y - line.from.y) * steps
  0 <= steps <= whole
    and whole > 0
    and across * across + up * up <= (reach * whole) * (reach * whole)
}

pub proof fn near_segments_have_a_near_point(line: Segment, point: Point, reach: Gap) {
  require line.comes_near(point, reach)
  claim any steps: Int {
    any whole: Int { is_within(line, steps, whole, point, reach) }
  }

  (across, up) = (line.to.x - line.from.x, line.to.y - line.from.y)
  (x, y) = (point.x - line.from.x, point.y - line.from.y)
  (along, whole) = (x * across + y * up, across * across + up * up)
  if along <= 0 {
    prove is_within(line, 0, 1, point, reach)
  } else if along >= whole {
    prove is_within(line, 1, 1, point, reach)
  } else {
    foot_is_near(x, y, across, up, reach)
    prove is_within(line, along, whole, point, reach)
  }
}

proof fn foot_is_near(x: Int, y: Int, across: Int, up: Int, reach: Int) {
  spec whole = across * across + up * up
  spec along = x * across + y * up
  spec aside = x * up - y * across

  require aside * aside <= reach * reach * whole

  spec a = across * along - x * whole
  spec b = up * along - y * whole
  claim a * a + b * b <= (reach * whole) * (reach * whole)

  // The way from the point to its foot is at right angles to the segment.
  prove a * a + b * b == aside * aside * whole
}

proof fn stay_apart(a: Int, b: Int, c: Int, d: Int, gap: Int, s: Fraction, t: Fraction) {
  require s.whole == t.whole and (min(a, b) - max(c, d) >= gap or min(c, d) - max(a, b) >= gap)
  claim (between(a, b, s) - between(c, d, t)).abs() >= gap * s.whole
}

proof fn stays_outside(a: Int, b: Int, low: Int, high: Int, gap: Int, at: Fraction) {
  require gap > 0
  claim if min(a, b) - high >= gap { between(a, b, at) > high * at.whole }
  claim if low - max(a, b) >= gap { between(a, b, at) < low * at.whole }
}

proof fn far_one_way(along: Int, other: Int, gap: Int) {
  require along.abs() >= gap >= 0
  claim along * along + other * other >= gap * gap
}

proof fn far_on_a_slant(x: Int, y: Int, gap: Int) {
  require gap >= 0 and (2 * (x + y).abs() >= 3 * gap or 2 * (x - y).abs() >= 3 * gap)
  claim x * x + y * y >= gap * gap
}
