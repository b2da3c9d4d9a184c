// Turns the path of a pointer into strokes and areas, and forgives an unsteady hand.
import ./drawing { Drawing, Ink, Stroke }
import ./geometry { Box, Point, bay_size, columns, levels }

// Scaffolding can come closer to a stroke that's made of short steps.
const shortest_step = 5.0
const longest_step = 8

// An end this near to the ground or to other ink was meant to touch it.
const snap_distance = 14

// A loop whose ends are this near each other was meant to be closed.
const closing_distance = 28.0

// An area stops short of its bays' edges, which leaves room for a pole right beside it.
const area_inset = 6

pub fn start(ink: Ink, point: Point, is_helium: Bool = false) -> Stroke {
  Stroke { ink, points: [point, point], is_helium }
}

// Follows the pointer, unless it has hardly moved.
pub fn follow(edit stroke: Stroke, point: Point) {
  if tip(stroke).distance_to(point) >= shortest_step { draw_to(edit stroke, point) }
}

pub fn draw_to(edit stroke: Stroke, to: Point) {
  claim stroke.is_helium == old stroke.is_helium

  from = copy tip(stroke)
  (across, up) = (to.x - from.x, to.y - from.y)
  steps = max(across.abs(), up.abs()).ceil_div(longest_step)
  for step in 1..=steps {
    stroke.points.push(Point(from.x + across * step / steps, from.y + up * step / steps))
  }
}

fn tip(stroke: Stroke) -> Point { stroke.points[stroke.points.size - 1] }

// Closes a loop that nearly closes, or else joins each end to whatever it nearly touches.
pub fn finish(take stroke: Stroke, drawing: Drawing) -> Stroke {
  claim result.is_helium == stroke.is_helium

  var finished = stroke
  first = copy finished.points[0]
  has_traveled = finished.points.any(point => point.distance_to(first) > 2.0 * closing_distance)
  if has_traveled and tip(finished).distance_to(first) <= closing_distance {
    draw_to(edit finished, first)
    return finished
  }

  for _ in 0..2 {
    if anchor_near(tip(finished), drawing) is some(anchor) { draw_to(edit finished, anchor) }
    finished.points.reverse()
  }

  finished
}

fn anchor_near(end: Point, drawing: Drawing) -> Point? {
  if end.y <= snap_distance { return Point(end.x, 0) }
  drawing.strokes
    .flat_map(stroke => stroke.points.filter(point => point.distance_to(end) <= F64(snap_distance)))
    .min_by(point => point.distance_to(end))
}

// The area that covers the bays from one corner to the other.
pub fn area_between(a: Point, b: Point) -> Box {
  box = Box.around(a, b)
  (left, right) = (bay_index(box.left, columns), bay_index(box.right, columns) + 1)
  (bottom, top) = (bay_index(box.bottom, levels), bay_index(box.top, levels) + 1)
  Box.around(
    Point(
      left * bay_size + area_inset,
      if bottom == 0 { 0 } else { bottom * bay_size + area_inset },
    ),
    Point(right * bay_size - area_inset, top * bay_size - area_inset),
  )
}

fn bay_index(coordinate: Int, count: Int) -> Int { min(coordinate / bay_size, count - 1) }
