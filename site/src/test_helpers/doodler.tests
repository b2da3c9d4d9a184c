// Makes up the movements of a hand, like those that people make.
import random { Rng }
import ../drawing { Drawing }
import ../geometry { Point, site_height, site_width }
import ../gesture { Gesture, Tool }
import ../piece { Piece }
import ../plan { Plan }

// A press at the first point, and a drag through the rest.
pub data Sweep { tool: Tool, path: List<Point>, is_helium: Bool = false }

pub fn Sweep.gesture(self, drawing: Drawing) -> Gesture {
  var gesture = Gesture(@tool, :blue, @path[0], drawing, is_helium: @is_helium)
  for point in @path[1..] { gesture.move_to(point, drawing) }
  gesture
}

// The plan that the page would have next, or none if the drawing is unchanged.
pub fn Sweep.revise(self, plan: Plan) -> Plan? { @gesture(plan.scaffold.drawing).revise(plan) }

// The plan after a sweep that has to change the drawing.
pub fn after(plan: Plan, tool: Tool, path: [(Int, Int)], is_helium: Bool = false) -> Plan {
  Sweep { ..through(tool, path), is_helium }.revise(plan)
    else panic("that should change the drawing")
}

// A wandering line, or now and then an area.
pub fn scribble(seed: Int) -> Sweep {
  var rng = random.new(seed)
  var x = F64(rng.below(site_width)), y = F64(rng.below(site_height)), heading = rng.float() * 6.28
  tool: Tool = if rng.below(6) == 0 { :area } else { :pen }
  var path: List<Point> = [Point(x.to_int_clamped(), y.to_int_clamped())]
  curl = rng.float() * 0.5 - 0.25
  for _ in 0..rng.below(45) {
    heading += curl + rng.float() * 0.4 - 0.2
    (x, y) = (x + 10.0 * heading.cos(), y + 10.0 * heading.sin())
    path.push(Point(x.to_int_clamped(), y.to_int_clamped()))
  }

  Sweep { tool, path }
}

// Scribbles seldom close a shape or meet each other, so most of these are made to.
pub fn any_sweep(edit rng: Rng, drawing: Drawing) -> Sweep {
  at = near_ink(edit rng, drawing, within: 60)
  (width, height) = (rng.between(20, 340), rng.between(20, 260))
  (left, right, lean) = (at.x - width / 2, at.x + width / 2, rng.between(-120, 120))
  top = at.y + height / 2
  match rng.below(9) {
    // A shape in the air, and a leaning one that the ground closes.
    0 => through(:pen, [(left, at.y), (at.x + lean, top), (right, at.y - lean), (left, at.y)])
    1 => through(:pen, [(left, 0), (left + lean, top), (right + lean, top), (right, 0)])

    // A line that joins one stroke to another, a dot, and an area under something.
    2 => Sweep { tool: :pen, path: List.filled_by(2, _ => near_ink(edit rng, drawing, within: 12)) }
    3 => Sweep { tool: :pen, path: [at] }
    4 => through(:area, [(left, 0), (right, height)])
    5 => Sweep { tool: :eraser, path: [near_ink(edit rng, drawing, within: 4), at] }
    else => scribble(rng.below(1_000_000))
  }
}

// A line right across the site, which leaves the ground no way to what's above it. One that's low
// may be a solid hill.
pub fn landscape(edit rng: Rng) -> Sweep {
  (height, swell, steps) = (rng.between(20, 330), rng.between(0, 90), rng.between(1, 6))
  line =
    List.filled_by(steps + 1, i => (site_width * i / steps, height + rng.between(-swell, swell)))
  through(:pen, if rng.below(5) == 0 { line + [(site_width, 0), (0, 0), line[0]] } else { line })
}

// A dot, a dash or a small area on one of these pieces, which brings down a part of them.
pub fn sweep_at(edit rng: Rng, pieces: [Piece]) -> Sweep {
  at = rng.choice(pieces)?.middle() else return scribble(rng.below(1_000_000))
  (x, y) = (at.x + rng.between(-9, 9), at.y + rng.between(-9, 9))
  far = (x + rng.between(-70, 70), y + rng.between(-70, 70))
  match rng.below(4) {
    0 => through(:area, [(x, y), far])
    1 => through(:pen, [(x, y), far])
    else => through(:pen, [(x, y)])
  }
}

fn through(tool: Tool, corners: [(Int, Int)]) -> Sweep {
  Sweep { tool, path: corners.map(((x, y)) => Point(x, y)) }
}

// A point near a stroke, or anywhere if there's none yet.
fn near_ink(edit rng: Rng, drawing: Drawing, within: Int = 0) -> Point {
  ink = rng.choice(drawing.strokes.flat_map(stroke => stroke.points))
    else Point(rng.below(site_width), rng.below(site_height))
  Point(ink.x + rng.between(-within, within), ink.y + rng.between(-within, within))
}
