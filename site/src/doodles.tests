// Runs the planner and the crew on scribbles like those that people make.
import random
import ./crew { Crew }
import ./drawing { Drawing }
import ./geometry { Point, site_height, site_width }
import ./gesture { Gesture, Tool }
import ./inspector { inspect }
import ./planner { Plan }
import ./scaffold { Scaffold }

// Adds a wandering line to the drawing, or now and then a clearing.
pub fn scribble(edit drawing: Drawing, seed: Int) {
  var rng = random.new(seed)
  var x = F64(rng.below(site_width)), y = F64(rng.below(site_height)), heading = rng.float() * 6.28
  tool: Tool = if rng.below(6) == 0 { :clearing } else { :pen }
  var gesture = Gesture(tool, :blue, Point(x.to_int_clamped(), y.to_int_clamped()), drawing)
  curl = rng.float() * 0.5 - 0.25
  for _ in 0..rng.below(45) {
    heading += curl + rng.float() * 0.4 - 0.2
    (x, y) = (x + 10.0 * heading.cos(), y + 10.0 * heading.sin())
    gesture.move_to(Point(x.to_int_clamped(), y.to_int_clamped()), drawing)
  }

  gesture.apply(edit drawing)
}

test "the crew keeps up with a doodler who never waits, and always finishes" {
  set_time_limit(120s)
  doodler = each(110..140)
  var drawing = Drawing {}, plan = Plan(drawing), standing = Scaffold(drawing), crew = Crew()
  for turn in 0..10 {
    scribble(edit drawing, doodler * 100 + turn)
    plan = Plan(drawing, earlier: plan.scaffold.pieces)
    var kept = Scaffold(drawing, solids: plan.scaffold.solids)
    kept.salvage(standing.pieces.filter(piece => plan.scaffold.pieces.has(piece)))
    standing = kept
    crew.assign(plan.scaffold, standing)
    for job in crew.gangs.flat_map(gang => gang.jobs) {
      expect not job.way.is_empty() or job.piece.from.y <= 32
    }

    for _ in 0..60 { crew.work(edit standing, 0.05) }
    inspect(standing.pieces, drawing)
  }

  for _ in 0..3000 { crew.work(edit standing, 0.05) }
  expect crew.gangs.is_empty() and Set.of(standing.pieces) == Set.of(plan.scaffold.pieces)
  inspect(standing.pieces, drawing)

  // This is what a reload does.
  expect Plan.restored(drawing, plan.scaffold.pieces) == plan
}
