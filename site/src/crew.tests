import ./drawing { Drawing }
import ./examples { Example }
import ./plan { Plan }
import ./slow_checks/inspector { inspect }
import ./test_helpers/shapes { piece, rectangle, stroke }

const tick = 0.05

// Works until the last van has left, and returns how many seconds that took.
fn work_to_end(edit crew: Crew, edit standing: Scaffold) -> F64 {
  var seconds = 0.0
  while not crew.gangs.is_empty() {
    crew.work(edit standing, tick)
    seconds += tick
    expect seconds < 300.0
    expect crew.gangs.all(gang => gang.way.all(piece => standing.pieces.has(piece)))
  }

  seconds
}

test "the gangs build each example together in under a minute, standing only on what's built" {
  drawing = each(Example.all).drawing()
  plan = Plan(drawing).scaffold
  var standing = Scaffold(drawing, fill_boxes: plan.fill_boxes), crew = Crew()
  crew.assign(plan, standing)
  expect crew.gangs.size > 1
  expect work_to_end(edit crew, edit standing) < 60.0
  expect Set.of(standing.pieces) == Set.of(plan.pieces)
  inspect(standing)
}

test "every piece is fixed by someone who can reach it" {
  drawing = each(:whale, :tower, :word, Example.teapot).drawing()
  for job in jobs_left(Plan(drawing).scaffold, Scaffold(drawing)) {
    if job.way.last() is some(deck) {
      expect deck.middle().distance_to(job.piece.from) < 40.0
    } else {
      expect job.piece.from.y <= 32 and (job.piece.from.x - (job.column * 32 + 16)).abs() <= 48
    }
  }
}

// The post cuts the ledger of the first dot's tower, which leaves its two legs standing alone.
test "a leg that's left alone goes to a gang beside it, and not to the next tower's" {
  dots = [stroke([(336, 150), (336, 150)]), stroke([(816, 170), (816, 170)])]
  drawing = Drawing { strokes: dots + [stroke([(336, 0), (336, 150)])] }
  var plan = Scaffold(drawing), crew = Crew()
  plan.salvage(Plan(Drawing { strokes: dots }).scaffold.pieces
    .filter(it => { it.from.x > 400 or (it.kind == :upright and it.from.y == 0) }))

  crew.assign(plan, Scaffold(drawing))
  legs = crew.gangs.flat_map(gang => {
    gang.jobs.filter(job => job.piece.from.x < 400).map(job => (job.piece.from.x, gang.column))
  })

  expect legs == [(320, 10), (352, 11)]
}

test "a gang whose tower is cut steps down to what's left, and builds the new plan" {
  slab = rectangle(300, 310, 400, 360)
  first = Plan(Drawing { strokes: [slab] }).scaffold
  var standing = Scaffold(first.drawing, fill_boxes: first.fill_boxes), crew = Crew()
  crew.assign(first, standing)
  for _ in 0..200 { crew.work(edit standing, tick) }
  expect crew.gangs.all(gang => gang.reach > 5.0)

  drawing = Drawing { strokes: [slab, stroke([(250, 120), (450, 120)])] }
  second = Plan(drawing, earlier: first.pieces).scaffold
  var left = Scaffold(drawing, fill_boxes: second.fill_boxes)
  left.salvage(standing.pieces)
  crew.assign(second, left)
  expect crew.gangs.all(gang => gang.reach <= 4.0)
  _ = work_to_end(edit crew, edit left)
  expect Set.of(left.pieces) == Set.of(second.pieces)
}

// The shelf is at the second of the rope ladder's six stands.
test "a prop on a shelf is fixed from part of the way up a rope ladder" {
  (wall, shelf) = (rectangle(100, 0, 200, 188), stroke([(200, 60), (240, 60)]))
  var plan = Scaffold(Drawing { strokes: [wall, shelf, stroke([(220, 100), (220, 100)])] })
  var standing = copy plan, crew = Crew()
  plan.salvage([piece(:rope, 190, 0, 190, 192), piece(:prop, 220, 65, 220, 95)])
  crew.assign(plan, standing)
  while crew.has_work() { crew.work(edit standing, tick) }
  expect standing.pieces.size == 2
    and crew.gangs.map(gang => (gang.column, gang.reach)) == [(5, 3.0)]
}
