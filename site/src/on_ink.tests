import ./chain
import ./piece { Piece }
import ./plan { Plan }
import ./project { Project }
import ./slow_checks/inspector { inspect }
import ./test_helpers/doodler { after }
import ./test_helpers/sketches { all_of, checked, drawn }

const horizon: List<(Int, Int)> = [(0, 130), (1152, 130)]

// How many pieces the horizon takes by itself. They come first in a plan that begins with it.
const horizon_size = 253

test "a dot just over the horizon takes one prop, and one short rope ladder from a deck" {
  first = drawn([horizon])
  plan = drawn([[(592, 170)]], onto: first)
  [rope, prop] = plan.scaffold.pieces[horizon_size..] else panic("there should be two more pieces")
  expect plan.red_marks == [] and plan.scaffold.pieces[..horizon_size] == first.scaffold.pieces
  expect rope.kind == :rope and rope.from.y >= 64 and (prop.from.y, prop.to.y) == (135, 165)
}

fn roof(height: Int) -> List<(Int, Int)> { [(270, height), (570, height + 200), (870, height)] }

// How far a point is above the first roof.
fn over_roof(point: Point) -> Int { point.y - 350 + (point.x - 570).abs() * 2 / 3 }

test "three roofs stand on each other, until the ground is kept clear" {
  plan = drawn([roof(150), roof(198), roof(246)])
  feet = all_of(:prop, plan).map(prop => over_roof(prop.from))
  expect plan.red_marks == [] and feet.any(it => 0 < it < 12) and feet.any(it => 48 < it < 60)

  cleared = checked(after(plan, :area, [(0, 5), (1152, 100)]))
  expect cleared.scaffold.pieces == []
  expect Set.of(cleared.red_marks.map(spot => (over_roof(spot) + 24) / 48)) == Set.of([0, 1, 2])
}

test "nothing is built on ink while the ground can do the job" {
  plan = drawn([[(500, 0), (500, 100), (600, 100), (600, 0)], [(550, 170)]])
  expect plan.red_marks == [] and all_of(:rope, plan) == []
}

test "a prop whose ledger is cut isn't left standing on the stroke that cut it" {
  first = drawn([[(336, 50)]])
  plan = drawn([[(344, 0), (344, 27), (328, 27)]], onto: first)
  expect all_of(:prop, first).map(it => it.from.y) == [32]
  expect plan.red_marks == [] and all_of(:prop, plan).all(it => it.from.y == 0 or it.lean() != 0)
}

test "a rope ladder comes down with the prop that it served" {
  plan = drawn([horizon, [(592, 180)]])
  fenced = checked(after(plan, :area, [(592, 180)]))
  expect all_of(:rope, plan).size == 1
    and fenced.scaffold.pieces == plan.scaffold.pieces[..horizon_size]
}

test "of two rope ladders to one prop, the shorter stays" {
  plan = drawn([horizon, [(592, 170)]])
  spare = Piece { kind: :rope, from: Point(556, 0), to: Point(556, 134) }
  pieces = plan.scaffold.pieces
  expect Plan(
    plan.scaffold.drawing,
    earlier: pieces[..horizon_size] + [spare] + pieces[horizon_size..],
  ) == plan
}

test "a prop on ink stays if that ink is kept firm by a prop that came later" {
  plan = drawn([horizon, [(592, 170)]])
  pieces = plan.scaffold.pieces
  loaded = Plan(plan.scaffold.drawing, earlier: pieces[horizon_size..] + pieces[..horizon_size])
  expect loaded == plan
}

const dot: List<(Int, Int)> = [(592, 400)]

// The pieces that are on both sides of the horizon.
fn crossing(plan: Plan) -> List<Piece> {
  plan.scaffold.pieces.filter(it => (it.from.y < 130) != (it.to.y < 130))
}

test "a dot high over the horizon gets a tower on two jacks, and the first pieces all stay" {
  first = drawn([horizon])
  plan = drawn([dot], onto: first)
  expect first.scaffold.pieces.size == horizon_size and all_of(:prop, first).size == 19
  expect plan.red_marks == [] and plan.scaffold.pieces[..horizon_size] == first.scaffold.pieces
  expect all_of(:jack, plan).map(it => (it.from.x, it.from.y, it.to.y))
    == [(576, 135, 160), (608, 135, 160)]
  expect crossing(plan).map(it => it.kind) == [:rope] and all_of(:rope, plan).size == 2
}

test "it stands if the dot is drawn first, or if a sheet from before there were jacks is loaded" {
  expect drawn([dot, horizon]).red_marks == []
  plan = drawn([horizon, dot])
  expect Plan(plan.scaffold.drawing, earlier: drawn([horizon]).scaffold.pieces) == plan
}

test "without the horizon, the dot has its usual tower" {
  plan = checked(after(drawn([horizon, dot]), :eraser, [(100, 130)]))
  expect plan == drawn([dot]) and plan.scaffold.pieces.size == 56
}

const hill: List<(Int, Int)> = [(0, 0), (576, 200), (1152, 0), (0, 0)]

test "a tower on a solid hill has a rope ladder from the ground, unless that's kept clear" {
  plan = drawn([hill, dot])
  expect plan.red_marks == [] and all_of(:rope, plan).count(it => it.from.y == 0) == 1
  cleared = checked(after(plan, :area, [(0, 5), (1152, 30)]))
  expect cleared.scaffold.pieces == [] and cleared.red_marks.size == 1
}

test "a tower or a lone prop stands right under a dot, on any slope up to 45 degrees" {
  set_time_limit(120s)
  (foot, rise) = (each(0..32), each(60, 170, 250, 380, 500))
  slope = after(Plan.empty(), :pen, [
    (0, 0),
    (0, foot),
    (500, foot + rise),
    (1152, 500),
    (1152, 0),
    (0, 0),
  ])
  (high, low) =
    (after(slope, :pen, [(144, 400)]), after(slope, :pen, [(144, foot + rise * 144 / 500 + 40)]))

  // On a steep slope, the next bay up is used if the rope ladder would have to hide a jack.
  legs = all_of(:jack, high).map(it => it.to.x)
  expect high.red_marks == [] and (legs == [128, 160] or (rise >= 380 and legs == [160, 192]))
  expect low.red_marks == [] and all_of(:prop, low).map(it => it.to.x - it.from.x) == [0]
}

test "a tower on the horizon reaches over an area, and stays only while its prop does" {
  fenced = checked(after(drawn([horizon]), :area, [(500, 150), (700, 250)]))
  plan = drawn([dot], onto: fenced)
  expect plan.red_marks == [] and all_of(:jack, plan).size == 2
  posted = drawn([[(592, 130), (592, 400)]], onto: plan)
  expect posted.red_marks == []
  expect Plan(posted.scaffold.drawing).scaffold.pieces.all(it => it.to.y < 130)
}

test "a boat at sea stands, and so does a bird over it" {
  plan = drawn([
    [(0, 110), (1152, 110)],
    [(430, 190), (480, 110), (680, 110), (730, 190), (430, 190)],
    [(580, 190), (580, 400), (720, 225), (580, 225)],
    [(200, 480)],
  ])
  expect plan.red_marks == []
}

test "jacks and rope ladders come down with the prop that they served" {
  plan = drawn([horizon, dot])
  expect checked(after(plan, :area, dot)).scaffold.pieces == plan.scaffold.pieces[..horizon_size]
}

test "the crew waits for the line to be firm, and passes the upper tower up the rope ladder" {
  var project = Project(), handed_up = Set<Piece>()
  project.follow(drawn([horizon, dot]))
  x = F64(all_of(:rope, project.plan)[0].from.x)
  while project.crew.has_work() {
    project.work(0.02)
    for gang in project.crew.gangs {
      climbers = chain.workers(gang).map(worker => worker.at).filter(at => at.x == x)
      for load in chain.loads(gang) {
        is_in_hand = climbers.any(at => (at.y + 16.0 - load.at.y).abs() <= 16.0)
        if 120.0 < load.at.y < 140.0 and is_in_hand { handed_up.add(load.piece) }
      }
    }
  }

  inspect(project.standing)
  expect project.plan.scaffold.pieces.filter(it => it.from.y >= 160 and not handed_up.has(it)) == []
}

// The area takes the props from under the tower's feet, and the crew bridges it to put in others.
test "when ink stops being firm, what stood on it comes down until it's firm again" {
  first = drawn([[(0, 230), (1152, 230)], dot])
  next = checked(after(first, :area, [(450, 0), (730, 60)]))
  var project = Project()
  project.follow(first)
  project.finish()
  project.follow(next)
  expect all_of(:jack, first).size == 2 and project.standing.pieces.all(it => it.to.y < 230)

  while project.crew.has_work() { project.work(0.05) }
  inspect(project.standing)
  expect next.red_marks == [] and project.standing.pieces.count(it => it.kind == :jack) == 2
}

// The area cuts the props under the right two thirds, and nothing can take their place.
test "what stands on a beam comes down when the beam would tip, though its own prop is still there" {
  first = drawn([[(0, 230), (1152, 230)], [(208, 400)]])
  next = checked(after(first, :area, [(400, 0), (1152, 220)]))
  expect all_of(:jack, first).size == 2
    and all_of(:prop, next).any(it => (it.to.x - 208).abs() < 64)
  expect next.scaffold.pieces.all(it => it.to.y < 230)
}

test "lines over one another take few props, and no rope ladder hides a jack" {
  set_time_limit(120s)
  plan = drawn(List.filled_by(3, i => [(0, 70 + i * 100), (1152, 80 + i * 105)]))
  expect plan.red_marks == [] and all_of(:prop, plan).count(it => it.to.y > 100) <= 14
  for jack in all_of(:jack, plan) {
    beside = all_of(:rope, plan).filter(it => it.from.y < jack.to.y and it.to.y > jack.from.y)
    expect beside.all(rope => (rope.from.x - jack.from.x).abs() > 4)
  }
}
