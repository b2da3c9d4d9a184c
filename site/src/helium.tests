// What the planner makes of helium.
import random
import ./plan { Plan }
import ./project { Project }
import ./report { report }
import ./scaffold { is_clear }
import ./test_helpers/doodler { Sweep, any_sweep }
import ./test_helpers/sketches { all_of, drawn }

const dot: List<(Int, Int)> = [(592, 400)]
const sun: List<(Int, Int)> = [(900, 480), (1000, 480), (1000, 560), (900, 560), (900, 480)]
const horizon: List<(Int, Int)> = [(0, 130), (1152, 130)]

fn with_helium(path: List<(Int, Int)>, onto: Plan = Plan.empty()) -> Plan {
  drawn([path], onto: onto, is_helium: true)
}

// What the foreman says once the crew has finished each of these plans in turn.
fn last_word(plans: [Plan]) -> Text {
  var project = Project()
  for plan in plans {
    project.follow(plan)
    project.finish()
  }

  report(project, false)
}

test "a bird in helium gets no piece and no mark" {
  bird: List<(Int, Int)> = [(170, 500), (200, 480), (230, 500)]
  (flying, heavy) = (with_helium(bird), drawn([bird]))
  expect flying.scaffold.pieces == [] and flying.red_marks == []
  expect last_word([flying]) == "Nothing to prop up yet."
  expect last_word([heavy]) == "It stands! That took 152 pieces, with 2 props."
}

test "a sun in helium is filled as ever, and leaves the dot's pieces as they were" {
  first = drawn([dot])
  (flying, heavy) = (with_helium(sun, onto: first), drawn([sun], onto: first))
  expect flying.scaffold.pieces == first.scaffold.pieces and heavy.scaffold.pieces.size == 194
  expect flying.fills == heavy.fills and not flying.fills.is_empty()
  expect last_word([first, flying]) == "No more is needed. It stands on 56 pieces, with 1 prop."
}

test "a banner in helium doesn't tip its flagpole" {
  pole = drawn([[(300, 0), (300, 400)]])
  banner: List<(Int, Int)> = [(300, 400), (800, 420)]
  flying = with_helium(banner, onto: pole)
  expect flying.scaffold.pieces == [] and drawn([banner], onto: pole).scaffold.pieces.size == 432
  expect last_word([pole, flying]) == "That stands by itself. Try something wilder."
}

test "a box on a balloon's string needs its props as ever, whichever is drawn first" {
  box: List<(Int, Int)> = [(520, 300), (640, 300), (640, 380), (520, 380), (520, 300)]
  string: List<(Int, Int)> = [(580, 380), (580, 480), (1000, 600)]
  alone = drawn([box])
  expect alone.scaffold.pieces.size == 89 and all_of(:prop, alone).size == 3
  expect with_helium(string, onto: alone).scaffold.pieces == alone.scaffold.pieces
  expect drawn([box], onto: with_helium(string)).scaffold.pieces == alone.scaffold.pieces
  expect drawn([string], onto: alone).scaffold.pieces.size == 446
}

test "a post in helium holds nothing up" {
  post: List<(Int, Int)> = [(600, 0), (600, 400)]
  expect drawn([dot], onto: drawn([post])).scaffold.pieces == []
  plan = drawn([dot], onto: with_helium(post))
  expect all_of(:prop, plan).size == 1 and plan.red_marks == []
}

test "the fill of a shape that helium closes has no weight" {
  sail: List<(Int, Int)> = [(300, 500), (500, 500), (500, 200), (300, 200)]
  plan = with_helium(sail, onto: drawn([[(300, 0), (300, 500)]]))
  expect not plan.fills.is_empty() and plan.red_marks == [] and plan.scaffold.pieces == []
}

test "the crew builds round helium that's drawn through the scaffolding" {
  first = drawn([dot])
  plan = with_helium([(560, 200), (620, 200)], onto: first)
  expect plan.scaffold.pieces != first.scaffold.pieces
  expect all_of(:prop, plan).size == 1 and plan.red_marks == []
}

test "ink that's above a horizon of helium, or shut inside helium, is marked in red" {
  (helium, x, y) = each((horizon, 592, 400), (sun, 950, 520))
  plan = drawn([[(x, y)]], onto: with_helium(helium))
  [mark] = plan.red_marks else panic("the dot should have one mark")
  expect (mark.x - x).abs() <= 4 and (mark.y - y).abs() <= 4 and plan.scaffold.pieces == []
}

test "a rope ladder passes in front of helium, on its way to firm ink" {
  pool: List<(Int, Int)> = [(400, 40), (750, 40), (750, 70), (400, 70), (400, 40)]
  hill = drawn([[(0, 0), (576, 200), (1152, 0), (0, 0)], dot])
  expect not all_of(:rope, hill).is_empty()
  expect with_helium(pool, onto: hill).scaffold.pieces == hill.scaffold.pieces
}

test "a sheet with only helium never gets a piece or a mark" {
  var rng = random.new(each(0..20)), plan = Plan.empty()
  for _ in 0..6 {
    sweep = Sweep { ..any_sweep(edit rng, plan.scaffold.drawing), is_helium: true }
    plan = sweep.revise(plan) else plan
    expect plan.scaffold.pieces == [] and plan.red_marks == []
    expect last_word([plan]) == "Nothing to prop up yet."
  }
}

test "helium that's in no piece's way changes no piece of a drawing that stands" {
  set_time_limit(120s)
  var rng = random.new(each(0..30)), plan = Plan.empty()
  for _ in 0..3 {
    plan = any_sweep(edit rng, plan.scaffold.drawing).revise(plan) else plan
  }

  if not plan.red_marks.is_empty() { return }
  for _ in 0..6 {
    sweep = Sweep { ..any_sweep(edit rng, plan.scaffold.drawing), tool: :pen, is_helium: true }
    next = sweep.revise(plan) else plan
    if plan.scaffold.pieces.all(
      it => is_clear(it, next.scaffold.drawing, next.scaffold.fill_boxes)
    ) {
      expect next.scaffold.pieces == plan.scaffold.pieces and next.red_marks == []
      plan = next
    }
  }
}
