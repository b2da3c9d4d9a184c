// Runs the planner and the crew on random doodles, through the same Project as the page.
import random
import extra/undo
import ./chain
import ./crew { Gang }
import ./geometry { Point }
import ./jobs { Job }
import ./plan { Plan }
import ./project { Project }
import ./report { report }
import ./slow_checks/auditor { audit }
import ./slow_checks/engineer { inspect_plan, inspect_standing }
import ./slow_checks/inspector { inspect }
import ./test_helpers/doodler { Sweep, any_sweep, landscape, scribble, sweep_at }

// The gang's leader stands on the last deck of a job's way, or else on the ground by the van. From
// there, the far corners of the bay are 36 away. One on a rope ladder is watched at work instead.
fn is_in_arms_reach(job: Job, gang: Gang) -> Bool {
  if job.way.last()?.kind == :rope { return true }
  feet = job.way.last()?.middle() else Point(gang.column * 32 + 16, 0)
  feet.distance_to(job.piece.from) <= 40.0
}

fn work_watching_ropes(edit project: Project) {
  on_ropes = project.crew.gangs
    .filter_map(gang => gang.jobs.first())
    .filter(job => job.way.last()?.kind == :rope)
  project.work(0.05)
  for job in on_ropes {
    if not project.standing.pieces.has(job.piece) { continue }
    gang =
      project.crew.gangs.first_where(it => it.column == job.column) else panic("it's still on site")
    leader = chain.workers(gang)[0].at
    expect (leader.x - F64(job.piece.from.x)).hypot(leader.y - F64(job.piece.from.y)) <= 40.0
  }
}

fn work_for(edit project: Project, ticks: Int) {
  for gang in project.crew.gangs {
    expect gang.jobs.filter(job => not is_in_arms_reach(job, gang)) == []
    expect gang.jobs.all(job => not job.way.is_empty() or job.piece.from.y <= 32)
  }

  for _ in 0..ticks { work_watching_ropes(edit project) }
  for gang in project.crew.gangs {
    expect gang.way.all(piece => project.standing.pieces.has(piece))
  }

  inspect(project.standing)
  inspect_plan(project.plan)
  audit(project.plan.scaffold.pieces)

  // The foreman's word is judged by what's standing at that moment, with no marks to excuse it.
  if report(project, false).contains("stands") {
    standing = project.standing
    inspect_standing(standing.pieces, standing.drawing, standing.fill_boxes, [])
  }
}

fn work_to_end(edit project: Project) {
  work_for(edit project, 3000)
  plan = project.plan
  expect project.crew.gangs.is_empty()
  expect Set.of(project.standing.pieces) == Set.of(plan.scaffold.pieces)

  // This is what a reload does.
  expect Plan(plan.scaffold.drawing, earlier: plan.scaffold.pieces) == plan
}

test "the crew keeps up with a doodler who never waits, and always finishes" {
  set_time_limit(120s)
  doodler = each(110..140)
  var project = Project()
  for turn in 0..10 {
    sweep = scribble(doodler * 100 + turn)
    if sweep.revise(project.plan) is some(plan) { project.follow(plan) }
    work_for(edit project, 60)
  }

  work_to_end(edit project)
}

fn doodle_freely(
  edit rng: random.Rng,
  edit project: Project,
  turns: Int,
  is_aimed: Bool = false,
  has_helium: Bool = false,
) {
  var history = undo.History<Plan>.new()
  for _ in 0..turns {
    var plan = copy project.plan
    match rng.below(10) {
      0 | 1 => if history.undo(edit plan) { project.follow(plan) }
      2 => if history.redo(edit plan) { project.follow(plan) }
      3 => if rng.chance(0.5) { project.finish() } else { project.start_over() }
      else => {
        sweep = if is_aimed and rng.chance(0.4) {
          sweep_at(edit rng, plan.scaffold.pieces.filter(it => it.kind is :prop | :jack | :rope))
        } else {
          any_sweep(edit rng, plan.scaffold.drawing)
        }

        is_helium = has_helium and rng.chance(0.5)
        next = Sweep { ..sweep, is_helium }.revise(plan) else continue
        history.record(plan)
        project.follow(next)
      }
    }

    work_for(edit project, rng.below(200))
  }

  work_to_end(edit project)
}

test "it keeps up with one who also closes shapes, rubs out, undoes, redoes and replays" {
  set_time_limit(120s)
  var rng = random.new(each(0..30)), project = Project()
  doodle_freely(edit rng, edit project, 16)
}

fn doodle_over_landscape(seed: Int, has_helium: Bool = false) {
  var rng = random.new(seed), project = Project()
  for sweep in [landscape(edit rng), scribble(seed), landscape(edit rng)] {
    project.follow(sweep.revise(project.plan) else continue)
  }

  doodle_freely(edit rng, edit project, 10, is_aimed: true, has_helium: has_helium)
}

test "it keeps up with one whose doodles have to be propped from the ink" {
  set_time_limit(120s)
  doodle_over_landscape(each(0..8))
}

test "it keeps up with one who draws half of the strokes in helium" {
  set_time_limit(120s)
  var rng = random.new(each(0..16)), project = Project()
  doodle_freely(edit rng, edit project, 16, is_aimed: true, has_helium: true)
}

test "it keeps up with one who draws in helium round what's built on the ink" {
  set_time_limit(120s)
  doodle_over_landscape(each(0..6), has_helium: true)
}

test "it keeps up with one who aims at the scaffolding" {
  set_time_limit(120s)
  var rng = random.new(each(0..12)), project = Project()
  for turn in 0..10 {
    plan = copy project.plan
    sweep = sweep_at(edit rng, if turn < 3 { [] } else { plan.scaffold.pieces })
    project.follow(sweep.revise(plan) else continue)
    work_for(edit project, rng.below(600))
  }

  work_to_end(edit project)
}
