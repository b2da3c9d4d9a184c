// The state of the site: the plan, how much of it is standing, and the crew that's putting it up.
import ./geometry { Point }
import ./piece { Piece }
import ./plan { Plan }
import ./project { Project }
import ./report { Progress, report }

// The crew is moved on by no more than this many seconds at a time.
const longest_tick = 0.05

// How many times over the crew works in each frame.
pub table Pace | label: Str  | ticks: Int {
  paused       | "Tea break" | 0
  steady       | "Steady"    | 1
  hurried      | "Hurry"     | 4
}

var project = Project()
pub var pace = Pace.steady

// The project changes in every frame, so a view reads just the part that it needs.
pub live plan = @project.plan
pub live standing = @project.standing
pub live crew = @project.crew

// Where pieces have just come down.
pub var dust = Set<Point>()

pub live progress = Progress.of(@project, @pace == :paused)
pub live news = report(@project, @pace == :paused)

pub fn follow(take next: Plan) {
  raise_dust(@project.follow(next))
  if Window.matches_media("(prefers-reduced-motion)") { finish() }
}

pub fn start_over() {
  raise_dust(@project.start_over())
  if @pace == :paused { @pace = :steady }
}

pub fn finish() { @project.finish() }

pub fn set_pace(chosen: Pace) { @pace = chosen }

action raise_dust(gone: List<Piece>) {
  restart if running

  @dust = Set.of(gone.filter(piece => piece.kind == :brace).map(piece => piece.middle()))
  await sleep(600ms)
  @dust = Set()
}

// A gang with nothing left to do goes home, even during a tea break.
task work {
  run while not @crew.gangs.is_empty() and @progress != :paused

  var last_frame = await Window.next_frame()
  loop {
    now = await Window.next_frame()
    seconds = min((now - last_frame) / 1000.0, longest_tick)
    for _ in 0..max(@pace.ticks, 1) { @project.work(seconds) }
    last_frame = now
  }
}
