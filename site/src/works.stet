// The state of the site: the plan, how much of it is standing, and the crew that's putting it up.
import ./crew { Crew }
import ./drawing { Drawing }
import ./geometry { Point }
import ./piece { Piece }
import ./planner { Plan }
import ./report { Order, Progress }
import ./scaffold { Scaffold }

// The crew is moved on by no more than this many seconds at a time.
const longest_tick = 0.05

// How many times over the crew works in each frame.
pub table Pace | label: Str  | ticks: Int {
  paused       | "Tea break" | 0
  steady       | "Steady"    | 1
  hurried      | "Hurry"     | 4
}

pub var plan = Plan { scaffold: Scaffold(Drawing {}) }
pub var standing = Scaffold(Drawing {})
pub var crew = Crew()
pub var pace = Pace.steady
pub var order = Order {}

// Where pieces have just come down.
pub var dust = Set<Point>()

pub live progress: Progress = if not @crew.has_work() {
  :done
} else if @pace == :paused {
  :paused
} else {
  :working
}

// Switches to a new plan. Whatever it shares with the last one stays up, and the rest comes down.
pub fn follow(take next: Plan) {
  wanted = Set.of(next.scaffold.pieces)
  @plan = next
  build_on(@standing.pieces.filter(piece => wanted.has(piece)))
  if Window.matches_media("(prefers-reduced-motion)") { finish() }
}

pub fn start_over() {
  build_on([])
  @order.taken_down = 0
  if @pace == :paused { @pace = :steady }
}

fn build_on(pieces: [Piece]) {
  var kept = Scaffold(@plan.scaffold.drawing, solids: @plan.scaffold.solids)
  kept.salvage(pieces)
  still_up = Set.of(kept.pieces)
  gone = @standing.pieces.filter(piece => not still_up.has(piece))
  @order = Order { to_put_up: @plan.scaffold.pieces.size - kept.pieces.size, taken_down: gone.size }
  raise_dust(Set.of(gone.filter(piece => piece.kind == :brace).map(piece => piece.middle())))
  @crew.assign(@plan.scaffold, kept)
  @standing = kept
}

pub fn finish() {
  @standing = @plan.scaffold
  @crew = Crew()
}

pub fn set_pace(chosen: Pace) { @pace = chosen }

action raise_dust(spots: Set<Point>) {
  restart if running

  @dust = spots
  await sleep(600ms)
  @dust = Set()
}

// A gang with nothing left to do goes home, even during a tea break.
task work {
  run while not @crew.gangs.is_empty() and @progress != :paused

  var last_frame = await Window.next_frame()
  loop {
    now = await Window.next_frame()
    seconds = min((now - last_frame) / 1000.0, longest_tick)
    for _ in 0..max(@pace.ticks, 1) { @crew.work(edit @standing, seconds) }
    last_frame = now
  }
}
