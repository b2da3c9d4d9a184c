// The state of the site: the plan, how much of it is standing, and the crew that's putting it up.
import ./crew { Crew }
import ./drawing { Drawing }
import ./planner { Plan }
import ./scaffold { Scaffold }

// The crew is moved on by no more than this many seconds at a time.
const longest_tick = 0.05

pub var plan = Plan { scaffold: Scaffold(Drawing {}) }
pub var standing = Scaffold(Drawing {})
pub var crew = Crew()

// Switches to a new plan. Whatever it shares with the last one stays up, and the rest comes down.
pub fn follow(take next: Plan) {
  wanted = Set.of(next.scaffold.pieces)
  var kept = Scaffold(next.scaffold.drawing, solids: next.scaffold.solids)
  kept.salvage(@standing.pieces.filter(piece => wanted.has(piece)))
  @crew.assign(next.scaffold, kept)
  @standing = kept
  @plan = next
}

task work {
  run while not @crew.gangs.is_empty()

  var last_frame = await Window.next_frame()
  loop {
    now = await Window.next_frame()
    @crew.work(edit @standing, min((now - last_frame) / 1000.0, longest_tick))
    last_frame = now
  }
}
