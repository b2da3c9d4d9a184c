// A plan, how much of it is standing, and the crew that's putting up the rest. The page keeps them
// in one Project, so no handler can get them out of step.
part proofs/project

import ./crew { Crew }
import ./drawing { Drawing }
import ./piece { Piece }
import ./plan { Plan }
import ./scaffold { Scaffold, is_clear }

// What the latest change meant for the crew, in pieces.
pub data Order { to_put_up: Int = 0, taken_down: Int = 0 }

pub type Project {
  pub readonly plan: Plan,
  pub readonly standing: Scaffold,
  pub readonly crew: Crew,
  pub readonly order: Order,
}
  // What stands was checked against the very drawing and fills that the plan has.
  claim @standing.drawing == @plan.scaffold.drawing
  claim @standing.fill_boxes == @plan.fills.map(fill => fill.box)
  // Each piece of the plan is either standing or one gang's job, and nothing else is either.
  claim every piece: Piece {
    @standing.pieces.count_of(piece) + @crew.jobs_for(piece)
      == @plan.scaffold.pieces.count_of(piece)
  }

pub fn Project.new() -> Project {
  plan = Plan.empty()
  Project { plan, standing: plan.scaffold, crew: Crew(), order: Order {} }
}

// Switches to a new plan. Whatever it shares with the last one stays up, and the rest comes down.
// Returns the pieces that came down.
pub fn Project.follow(edit self, take next: Plan) -> ignorable List<Piece> {
  claim @plan == next
  claim every piece in @standing.pieces {
    (old @standing.pieces).any(was => was == piece or was.covers(piece))
  }

  claim result == (old @standing.pieces).filter(piece => not @standing.pieces.has(piece))

  (wanted, up) = (Set.of(next.scaffold.pieces), Set.of(@standing.pieces))
  shared = @standing.pieces.filter(piece => wanted.has(piece))

  // A pole that's only too long is changed on the spot, so that what it holds can stay up. That, or
  // a deck whose way in has changed, may have to go back in the plan's order.
  spare = @standing.pieces.filter(
    piece => not wanted.has(piece)
      and is_clear(piece, next.scaffold.drawing, next.scaffold.fill_boxes)
  )
  in_place =
    next.scaffold.pieces.filter(piece => up.has(piece) or spare.any(it => it.covers(piece)))
  prove every piece in shared + in_place {
    @standing.pieces.any(was => was == piece or was.covers(piece))
  }

  @build_on(next, shared + in_place)
}

// Takes everything down, to build it again. Returns the pieces that came down.
pub fn Project.start_over(edit self) -> ignorable List<Piece> {
  claim @plan == old @plan and @standing.pieces.is_empty()

  gone = @build_on(@plan, [])
  @order.taken_down = 0
  gone
}

fn Project.build_on(edit self, take plan: Plan, pieces: [Piece]) -> List<Piece> {
  proved require every piece in pieces { plan.scaffold.pieces.has(piece) }
  claim every piece in @standing.pieces { pieces.has(piece) }
  claim result == (old @standing.pieces).filter(piece => not @standing.pieces.has(piece))

  var kept = plan.scaffold
  kept.take_down()
  kept.salvage(pieces)
  still_up = Set.of(kept.pieces)
  gone = @standing.pieces.filter(piece => not still_up.has(piece))
  @order = Order { to_put_up: plan.scaffold.pieces.size - kept.pieces.size, taken_down: gone.size }
  @crew.assign(plan.scaffold, kept)
  (@plan, @standing) = (plan, kept)
  gone
}

pub fn Project.finish(edit self) {
  claim @plan == old @plan and @standing == @plan.scaffold

  @standing = @plan.scaffold
  @crew = Crew()
}

pub fn Project.work(edit self, seconds: F64) {
  claim @plan == old @plan

  @crew.work(edit @standing, seconds)
}
