// What a Project's claims come to, for someone who's watching the picture.
part of project

import ../silhouette { Fill }

// Nothing stands that the plan doesn't have, and nothing that stands is brought up a second time.
pub proof fn what_stands_is_planned(project: Project, piece: Piece) {
  require project.standing.pieces.has(piece)
  claim project.plan.scaffold.pieces.has(piece)
  claim every gang in project.crew.gangs { gang.jobs.all(job => job.piece != piece) }
}

// The crew has work for just as long as a piece of the plan is missing.
pub proof fn work_ends_with_the_last_piece(project: Project) {
  claim project.crew.has_work()
    == any piece in project.plan.scaffold.pieces { not project.standing.pieces.has(piece) }

  if project.crew.gangs.first_where(gang => not gang.jobs.is_empty()) is some(gang) {
    prove project.crew.jobs_for(gang.jobs[0].piece) > 0
  }
}

// The picture takes its pieces from what's standing and its fills from the plan, and only a rope
// ladder meets a fill.
pub proof fn nothing_stands_in_a_fill(project: Project, piece: Piece, fill: Fill) {
  require project.standing.pieces.has(piece) and project.plan.fills.has(fill)
  require piece.kind != :rope
  claim piece.line().keeps_out_of(fill.box, piece.kind.girth)
}
