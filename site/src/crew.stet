// The crew puts a plan up, a piece at a time. Each ladder from the ground has its own gang, which
// parks a van there and strings itself out along the decks to pass the pieces up.
import ./jobs { Job, jobs_left, stands_along }
import ./piece { Piece }
import ./scaffold { Scaffold }

const pieces_a_second = 3.2
const stations_a_second = 3.0
const seconds_to_park = 0.9

// A gang with more jobs than this works faster in proportion, so that no drawing takes too long.
const comfortable_load = 45.0

// A chain's stations are numbered from the van, which is 0. The ground is 1, and then each stand on
// its way has one. `reach` is how far along them the gang's leader is.
pub data Gang {
  key column: Int,
  jobs: List<Job> = [],
  way: List<Piece> = [],
  reach: F64 = 0.0,
  // How near the next piece is to the leader's hands, from 0 to 1.
  beat: F64 = 0.0,
  // The van comes in at -1, parks at 0, and has left at 1.
  van: F64 = -1.0,
}

pub type Crew { pub readonly gangs: List<Gang> = [] }

pub fn Crew.new() -> Crew { Crew {} }

// How many times this piece is on the gangs' lists.
pub spec fn Crew.jobs_for(self, piece: Piece) -> Int { @gangs.sum(gang => gang.jobs_for(piece)) }

spec fn Gang.jobs_for(self, piece: Piece) -> Int { @jobs.count(job => job.piece == piece) }

pub fn Crew.has_work(self) -> Bool { @gangs.any(gang => not gang.jobs.is_empty()) }

// Shares out what's left of the plan. A gang that's already on site carries on from where it is, or
// from the last of its decks that's still standing.
pub fn Crew.assign(edit self, plan: Scaffold, standing: Scaffold) {
  claim every piece: Piece {
    @jobs_for(piece) == if standing.pieces.has(piece) { 0 } else { plan.pieces.count_of(piece) }
  }

  for i, edit gang in @gangs {
    invariant @gangs[..i].all(it => it.jobs.is_empty())

    gang.jobs.clear()
    gang.way.truncate(
      gang.way.find_where(piece => not standing.pieces.has(piece)) else gang.way.size
    )
    gang.reach = min(gang.reach, last_station(gang.way))
  }

  jobs = jobs_left(plan, standing)
  for i, job in jobs {
    invariant every piece: Piece { @jobs_for(piece) == jobs[..i].count(it => it.piece == piece) }

    match @gangs.find_where(gang => gang.column == job.column) {
      some(at) => @gangs[at].jobs.push(job)
      none => @gangs.push(Gang { column: job.column, jobs: [job] })
    }
  }

  prove every piece: Piece {
    @jobs_for(piece) == jobs.map(job => job.piece).count_of(piece)
  }
}

// Gangs may have to wait for each other, but never all at once. The earliest job that's left is at
// the front of some gang's list, and all that it needs is standing.
pub fn Crew.work(edit self, edit standing: Scaffold, seconds: F64) {
  claim standing.drawing == old standing.drawing and standing.fill_boxes == old standing.fill_boxes
  claim every piece: Piece {
    standing.pieces.count_of(piece) + @jobs_for(piece)
      == old standing.pieces.count_of(piece) + old @jobs_for(piece)
  }

  for edit gang in @gangs { gang.work(edit standing, seconds) }
  @gangs.retain(gang => gang.van < 1.0 or not gang.jobs.is_empty())
}

fn Gang.work(edit self, edit standing: Scaffold, seconds: F64) {
  claim standing.drawing == old standing.drawing and standing.fill_boxes == old standing.fill_boxes
  claim every piece: Piece {
    standing.pieces.count_of(piece) + @jobs_for(piece)
      == old standing.pieces.count_of(piece) + old @jobs_for(piece)
  }

  if @jobs.is_empty() { return @go_home(seconds) }
  if @van != 0.0 {
    @van = toward(@van, 0.0, seconds / seconds_to_park)
    return
  }

  effort = seconds * max(F64(@jobs.size) / comfortable_load, 1.0)
  @beat = min(@beat + effort * pieces_a_second, 1.0)
  is_in_position = @move_to_job(standing, effort * stations_a_second)
  if is_in_position and @beat == 1.0 and standing.add(@jobs[0].piece) {
    @jobs.remove(0)
    @beat = 0.0
  }
}

// To take another way, a gang first goes back to where the two part, and waits there until the new
// one has been built. Returns true once the leader has arrived.
fn Gang.move_to_job(edit self, standing: Scaffold, stations: F64) -> Bool {
  wanted = @jobs[0].way
  if @way != wanted {
    shared = shared_start(@way, wanted)
    fork = last_station(wanted[..shared])
    if @reach > fork or not wanted[shared..].all(piece => standing.pieces.has(piece)) {
      @reach = toward(@reach, fork, stations)
      return false
    }

    @way = wanted
  }

  post = last_station(@way) - F64(@jobs[0].stands_short)
  @reach = toward(@reach, post, stations)
  @reach == post
}

fn Gang.go_home(edit self, seconds: F64) {
  if @reach > 0.0 {
    @reach = toward(@reach, 0.0, 1.5 * seconds * stations_a_second)
  } else {
    @van += seconds / seconds_to_park
  }
}

fn last_station(way: [Piece]) -> F64 {
  var station = 1
  for i in 0..way.size { station += stands_along(way, i).size }
  F64(station)
}

fn shared_start(a: [Piece], b: [Piece]) -> Int {
  var size = 0
  while size < min(a.size, b.size) and a[size] == b[size] { size += 1 }
  size
}

fn toward(value: F64, goal: F64, step: F64) -> F64 { goal.clamp(value - step, value + step) }
