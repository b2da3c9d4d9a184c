// Props one overhang after another from the ground, from the lowest up.
import ./balance { Balance }
import ./geometry { bay_size }
import ./planner { Planner }
import ./props { best_propping }
import ./silhouette { Cell, grain, grid_width }

// Spots that are within this many cells of each other are tried together.
const nearness = bay_size / grain

pub fn prop_overhangs(edit planner: Planner) {
  // Each turn adds a prop or gives up on a spot, so the work always ends.
  var tried = Set<Cell>(), waiting = untried(planner.balance, tried)
  while waiting.first() is some(lowest) {
    // They're in order, so only the first few can be near the lowest.
    balance = planner.balance
    low = waiting.partition_point(cell => cell - lowest <= nearness * grid_width)
    spots = waiting[..low].filter(it => are_near(it, lowest) and balance.is_one_body(it, lowest))
    best = best_propping(
      spots,
      planner,
      held => balance.helps(held, spots[0]),
      is_for_a_margin: not balance.is_failing(spots[0]),
    )
    if best is some(propping) {
      is_added = planner.put_up(propping)

      // The prop may have gone to a neighbor, and left this spot to fall.
      if not is_added or not planner.balance.is_failing(lowest) { tried.add(lowest) }
      waiting = untried(planner.balance, tried)
    } else {
      // A spot that's failing is worth more trouble, so it still gets a turn of its own.
      tried.extend(spots.filter(cell => balance.is_failing(lowest) or not balance.is_failing(cell)))
      left = waiting[..low].filter(cell => not are_near(cell, lowest) or not tried.has(cell))
      waiting.replace_range(0, low, left)
      if waiting.is_empty() { waiting = untried(balance, tried) }
    }
  }
}

fn untried(balance: Balance, tried: Set<Cell>) -> List<Cell> {
  overhangs = balance.overhangs().filter(cell => not tried.has(cell))
  if overhangs.is_empty() {
    balance.last_resorts().filter(cell => not tried.has(cell))
  } else {
    overhangs
  }
}

fn are_near(a: Cell, b: Cell) -> Bool {
  (across, up) = (a % grid_width - b % grid_width, a / grid_width - b / grid_width)
  across * across + up * up <= nearness * nearness
}

// A stretch that sags where no prop can reach it may still be carried from beside it.
pub fn prop_flanks(edit planner: Planner) {
  var flanks = Set.of(planner.balance.flanks())
  for spot in planner.balance.flanks() {
    if not flanks.has(spot) { continue }
    propping = best_propping([spot], planner, held => flanks.has(held)) else continue
    planner.put_up(propping)
    flanks = Set.of(planner.balance.flanks())
  }
}
