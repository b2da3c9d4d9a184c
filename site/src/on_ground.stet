// Props one overhang after another from the ground, from the lowest up.
import ./balance { Balance }
import ./geometry { bay_size }
import ./planner { Planner }
import ./props { best_propping }
import ./silhouette { Cell, are_within, center_of }

// Each turn adds a prop or gives up on a spot, so the work always ends.
pub fn prop_overhangs(edit planner: Planner) {
  var tried = Set<Cell>()
  loop {
    waiting = untried(planner.balance, tried)
    if waiting.is_empty() { return }
    prop_lowest(waiting, edit tried, edit planner)
  }
}

// Tries the lowest spot with its neighbors, and then the next lowest, until a prop is found. That
// changes which spots want one, so the rest of the list is then out of date.
fn prop_lowest(waiting: [Cell], edit tried: Set<Cell>, edit planner: Planner) {
  for i, lowest in waiting {
    if tried.has(lowest) { continue }
    balance = planner.balance
    is_failing = balance.is_failing(lowest)
    spots =
      near_first(waiting[i..]).filter(it => balance.is_one_body(it, lowest) and not tried.has(it))
    best = best_propping(
      spots,
      planner,
      held => balance.helps(held, lowest),
      is_for_a_margin: not is_failing,
    )
    if best is some(propping) {
      is_added = planner.put_up(propping)

      // The prop may have gone to a neighbor, and left this spot to fall.
      if not is_added or not planner.balance.is_failing(lowest) { tried.add(lowest) }
      return
    }

    // A spot that's failing is worth more trouble, so it still gets a turn of its own.
    tried.extend(spots.filter(it => is_failing or not balance.is_failing(it)))
  }
}

// The spots within a bay of the first. They're in order from the lowest up, so only the first few
// need a look.
fn near_first(spots: [Cell]) -> List<Cell> {
  ceiling = center_of(spots[0]).y + bay_size
  low_enough = spots[..spots.partition_point(it => center_of(it).y <= ceiling)]
  low_enough.filter(it => are_within(bay_size, it, spots[0]))
}

fn untried(balance: Balance, tried: Set<Cell>) -> List<Cell> {
  overhangs = balance.overhangs().filter(cell => not tried.has(cell))
  if overhangs.is_empty() {
    balance.last_resorts().filter(cell => not tried.has(cell))
  } else {
    overhangs
  }
}

// A stretch that sags where no prop can reach it may still be carried from beside it.
pub fn prop_flanks(edit planner: Planner) {
  var flanks = Set.of(planner.balance.flanks())
  for spot in planner.balance.flanks() {
    if not flanks.has(spot) { continue }
    propping = best_propping([spot], planner, held => flanks.has(held)) else continue
    planner.put_up(propping)
    flanks = Set.of(planner.balance.flanks())
  }
}
