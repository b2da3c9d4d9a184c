// Stops the floating bodies that look about to slide off, since their props all lean the same way.
import ./heights { Heights }
import ./on_ink { choices_at, put_up_first }
import ./planner { Planner }
import ./props { best_propping }
import ./scaffold { Scaffold, can_clamp, underfoot }
import ./silhouette { Cell, is_on_ground }

// `spots` are all of the body's undersides, and `lean` is the way that its props lean.
data Slide { body: Int, spots: List<Cell>, lean: Int }

// Gives each of them a prop that's upright or leans the other way, if one can reach.
pub fn stop_slides(edit planner: Planner) {
  for slide in slides(planner.scaffold) {
    if not stop_from_ground(slide, edit planner) { stop_from_ink(slide, edit planner) }
  }
}

fn stop_from_ground(slide: Slide, edit planner: Planner) -> Bool {
  best = best_propping(
    slide.spots,
    planner,
    held => planner.balance.is_one_body(held, slide.spots[0]),
    unwanted_lean: slide.lean,
  )
  best is some(propping) and planner.put_up(propping)
}

fn stop_from_ink(slide: Slide, edit planner: Planner) {
  var heights = Heights(planner)
  choices = choices_at(slide.spots, heights, planner).filter(it => {
    is_strut = it.place is :on_ink(foot) and planner.scaffold.bodies.body_near(foot) == slide.body
    it.lean != slide.lean and not is_strut
  })

  // A prop anywhere on the body will do, so the cheapest is the best.
  put_up_first(choices.sorted_by(it => it.cost), edit heights, edit planner, (_, _) => true)
}

fn slides(scaffold: Scaffold) -> List<Slide> {
  var leans = Map<Int, List<Int>>()
  for prop in scaffold.pieces.filter(it => it.kind == :prop) {
    body = scaffold.bodies.body_near(prop.to) else continue

    // A prop that stands on the same body is only a strut, and doesn't stop it sliding.
    is_strut = scaffold.bodies.body_near(underfoot(prop.from)) == body
      and not can_clamp(prop.from, scaffold.pieces)
    if not is_strut { leans.get_or_insert(body, []).push(prop.lean()) }
  }

  var found = List<Slide>()
  for body, all in leans {
    if all.size < 2 or all[0] == 0 or all.any(lean => lean != all[0]) { continue }
    spots = scaffold.bodies.slices.filter(slice => slice.body == body).map(slice => slice.bottom)
    if not spots.any(is_on_ground) { found.push(Slide { body, spots, lean: all[0] }) }
  }

  found
}
