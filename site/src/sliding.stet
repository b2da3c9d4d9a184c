// Finds the floating parts that look about to slide off, since their props all lean the same way.
import ./bodies { Bodies }
import ./geometry { Point }
import ./piece { Piece }
import ./scaffold { Scaffold, can_clamp, underfoot }
import ./silhouette { Cell, is_on_ground }

// `spots` are all of the body's undersides, and `lean` is the way that its props lean.
pub data Slide { body: Int, spots: List<Cell>, lean: Int }

pub fn slides(scaffold: Scaffold) -> List<Slide> {
  var leans = Map<Int, List<Int>>()
  for prop in scaffold.pieces.filter(it => it.kind == :prop) {
    body = scaffold.bodies.body_near(prop.to) else continue

    // A prop that stands on the same body is only a strut, and doesn't stop it sliding.
    is_strut = scaffold.bodies.body_near(underfoot(prop.from)) == body
      and not can_clamp(prop.from, scaffold.pieces)
    if not is_strut { leans.get_or_insert(body, []).push(prop.lean()) }
  }

  var found = List<Slide>()
  for body, all in leans {
    if all.size < 2 or all[0] == 0 or all.any(lean => lean != all[0]) { continue }
    spots = scaffold.bodies.slices.filter(slice => slice.body == body).map(slice => slice.bottom)
    if not spots.any(is_on_ground) { found.push(Slide { body, spots, lean: all[0] }) }
  }

  found
}
