// Finds where a prop can stand on the drawing.
import ./geometry { Point }
import ./piece { Piece, longest_pole }
import ./props { most_shortfall }
import ./scaffold { Scaffold, is_clear, is_on_top_of_ink }
import ./silhouette { cell_at, grain }

// How far it is down to the next solid cell, along a line that leans this way, if a prop could span
// that. It's only right to within a cell.
pub fn drop_from(top: Point, lean: Int, scaffold: Scaffold) -> Int? {
  for drop in grain..=min(longest_pole + most_shortfall, top.y) by grain {
    below = Point(top.x - lean * drop, top.y - drop)
    if below.x != top.x - lean * drop { return none }
    if scaffold.bodies.slice_at(cell_at(below)) is not none { return drop }
  }

  none
}

// The very place on that line where a foot would meet the top of the ink.
pub fn foot_below(top: Point, lean: Int, scaffold: Scaffold) -> Point? {
  rough = try drop_from(top, lean, scaffold)
  for drop in reverse max(rough - most_shortfall, 1)..=rough {
    foot = Point(top.x - lean * drop, top.y - drop)
    stub = Piece { kind: :prop, from: foot, to: Point(foot.x + lean, foot.y + 1) }
    if is_clear(stub, scaffold.drawing, scaffold.solids) {
      return if is_on_top_of_ink(foot, scaffold.drawing) { foot } else { none }
    }
  }

  none
}
