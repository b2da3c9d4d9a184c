// Chooses the rope ladders that get a worker to a place on the drawing. They cover the drawing, so
// each has a cost, which favors few and short ones.
import ./geometry { Box, Point, site_width }
import ./jobs { arms_reach, can_reach }
import ./piece { Kind, Piece }
import ./planner { Planner }
import ./scaffold { Scaffold, is_clear }
import ./silhouette { center_of }

// One more rope ladder is as bad as this much more length.
const cost_of_a_rope = 80

// A rope ladder that's nearer than this to an upright piece hides some of it.
pub const elbow_room = 7

pub data Rope { piece: Piece, cost: Int }

// The ways to get a worker to the points in a box. `posts` are the decks and rope ladders that are
// there already, and `offers` are the rope ladders that could be added, with the cheapest first.
pub type Access { posts: List<Piece>, offers: List<Rope> }

pub fn Access.new(box: Box, planner: Planner) -> Access {
  (scaffold, around) = (planner.scaffold, box.grown_by(arms_reach))
  nearby = pieces_by(around, scaffold)
  offers = scaffold.bodies.tops_between(around.left, around.right)
    .map(center_of)
    .filter(hook => hook.y >= around.bottom and planner.balance.is_firm(hook))
    .filter_map(hook => rope_up_to(hook, nearby, scaffold))

  posts = nearby.filter(it => it.kind is :deck | :rope and it.to.y >= around.bottom)
  Access { posts, offers: offers.sorted_by(rope => rope.cost) }
}

// The rope ladder to add, if one is needed, so that a worker can reach the point.
pub fn Access.ropes_to(self, point: Point) -> List<Rope>? {
  if can_reach(point, @posts) { return some([]) }
  [try @offers.first_where(rope => can_reach(point, [rope.piece]))]
}

// The pieces that could matter to a rope ladder whose hook is in the columns of this box.
pub fn pieces_by(box: Box, scaffold: Scaffold) -> List<Piece> {
  scaffold.pieces.filter(it => {
    it.kind is not :ledger | :brace
      and min(it.from.x, it.to.x) < box.right + elbow_room
      and max(it.from.x, it.to.x) > box.left - elbow_room
  })
}

// A rope ladder from the highest deck or rope ladder under the hook, or else from the ground.
pub fn rope_up_to(hook: Point, nearby: [Piece], scaffold: Scaffold) -> Rope? {
  if not Kind.rope.girth <= hook.x <= site_width - Kind.rope.girth { return none }
  beside = nearby.filter(it => {
    min(it.from.x, it.to.x) - elbow_room < hook.x < max(it.from.x, it.to.x) + elbow_room
  })

  start = beside.filter(it => it.to.y < hook.y and is_start_at(it, hook.x)).map(it => it.to.y).max()
  piece = Piece { kind: :rope, from: Point(hook.x, start else 0), to: hook }
  if not is_clear(piece, scaffold.drawing, scaffold.fill_boxes) { return none }
  if beside.any(it => it.doubles(piece)) { return none }
  hidden = beside.sum(it => cost_of_hiding(it, piece))
  Rope { piece, cost: cost_of_a_rope + piece.to.y - piece.from.y + hidden }
}

fn is_start_at(post: Piece, x: Int) -> Bool {
  post.kind is :deck | :rope and post.runs_through(post.kind, Point(x, post.to.y))
}

// A jack may be so short that a rope ladder would hide all of it.
fn cost_of_hiding(other: Piece, rope: Piece) -> Int {
  (low, high) = (min(other.from.y, other.to.y), max(other.from.y, other.to.y))
  height = min(high, rope.to.y) - max(low, rope.from.y)
  if height <= 0 { return 0 }
  is_behind = other.kind == :jack and (other.from.x - rope.from.x).abs() <= Kind.rope.girth
  2 * height + if is_behind { 3 * cost_of_a_rope } else { 0 }
}
