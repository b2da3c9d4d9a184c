// Chooses where a screw prop should meet an overhang, and what it should stand on.
import ./bays { Bay, Routes }
import ./drawing { Drawing }
import ./geometry { Box, Point, bay_size }
import ./piece { Piece, longest_pole }
import ./planner { Planner }
import ./scaffold { Scaffold, falls_short, is_clear }
import ./silhouette { Cell, center_of }

// How far short of its aim a prop may stop. One that stops sooner has run into something else.
pub const most_shortfall = 12

// An overhang that would just about hold is worth a tower or a bracket, but not a long bridge.
const most_for_a_margin = 500

// What a prop stands on.
pub type Base = ground | top_of(Bay) | ink

// A prop, and the cell that it holds.
pub data Propping { prop: Piece, held: Cell, base: Base }

// `lean` is -1, 0 or 1, and `rise` is the height of the overhang above the foot.
pub data Aim { foot: Point, lean: Int, rise: Int, base: Base, cost: Int }

// The cheapest way to prop one of these spots, which are all on one body. The first spot is the one
// that called for it, and `helps` says whether holding a cell would do what's wanted.
pub fn best_propping(
  spots: [Cell],
  planner: Planner,
  helps: fn(Cell) -> Bool,
  is_for_a_margin: Bool = false,
  unwanted_lean: Int? = none,
) -> Propping? {
  scaffold = planner.scaffold
  var aims = spots.flat_map(spot => aims_at(center_of(spot), planner.routes))
  aims.retain(aim => unwanted_lean != aim.lean)
  if scaffold.drawing.is_over_area(center_of(spots[0]))
      and scaffold.bodies.has_open_drop(spots[0]) {
    // A bridge right under the load is better than a long prop that leans in from the side.
    aims.sort_by(aim => (not is_on_bridge(aim, scaffold.drawing), aim.cost))
  } else {
    if is_for_a_margin { aims.retain(aim => aim.cost <= most_for_a_margin) }
    aims.sort_by(aim => aim.cost)
  }

  for aim in aims {
    if aim.propping(scaffold, helps) is some(propping) { return propping }
  }

  none
}

// The prop that this aim gives, if it holds a cell that `helps` and lies along no other piece.
pub fn Aim.propping(self, scaffold: Scaffold, helps: fn(Cell) -> Bool) -> Propping? {
  prop = try screw_out(self, scaffold)
  held = try scaffold.bodies.contact(prop.to)
  if not helps(held) or scaffold.pieces.any(it => it.doubles(prop)) { return none }
  Propping { prop, held, base: @base }
}

fn is_on_bridge(aim: Aim, drawing: Drawing) -> Bool {
  aim.base is :top_of(bay) and drawing.is_over_area(bay.center())
}

// A prop can stand on the ground, or anywhere along the top of a bay that can be reached, though
// it's best near the middle.
pub fn aims_at(spot: Point, routes: Routes) -> List<Aim> {
  var aims = List<Aim>()
  for level in max(spot.y - longest_pole, 0).ceil_div(bay_size)..=spot.y / bay_size {
    for lean in -1..=1 {
      rise = spot.y - level * bay_size
      x = spot.x - lean * rise
      foot = Point(x, level * bay_size)
      if foot.x != x or takes_place_of_brace(foot, lean, rise, routes) { continue }

      base: Base = if level == 0 {
        :ground
      } else {
        :top_of(Bay { column: x / bay_size, level: level - 1 })
      }

      route_cost = if base is :top_of(bay) { routes.cost_to(bay) else continue } else { 0 }
      off_center = (x % bay_size - bay_size / 2).abs()
      cost = route_cost + prop_cost(lean, rise) + off_center / 4
      aims.push(Aim { foot, lean, rise, base, cost })
    }
  }

  aims
}

// A prop that leans from a corner runs along the brace of any bay that could be built there.
fn takes_place_of_brace(foot: Point, lean: Int, rise: Int, routes: Routes) -> Bool {
  first = Bay { column: foot.x / bay_size + min(lean, 0), level: foot.y / bay_size }
  foot.x % bay_size == 0 and any lift in 0..=rise / bay_size {
    routes.cost_to(first.moved(lean * lift, lift)) is not none
  }
}

// A good prop is short and upright.
pub fn prop_cost(lean: Int, rise: Int) -> Int { rise * rise * (1 + lean.abs()) / 50 }

// Lengthens a prop until it meets the ink. It's no use if an area stops it first.
fn screw_out(aim: Aim, scaffold: Scaffold) -> Piece? {
  drawing =
    ink_by(aim.foot, Point(aim.foot.x + aim.lean * aim.rise, aim.foot.y + aim.rise), scaffold)
  var longest: Piece? = none
  for rise in max(aim.rise - most_shortfall, 1)..=min(aim.rise, longest_pole) {
    tip = Point(aim.foot.x + aim.lean * rise, aim.foot.y + rise)
    prop = Piece { kind: :prop, from: aim.foot, to: tip }
    if not is_clear(prop, drawing, scaffold.fill_boxes) { break }
    longest = prop
  }

  if falls_short(try longest, drawing) { none } else { longest }
}

// All of the drawing that could matter to a prop or a jack between two points. Each search
// tries a dozen lengths against it.
pub fn ink_by(a: Point, b: Point, scaffold: Scaffold) -> Drawing {
  scaffold.atlas.cropped(Box.around(a, b).grown_by(most_shortfall))
}
