// Plans the scaffolding for a drawing: it props one overhang after another, from the lowest up.
import ./balance { Balance }
import ./bays { Bay, Routes, built_bays, free_bays }
import ./drawing { Drawing }
import ./framing
import ./geometry { Point, bay_size }
import ./piece { Piece }
import ./props { best_propping, contact }
import ./scaffold { Scaffold }
import ./silhouette { Cell, Silhouette, Wash, center_of }

// `weak_spots` are the overhangs that no prop could reach.
pub data Plan { scaffold: Scaffold, washes: List<Wash> = [], weak_spots: List<Point> = [] }

// The plan keeps all the earlier pieces that the drawing still allows, and extends them.
pub fn Plan.new(drawing: Drawing, earlier: [Piece] = []) -> Plan {
  claim result.scaffold.drawing == drawing
  claim result.scaffold.solids == result.washes.map(wash => wash.box)

  silhouette = Silhouette(drawing.strokes)
  washes = silhouette.washes()
  var scaffold = Scaffold(drawing, solids: washes.map(wash => wash.box))
  scaffold.salvage(earlier.filter(it => it.kind != :prop or contact(it, silhouette) is not none))

  var balance = Balance(silhouette)
  balance.hold(
    scaffold.pieces.filter(it => it.kind == :prop).filter_map(it => contact(it, silhouette))
  )

  free = free_bays(scaffold)
  prop_overhangs(edit scaffold, edit balance, silhouette, free)
  framing.add_walkways(edit scaffold, free)
  Plan { scaffold, washes, weak_spots: balance.weak_spots() }
}

fn prop_overhangs(
  edit scaffold: Scaffold,
  edit balance: Balance,
  silhouette: Silhouette,
  free: Set<Bay>,
) {
  // Each spot gets one try, so the work always ends.
  var tried = Set<Cell>(), routes = Routes(free, built_bays(scaffold))
  var waiting = balance.overhangs()
  while waiting.first() is some(lowest) {
    spots = waiting.filter(cell => balance.is_one_body(cell, lowest) and are_near(cell, lowest))
    if best_propping(spots, routes, scaffold, silhouette, balance) is some(propping) {
      if propping.bay is some(bay) { framing.build(edit scaffold, routes.path_to(bay), free) }
      if scaffold.add(propping.prop) and contact(propping.prop, silhouette) is some(held) {
        balance.hold([held])
      }

      routes = Routes(free, built_bays(scaffold))
      tried.add(lowest)
    } else {
      // A spot that's failing is worth more trouble, so it still gets a turn of its own.
      tried.extend(spots.filter(cell => balance.is_failing(lowest) or not balance.is_failing(cell)))
    }

    waiting = balance.overhangs().filter(cell => not tried.has(cell))
  }
}

fn are_near(a: Cell, b: Cell) -> Bool { center_of(a).distance_to(center_of(b)) <= F64(bay_size) }
