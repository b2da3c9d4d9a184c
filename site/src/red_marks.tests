// A change that would bring more red marks gets the better of two plans.
import random
import test_tabs { BrowserTab }
import ./geometry { Point }
import ./plan { Plan }
import ./test_helpers/doodler { Sweep, after }
import ./test_helpers/page { count_of, draw, finish, mark_area, open_empty, pictured_pieces, says }

const hook: List<(Int, Int)> = [(86, 14), (59, 85), (0, 308), (0, 160)]

fn expect_it_stands_through_reload(tab: BrowserTab, total: Str) {
  finish(tab)
  expect count_of(tab, ".weak-spot") == 0 and says(tab).contains(total)
  pieces = Set.of(pictured_pieces(tab))
  tab.reload()
  expect count_of(tab, ".weak-spot") == 0 and Set.of(pictured_pieces(tab)) == pieces
}

test "a hook still stands once a faraway dot is added and rubbed out" with test_tabs {
  set_time_limit(120s)
  (is_helium, dot) = each((true, (900, 500)), (false, (900, 100)))
  tab = open_empty()
  draw(tab, hook)
  draw(tab, [(10, 56)])
  finish(tab)
  before = Set.of(pictured_pieces(tab))
  if is_helium { tab.click("Helium") }
  draw(tab, [dot])
  finish(tab)
  tab.click("Rub out")
  draw(tab, [dot])
  expect count_of(tab, ".ink") == 2 and count_of(tab, ".weak-spot") == 0
  expect Set.of(pictured_pieces(tab)) == before
  expect_it_stands_through_reload(tab, " 19 pieces, with 2 props.")
}

test "a word's last stroke has the site planned afresh, if only that will prop it" with test_tabs {
  set_time_limit(120s)
  tab = open_empty()
  draw(tab, [(85, 192), (80, 111), (136, 109)])
  draw(tab, [(186, 194), (199, 110), (215, 166), (229, 112), (239, 194)])
  mark_area(tab, (242, 0), (332, 83))
  draw(tab, [(275, 192), (327, 198)])
  finish(tab)
  before = Set.of(pictured_pieces(tab))
  draw(tab, [(303, 195), (303, 113)])
  expect before.size == 61 and count_of(tab, ".weak-spot") == 0
  if each(false, true) {
    expect_it_stands_through_reload(tab, " 59 pieces, with 5 props.")
  } else {
    finish(tab)
    tab.click("Undo")
    finish(tab)
    expect Set.of(pictured_pieces(tab)) == before
  }
}

// Small strokes and areas that are crowded together, where one prop may take the place that
// another needs.
fn crowded(edit rng: random.Rng) -> Plan {
  var plan = Plan.empty()
  for _ in 0..8 {
    (x, y) = (rng.between(0, 200), rng.between(40, 220))
    path = List.filled_by(3, _ => Point(x + rng.between(-50, 50), y + rng.between(-50, 50)))
    sweep = if rng.chance(0.2) {
      Sweep { tool: :area, path: path[..1] }
    } else {
      Sweep { tool: :pen, path }
    }

    plan = sweep.revise(plan) else continue
  }

  plan
}

test "a stroke that changes no piece or mark leaves no more marks once it's rubbed out" {
  set_time_limit(120s)
  var rng = random.new(each(440..500))
  plan = crowded(edit rng)
  for is_helium in [true, true, true, false] {
    dot = (rng.below(1152), rng.below(640))
    added = after(plan, :pen, [dot], is_helium: is_helium)
    if added.scaffold.pieces != plan.scaffold.pieces or added.red_marks != plan.red_marks {
      continue
    }

    rubbed = after(added, :eraser, [dot])
    if rubbed.scaffold.drawing == plan.scaffold.drawing {
      expect rubbed.red_marks.size <= plan.red_marks.size
    }
  }
}

test "a fenced dot's mark leaves another's tower alone, and goes with the dot" with test_tabs {
  set_time_limit(120s)
  tab = open_empty()
  draw(tab, [(592, 400)])
  finish(tab)
  tower = Set.of(pictured_pieces(tab))
  draw(tab, [(630, 0), (630, 400), (592, 400)])
  finish(tab)
  expect tower.size == 56 and Set.of(pictured_pieces(tab)) == tower

  mark_area(tab, (200, 200), (400, 400))
  draw(tab, [(300, 300)])
  finish(tab)
  expect count_of(tab, ".weak-spot") == 1 and Set.of(pictured_pieces(tab)) == tower
  tab.reload()
  expect count_of(tab, ".weak-spot") == 1 and Set.of(pictured_pieces(tab)) == tower

  tab.click("Rub out")
  draw(tab, [(300, 300)])
  finish(tab)
  expect count_of(tab, ".ink") == 2 and count_of(tab, ".clearing") == 1
  expect says(tab) == "It stands! That took 1 piece, with 1 prop."
}
