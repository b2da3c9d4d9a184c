// Hatching leaves the planner thousands of places to try, and few that a prop can reach.
// test/hatching.sh limits the work that these take, and `stet profile` times the page's test.
import test_tabs
import ./plan { Plan }
import ./shelf { Sheet }
import ./test_helpers/doodler { after }
import ./test_helpers/page { draw, open_saved, says }

// Each line starts 21 to the right of the last, and goes this far across on its way up.
fn line(index: Int, run: Int = 500) -> List<(Int, Int)> {
  x = 20 + 21 * index + max(-run, 0)
  [(x, 60), (x + run, 620)]
}

fn hatched(lines: Int, run: Int = 500) -> Plan {
  var plan = Plan.empty()
  for index in 0..lines { plan = after(plan, :pen, line(index, run: run)) }
  plan
}

test "30 slanting lines stand on the pieces that they always have" with test_tabs {
  set_time_limit(120s)
  tab = open_saved(Sheet.of(hatched(29)))
  draw(tab, line(29))
  tab.click("Finish now")
  expect says(tab) == "It stands! That took 645 pieces, with 157 props."
}
