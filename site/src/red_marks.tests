// A change that would bring more red marks gets the better of two plans.
import test_tabs { BrowserTab, css }
import ./page_helpers { count_of, draw, open_empty, pictured_pieces }

const hook: List<(Int, Int)> = [(86, 14), (59, 85), (0, 308), (0, 160)]

fn finish(tab: BrowserTab) {
  if tab.is_enabled("Finish now") { tab.click("Finish now") }
}

fn expect_it_stands_through_reload(tab: BrowserTab, total: Str) {
  finish(tab)
  expect count_of(tab, ".weak-spot") == 0 and tab.has_text(css(".report"), total)
  pieces = Set.of(pictured_pieces(tab))
  tab.reload()
  expect count_of(tab, ".weak-spot") == 0 and Set.of(pictured_pieces(tab)) == pieces
}

test "a hook still stands once a faraway dot is added and rubbed out" with test_tabs {
  set_time_limit(120s)
  (is_helium, dot) = each((true, (900, 500)), (false, (900, 100)))
  tab = open_empty()
  draw(tab, hook)
  draw(tab, [(10, 56)])
  finish(tab)
  before = Set.of(pictured_pieces(tab))
  if is_helium { tab.click("Helium") }
  draw(tab, [dot])
  finish(tab)
  tab.click("Rub out")
  draw(tab, [dot])
  expect count_of(tab, ".ink") == 2 and count_of(tab, ".weak-spot") == 0
  expect Set.of(pictured_pieces(tab)) == before
  expect_it_stands_through_reload(tab, " 19 pieces, with 2 props.")
}

test "a word's last stroke has the site planned afresh, if only that will prop it" with test_tabs {
  set_time_limit(120s)
  tab = open_empty()
  draw(tab, [(85, 192), (80, 111), (136, 109)])
  draw(tab, [(186, 194), (199, 110), (215, 166), (229, 112), (239, 194)])
  tab.click("Keep clear")
  draw(tab, [(242, 0), (332, 83)])
  tab.click("Draw")
  draw(tab, [(275, 192), (327, 198)])
  finish(tab)
  before = Set.of(pictured_pieces(tab))
  draw(tab, [(303, 195), (303, 113)])
  expect before.size == 61 and count_of(tab, ".weak-spot") == 0
  if each(false, true) {
    expect_it_stands_through_reload(tab, " 59 pieces, with 5 props.")
  } else {
    finish(tab)
    tab.click("Undo")
    finish(tab)
    expect Set.of(pictured_pieces(tab)) == before
  }
}
