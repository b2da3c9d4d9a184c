import test_tabs { open_blank_tab, open_tab, role, wait }
import ./test_helpers/page { count_of, draw, mark_area, open_empty, says }

with test_tabs

test "the report follows a dot from its order to its last piece" {
  tab = open_empty()
  expect says(tab) == "Nothing to prop up yet."
  expect tab.is_disabled("Finish now") and tab.is_disabled("Replay")
  draw(tab, [(336, 150)])
  expect says(tab) == "The crew is putting up 19 pieces."
  expect count_of(tab, ".overhang") == 1
  wait(12s)
  expect says(tab) == "It stands! That took 19 pieces, with 1 prop."
  expect count_of(tab, ".overhang") == 0 and count_of(tab, ".worker") == 1
  draw(tab, [(800, 0), (800, 200)])
  expect says(tab) == "No more is needed. It stands on 19 pieces, with 1 prop."
}

// The new dot is on the top ledger. That goes, and so does the prop on it. The top lift is then
// idle, so its brace, deck and ladder go too, and one leg is changed for a shorter one.
test "the report counts the pieces that a stroke brings down" {
  tab = open_empty()
  draw(tab, [(336, 150)])
  tab.click("Finish now")
  draw(tab, [(336, 128)])
  expect count_of(tab, ".piece") == 14
  expect says(tab).starts_with("The crew took down 6 pieces, and is putting up ")
}

const warning = "No prop can reach 1 overhang, marked in red. "
  + "Draw something firm below, or rub out what's in the way."

test "a post stands by itself, and a dot that's fenced off is marked" {
  tab = open_empty()
  draw(tab, [(800, 0), (800, 200)])
  expect says(tab) == "That stands by itself. Try something wilder."
  mark_area(tab, (200, 200), (400, 400))
  draw(tab, [(300, 300)])
  expect says(tab) == warning
  expect count_of(tab, ".weak-spot") == 1 and count_of(tab, ".piece") == 0
  draw(tab, [(656, 150)])
  expect says(tab) == "The crew is putting up 19 pieces. {warning}"
  tab.click("Finish now")
  expect says(tab) == warning
}

test "a tea break stops the work, and hurrying speeds it up" {
  tab = open_tab("/")
  tab.set_frame_rate(20)
  wait(3s)
  tab.click("Tea break")
  before = count_of(tab, ".piece")
  wait(3s)
  expect count_of(tab, ".piece") == before > 0 and says(tab) == "The crew is on a tea break."
  tab.click("Hurry")
  wait(8s)
  expect says(tab).starts_with("It stands!")
}

test "Finish now completes the plan, and Replay builds the same again" {
  tab = open_tab("/")
  tab.set_frame_rate(20)
  wait(2s)
  tab.click("Finish now")
  (pieces, verdict) = (count_of(tab, ".piece"), says(tab))
  expect verdict == "It stands! That took {pieces} pieces, with 9 props."
  expect count_of(tab, ".load") == 0
  expect tab.attribute(role(:progressbar), "max") == "{pieces}"
  tab.click("Tea break")
  tab.click("Replay")
  expect count_of(tab, ".piece") == 0 and count_of(tab, ".dust") > 0
  wait(33s)
  expect count_of(tab, ".piece") == pieces and says(tab) == verdict and count_of(tab, ".dust") == 0
}

test "someone who prefers less motion gets the scaffolding at once" {
  tab = open_blank_tab()
  tab.set_reduced_motion(true)
  tab.visit("/")
  expect says(tab).starts_with("It stands!") and count_of(tab, ".van") == 0
}
