// Building on the drawing, as it's seen on the real page.
import test_tabs { BrowserTab, becomes_true, css, wait }
import ./slow_checks/inspector { inspect_picture }
import ./test_helpers/page {
  count_of, draw, lines_in, open_empty, pictured_pieces, read_picture, says, tally_column,
}

with test_tabs

fn dot_over_horizon() -> BrowserTab {
  tab = open_empty()
  draw(tab, [(0, 130), (1152, 130)])
  draw(tab, [(592, 400)])
  tab.click("Finish now")
  tab
}

test "a dot over the horizon stands, is tallied twice over, and comes back from a reload" {
  set_time_limit(120s)
  tab = dot_over_horizon()
  seen = read_picture(tab, ".stage")
  inspect_picture(seen.pieces, seen.drawing, seen.fills)
  expect says(tab).contains("It stands!") and seen.marks == []
  expect tally_column(tab, 2)[7..] == ["2", "2"]
  expect ["jack", "rope"].map(part => lines_in(tab, part).size) == [2, 2]

  // Only the rope ladders are drawn after the ink, and so in front of it.
  expect count_of(tab, ".stage .ink ~ .layer") == 1
  expect count_of(tab, ".stage .ink ~ .layer[data-part=rope]") == 1

  tab.reload()
  expect read_picture(tab, ".stage") == seen
  tab.click("Finished picture")
  expect tab.texts(css(".poster .line text"))[14..] == ["2", "Base jack", "2", "Rope ladder"]
  expect read_picture(tab, ".poster") == seen
  tab.click("Download SVG")
  wait(1s)
  text = tab.downloads()[0].text()
  expect text.contains("Base jack") and text.contains("Rope ladder")
}

test "on Replay the line is propped before it's built on, and rubbing it out leaves a plain tower" {
  set_time_limit(120s)
  tab = dot_over_horizon()
  tab.click("Replay")
  expect becomes_true(30s, () => count_of(tab, "[data-part=rope] > .piece") > 0)
  xs = lines_in(tab, "prop").map(((_, tip)) => tip.x)
  hook = lines_in(tab, "rope")[0].1
  expect xs.any(x => (x - hook.x).abs() <= 96) and xs.any(x => x <= 584) and xs.any(x => x >= 568)

  tab.click("Rub out")
  draw(tab, [(100, 130)])
  tab.click("Finish now")
  expect count_of(tab, ".piece") == 56 and tally_column(tab, 2)[7..] == ["0", "0"]
}

test "three roofs lose every piece when the ground is kept clear, and Undo brings them back" {
  set_time_limit(120s)
  tab = open_empty()
  for height in [150, 198, 246] {
    draw(tab, [(270, height), (570, height + 200), (870, height)])
  }

  tab.click("Finish now")
  before = Set.of(pictured_pieces(tab))
  tab.click("Keep clear")
  draw(tab, [(0, 5), (1152, 100)])
  expect count_of(tab, ".piece") == 0
  tab.click("Undo")
  expect count_of(tab, ".piece") == 0
  tab.click("Finish now")
  expect Set.of(pictured_pieces(tab)) == before and says(tab).contains("It stands!")
}

test "the foreman says what to do when no rope ladder can start" {
  tab = open_empty()
  draw(tab, [(0, 0), (576, 200), (1152, 0), (0, 0)])
  draw(tab, [(592, 400)])
  tab.click("Keep clear")
  draw(tab, [(0, 5), (1152, 30)])
  expect says(tab)
    == "No prop can reach 1 overhang, marked in red. Draw something firm below, or rub out what's in the way."
}
