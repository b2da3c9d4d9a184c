import test_tabs { BrowserTab, css, wait }
import ./drawing { Drawing, Ink, Stroke }
import ./geometry { Box }
import ./shelf { Sheet }
import ./test_helpers/page { count_of, draw, lines_in, mark_area, open_empty, open_saved }
import ./test_helpers/shapes { rectangle }

with test_tabs

test "a closed shape is filled in its ink's color, and an open one isn't" {
  tab = open_empty()
  draw(tab, [(100, 300), (100, 200), (200, 200), (200, 300)])
  expect count_of(tab, ".wash") == 0
  draw(tab, [(200, 300), (100, 300)])
  expect tab.attribute(css(".wash"), "fill") == "#b5cdf2"
  strips = tab.attribute(css(".wash"), "d") else ""
  expect strips.starts_with("M 101 201 H 199 V 211 H 101 Z")
  expect strips.ends_with("M 101 289 H 199 V 299 H 101 Z")
}

test "an area is drawn round the bays that were dragged over" {
  tab = open_empty()
  tab.click("Keep clear")
  draw(tab, [(100, 70), (40, 5)])
  expect tab.attribute(css(".clearing > path[stroke-dasharray]"), "d") == "M 38 0 H 122 V 90 H 38 Z"
}

test "only a wide area says KEEP CLEAR, and only one that's on the ground too has ducks" {
  tab = open_empty()
  mark_area(tab, (100, 5), (140, 40))
  mark_area(tab, (400, 5), (520, 80))
  mark_area(tab, (800, 200), (920, 280))
  expect tab.texts(css(".clearing")) == ["", "KEEP CLEAR", "KEEP CLEAR"]
  ducks = [1, 2, 3].map(i => count_of(tab, ":nth-child({i} of .clearing) > g"))
  expect ducks == [0, 4, 0]
}

test "an overhang's arrow is where its prop will touch" {
  tab = open_empty()
  draw(tab, [(336, 150)])
  arrow = tab.attribute(css(".overhang"), "transform")
  tab.click("Finish now")
  [(foot, tip)] = lines_in(tab, "prop") else panic("a dot needs one prop")
  expect arrow == "translate({tip.x} {tip.y})"
  expect foot.y == 128 and tip.y == 145 and (tip.x - 336).abs() <= 2
}

test "an area in the sea shows on the stage and in the download, and can be rubbed out" {
  set_time_limit(120s)
  tab = open_empty()
  draw(tab, [(0, 0), (1152, 0), (1152, 150), (0, 150), (0, 0)])
  draw(tab, [(592, 400)])
  tab.click("Finish now")
  expect count_of(tab, ".piece") == 39
  mark_area(tab, (20, 10), (1130, 60))
  expect count_of(tab, ".piece") == 0 and count_of(tab, ".weak-spot") == 1

  // What comes later in an SVG is in front.
  expect tab.texts(css(".stage .wash ~ .clearing")) == ["KEEP CLEAR"]
  tab.click("Finished picture")
  tab.click("Download SVG")
  wait(1s)
  (behind, _) = tab.downloads()[0].text().cut_text("KEEP CLEAR")
  expect behind.contains(`class="wash`) and not behind.contains(`class="ink`)

  tab.click("Close")
  tab.click("Rub out")
  draw(tab, [(300, 30)])
  tab.click("Finish now")
  expect [".clearing", ".wash", ".piece"].map(it => count_of(tab, it)) == [0, 1, 39]
}

test "an area shows in a box that's drawn round it, and in a box of helium" {
  set_time_limit(120s)
  tab = open_empty()
  mark_area(tab, (450, 10), (590, 100))
  draw(tab, [(400, 0), (640, 0), (640, 200), (400, 200), (400, 0)])
  expect count_of(tab, ".wash ~ .clearing") == 1
  tab.click("Helium")
  draw(tab, [(400, 200), (700, 200), (700, 400), (400, 400), (400, 200)])
  mark_area(tab, (450, 240), (600, 340))
  expect count_of(tab, ".wash ~ .clearing") == 2 and count_of(tab, ".clearing ~ .wash") == 0
}

fn expect_areas_between_fills_and_lines(tab: BrowserTab, picture: Str, areas: Int) {
  expect count_of(tab, "{picture} .wash ~ .clearing") == areas
  expect count_of(tab, "{picture} .clearing ~ .wash, {picture} .ink ~ .clearing") == 0

  // The fill's color shows through the area's own, which is an eighth as strong.
  expect count_of(tab, "{picture} .clearing > rect[fill='#f6c94522']") == areas
}

test "every picture has its areas over fills of any kind, and under all the lines" {
  set_time_limit(120s)
  is_helium = each(false, true)
  strokes = Ink.all.map(ink => {
    Stroke { ..rectangle(50 + 200 * Int(ink), 0, 200 + 200 * Int(ink), 200, ink: ink), is_helium }
  })

  areas = [0, 100].map(bottom => Box { left: 70, bottom, right: 1000, top: bottom + 60 })
  tab = open_saved(Sheet { drawing: Drawing { strokes, areas } })
  expect_areas_between_fills_and_lines(tab, ".stage", areas.size)
  tab.click("Finished picture")
  expect_areas_between_fills_and_lines(tab, ".poster", areas.size)
  for label in ["Close", "New sheet", "Earlier sheets"] { tab.click(label) }
  expect_areas_between_fills_and_lines(tab, ".thumbnail", areas.size)
}
