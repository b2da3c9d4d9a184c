// Helium, as it's seen on the real page.
import test_tabs { BrowserTab, css, open_blank_tab, open_tab, role, wait }
import ./drawing { Ink }
import ./examples { Example }
import ./test_helpers/page {
  count_of, draw, finish, open_empty, pictured_pieces, read_drawing, read_picture, says, site,
}

with test_tabs

const switch = role(:switch, "Helium")

// Whether each stroke of a picture is helium.
fn helium_in(tab: BrowserTab, picture: Str = ".stage") -> List<Bool> {
  read_drawing(tab, picture).strokes.map(line => line.is_helium)
}

fn dot_and_sun() -> BrowserTab {
  tab = open_empty()
  draw(tab, [(592, 400)])
  finish(tab)
  tab.click(switch)
  tab.click("Red")
  draw(tab, [(900, 480), (1000, 480), (1000, 560), (900, 560), (900, 480)])
  tab
}

test "a bird in helium needs nothing, and the same bird without it is propped" {
  bird = [(170, 500), (200, 480), (230, 500)]
  tab = open_empty()
  tab.click(switch)
  draw(tab, bird)
  expect helium_in(tab) == [true]
    and count_of(tab, ".piece") == 0
    and count_of(tab, ".weak-spot") == 0
  expect says(tab) == "Nothing to prop up yet."
  expect tab.is_enabled("Finished picture")
  tab.click("Undo")
  tab.click(switch)
  draw(tab, bird)
  finish(tab)
  expect says(tab) == "It stands! That took 152 pieces, with 2 props."
}

test "a sun in helium is pale and filled, on the stage and in the download" {
  tab = dot_and_sun()
  expect says(tab) == "No more is needed. It stands on 56 pieces, with 1 prop."
  expect tab.attribute(css(".wash"), "fill") == "#f7c3b8" and count_of(tab, ".piece") == 56
  expect tab.attribute(css(".ink + .ink"), "stroke") == "#ea7f7a"
  expect tab.attribute(css(".ink + .ink"), "stroke-width") == "8"

  tab.click("Finished picture")
  expect read_picture(tab, ".poster") == read_picture(tab, ".stage")
  expect tab.texts(css(".poster .line text")).filter_map(it => it.to_int()).sum() == 56
  tab.click("Download SVG")
  wait(1s)
  text = tab.downloads()[0].text()
  expect [`stroke="#ea7f7a"`, `fill="#f7c3b8"`, `stroke="#2f5fb3"`, "56 pieces"].all(
    it => text.contains(it)
  )
}

test "the sun is still helium after Redo, a reload and Earlier sheets, and can be rubbed out" {
  set_time_limit(120s)
  tab = dot_and_sun()
  seen = read_picture(tab, ".stage")
  expect helium_in(tab) == [false, true] and seen.pieces.size == 56
  tab.click("Undo")
  expect helium_in(tab) == [false]
  tab.click("Redo")
  expect read_picture(tab, ".stage") == seen and tab.is_checked(switch)
  tab.reload()
  expect read_picture(tab, ".stage") == seen and not tab.is_checked(switch)

  tab.click("New sheet")
  tab.click("Earlier sheets")
  expect helium_in(tab, picture: ".thumbnail") == [false, true]
  tab.click(role(:menuitem))
  finish(tab)
  expect read_picture(tab, ".stage") == seen

  tab.click("Rub out")
  draw(tab, [(950, 480)])
  expect helium_in(tab) == [false] and pictured_pieces(tab) == seen.pieces
}

test "H switches Helium on and picks Draw, and a screen reader is told" {
  tab = open_tab("/")
  expect not tab.is_checked(switch)
  tab.click("Rub out")
  tab.press("h")
  expect tab.attribute(role(:button, "Draw"), "aria-pressed") == "true" and tab.is_checked(switch)
  expect tab.texts(css(".tools [aria-live]")) == ["Helium is on."]
  tab.click("Green")
  expect tab.is_checked(switch)

  // Switching it off leaves the tool alone.
  tab.click("Rub out")
  tab.focus(switch)
  tab.press("h")
  expect tab.attribute(role(:button, "Rub out"), "aria-pressed") == "true"
  expect not tab.is_checked(switch) and tab.texts(css(".tools [aria-live]")) == ["Helium is off."]
}

test "holding H down switches only once" {
  tab = open_tab("/")
  tab.key_down("h")
  tab.key_repeat("h")
  tab.key_up("h")
  expect tab.is_checked(switch)
}

test "a stroke is helium if the switch was on when it was begun" {
  is_on = each(true, false)
  tab = open_empty()
  if is_on { tab.click(switch) }
  tab.focus(site)
  for key in ["space", "right", "right", "h"] { tab.press(key) }
  expect tab.attribute(css(".draft polyline"), "stroke")
    == if is_on { "#6896e0" } else { "#2f5fb3" }
  for key in ["space", "up", "up", "space", "right", "space"] { tab.press(key) }
  expect helium_in(tab) == [is_on, not is_on]
}

test "no example has any helium, even if it's opened with the switch on" {
  set_time_limit(120s)
  tab = open_empty()
  tab.click(switch)
  for (example, size) in [
    (Example.whale, 412),
    (:tower, 113),
    (:word, 698),
    (:teapot, 409),
    (:boat, 336),
  ] {
    tab.click("Examples")
    tab.click(example.label)
    finish(tab)
    expect not helium_in(tab).has(true) and count_of(tab, ".piece") == size
  }

  expect tab.is_checked(switch)
}

test "sheets that were saved before there was helium have none" {
  sheet = `{"drawing":{"strokes":[{"ink":"red","points":[{"x":592,"y":400},{"x":592,"y":400}]}]},"pieces":[]}`
  tab = open_blank_tab()
  tab.store(:local, "sheet", sheet)
  tab.store(:local, "earlier", sheet.replace("592", "336"))
  tab.visit("/")
  expect helium_in(tab) == [false] and count_of(tab, ".piece") == 56
  tab.click(switch)
  tab.click("Earlier sheets")
  tab.click(role(:menuitem))
  expect tab.attribute(css(".ink"), "points") == "336,400 336,400" and helium_in(tab) == [false]
}

// How bright a color such as "#2f5fb3" is, as WCAG measures it for contrast.
fn brightness(color: Str) -> F64 {
  0.05 + [(1, 0.2126), (3, 0.7152), (5, 0.0722)].sum(((at, share)) => {
    level = F64(color[at..at + 2].parse_digits(16) else panic("it should be in hex")) / 255.0
    share * ((level + 0.055) / 1.055).pow(2.4)
  })
}

test "each color's helium is clearly paler than its ink, and darker than the sky and its fill" {
  ink = each(Ink.all)
  pale = brightness("{ink.pale}")
  expect pale / brightness("{ink.color}") >= 1.6 and brightness("{ink.fill}") / pale >= 1.6
  expect ["#e0eff5", "#fdf4e1"].all(sky => brightness(sky) / pale >= 2.2)
}
