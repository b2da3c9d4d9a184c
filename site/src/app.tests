import test_tabs { BrowserTab, becomes_true, css, open_blank_tab, open_tab, role, wait }
import ./drawing { Drawing }
import ./geometry { Box }
import ./slow_checks/inspector { cut_off_decks, hits }
import ./test_helpers/page { draw, open_empty, pictured_pieces, says, site }
import ./test_helpers/shapes { stroke }

with test_tabs

test "the page opens on a whale, and a crew comes to prop it up" {
  tab = open_tab("/")
  tab.set_frame_rate(20)
  expect tab.count(css(".ink")) == 6 and tab.count(css(".clearing")) == 1
  expect tab.count(css(".piece")) == 0
  wait(5s)
  expect tab.count(css(".piece")) > 20 and tab.count(css(".load")) > 0
  wait(40s)
  expect tab.count(css("[data-part=prop] .piece")) == 9
  expect tab.count(css(".van")) == 0 and tab.count(css(".load")) == 0
}

test "the first drawing in README.md goes as it says" {
  tab = open_tab("/")
  tab.set_frame_rate(20)
  tab.click("New sheet")
  expect says(tab) == "Nothing to prop up yet."
  while not tab.is_focused(site) { tab.press("tab") }
  for _ in 0..2 { tab.press("space") }
  expect says(tab) == "The crew is putting up 42 pieces."
  wait(30s)
  expect says(tab) == "It stands! That took 42 pieces, with 1 prop."
  tab.press("space")
  for _ in 0..8 { tab.press("right") }
  tab.press("space")
  wait(30s)
  expect says(tab) == "It stands! That took 91 pieces, with 3 props."
}

test "the picture keeps the rules while someone draws and marks through the work" {
  set_time_limit(120s)
  (beam, slash) = ([(300, 210), (600, 210)], [(250, 60), (340, 130)])
  tab = open_empty()
  draw(tab, beam)
  wait(5s)
  tab.click("Keep clear")
  draw(tab, [(400, 0), (500, 50)])
  wait(3s)
  tab.click("Draw")
  draw(tab, slash)
  area = Box { left: 390, bottom: 0, right: 506, top: 58 }
  drawing = Drawing { strokes: [stroke(beam), stroke(slash)], areas: [area] }
  tab.click("Hurry")
  for pause in [0s, 1s, 12s] {
    wait(pause)
    pieces = pictured_pieces(tab)
    expect not pieces.is_empty() and cut_off_decks(pieces) == []
    expect pieces.filter(piece => hits(piece, drawing)) == []
  }

  expect says(tab).contains("It stands!")
  expect pictured_pieces(tab).any(it => it.kind == :deck and it.middle().x == 464)
}

test "the help opens and closes" {
  tab = open_tab("/")
  tab.click("How it works")
  expect tab.has_text(role(:dialog), "Drop the stroke in hand")
  expect tab.has_text(role(:dialog), "base jack") and tab.has_text(role(:dialog), "rope ladders")
  expect tab.has_text(role(:dialog), "A helium stroke is paler")
  expect tab.has_text(role(:dialog), "Helium on or off")
  tab.click("Got it")
  expect tab.count(role(:dialog)) == 0
}

// Whether the top of an element is neither scrolled out of the dialog nor off the screen.
fn starts_in_view(tab: BrowserTab, selector: Str) -> Bool {
  (frame, box) = (tab.bounding_box(role(:dialog)), tab.bounding_box(css(selector)))
  max(frame.y, 0.0) <= box.y < frame.y + frame.height
}

test "the help opens at its top each time, and the keyboard scrolls it and closes it" {
  (width, height) = each((390, 800), (1280, 600))
  tab = open_tab("/")
  tab.click("Tea break")
  tab.resize(width, height)
  for is_last in [false, true] {
    tab.click("How it works")
    expect starts_in_view(tab, "dialog h2") and starts_in_view(tab, "dialog h2 + ul")
    tab.press("end")
    expect becomes_true(
      5s,
      () => starts_in_view(tab, "dialog footer") and not starts_in_view(tab, "dialog h2"),
    )
    if is_last { tab.press("escape") } else { tab.click("Got it") }
    expect tab.count(role(:dialog)) == 0 and tab.is_focused("How it works")
  }
}

test "every dialog opens at its top with the focus in view, in a window of any shape" {
  set_time_limit(120s)
  label = each("How it works", "Finished picture")
  tab = open_tab("/")
  tab.click("Tea break")
  for (width, height) in [(360, 640), (844, 390), (667, 320), (1280, 400), (1280, 800)] {
    tab.resize(width, height)
    tab.click(label)
    expect starts_in_view(tab, "dialog > :first-child") and starts_in_view(tab, "dialog :focus")
    tab.press("escape")
  }
}

test "the page fits a phone" {
  tab = open_tab("/")
  tab.resize(360, 740)
  expect not tab.overflows_horizontally(css("html"))
}

test "the toolbar takes three rows on a phone" {
  (width, has_touch) = each((360, false), (390, false), (430, false), (390, true), (430, true))
  tab = open_blank_tab()
  if has_touch { tab.add_touch_screen() }
  tab.visit("/")
  tab.resize(width, 800)
  middles = ["Draw", "Rub out", "Blue", "Redo", "Examples", "New sheet"].map(label => {
    box = tab.bounding_box(role(:button, label))
    (box.y + box.height / 2.0).round()
  })

  expect middles.chunks(2).all(row => row[0] == row[1])

  // Buttons are taller on a touch screen.
  expect tab.bounding_box(css(".tools")).height < if has_touch { 150.0 } else { 120.0 }

  (helium, undo) = (tab.bounding_box(css(".helium")), tab.bounding_box(role(:button, "Undo")))
  black = tab.bounding_box(role(:button, "Black"))
  expect (helium.y + helium.height / 2.0).round() == middles[2]
  expect black.x + black.width <= helium.x and helium.x + helium.width <= undo.x
  expect not tab.overflows_horizontally(css("html"))
}

test "a phone on its side shows the whole stage, and all of the tools" {
  tab = open_blank_tab()
  if each(false, true) { tab.add_touch_screen() }
  tab.visit("/")
  tab.resize(844, 390)
  stage = tab.bounding_box(css(".stage"))
  expect stage.y + stage.height <= 390.0 and stage.width > 560.0
  tools = tab.bounding_box(css(".tools"))
  expect tools.y + tools.height <= 390.0
}

test "random presses never break the page" {
  set_time_limit(120s)
  tab = open_tab("/")
  tab.set_frame_rate(4)
  tab.run_random_steps(40)
}
