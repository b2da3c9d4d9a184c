import test_tabs { css, open_tab, wait }
import ./test_helpers/page {
  count_of, draw, open_empty, open_saved, open_saved_text, pictured_pieces, says,
}
import ./test_helpers/shapes { piece, stroke }

with test_tabs

test "opening the example that's open already leaves its pieces up, and isn't a step to undo" {
  set_time_limit(120s)
  tab = open_empty()
  for label in ["Examples", "Boat at sea", "Finish now", "Examples", "Boat at sea"] {
    tab.click(label)
  }

  expect count_of(tab, ".piece") == 336
  tab.click("Undo")
  expect count_of(tab, ".ink") == 0 and tab.is_disabled("Earlier sheets")
}

test "Undo goes back a hundred steps, and no further" {
  set_time_limit(240s)
  tab = open_saved(Sheet {})
  tab.click("Helium")
  for i in 0..101 { draw(tab, [(30 + i % 30 * 30, 100 + i / 30 * 40)]) }
  for _ in 0..100 { tab.click("Undo") }
  expect tab.is_disabled("Undo") and count_of(tab, ".ink") == 1
  expect tab.attribute(css(".ink"), "points") == "30,100 30,100"
}

test "a reload brings back the drawing, with the very same scaffolding" {
  tab = open_empty()
  draw(tab, [(300, 150), (400, 150)])
  draw(tab, [(280, 80), (330, 80)])
  tab.click("Finish now")
  before = pictured_pieces(tab)
  tab.reload()
  expect count_of(tab, ".ink") == 2 and not before.is_empty()
  expect Set.of(pictured_pieces(tab)) == Set.of(before)
}

test "a sheet's areas are read and saved under the name that they've always had" {
  area = `"clearings":[{"left":38,"bottom":0,"right":122,"top":90}]`
  tab = open_saved_text(`{"drawing":{"strokes":[],` + area + `},"pieces":[]}`)
  expect count_of(tab, ".clearing") == 1
  tab.click("New sheet")
  expect (tab.stored(:local, "earlier") else "").contains(area)
}

test "an empty sheet stays empty after a reload" {
  tab = open_empty()
  tab.reload()
  expect count_of(tab, ".ink") == 0
}

test "a second tab follows the first, and can't undo its work" {
  first = open_empty()
  second = open_tab("/")
  second.click("Examples")
  second.click("Floating word")
  wait(100ms)
  expect count_of(first, ".ink") == 8 and first.is_disabled("Undo")
  expect second.is_enabled("Undo")
}

test "saved text that can't be read gives the whale" {
  tab = open_saved_text(`{"drawing":{"strokes":[{"ink":"red","points":[]}]}}`)
  expect count_of(tab, ".ink") == 6
}

const complaint = "The saved drawing couldn't be read."

test "whatever is wrong with the saved text, the page says so until the next change" {
  set_time_limit(120s)
  text = each("", "nonsense", "[]", `{"drawing":{"strokes":[{"ink":"r`, `{"pieces":[{}]}`)
  change = each("New sheet", "Floating word", "another tab", "with no room")
  tab = open_saved_text(text)
  tab.click("Finish now")
  tab.click("Green")
  expect count_of(tab, ".ink") == 6 and tab.is_visible(complaint)
  match change {
    "another tab" => open_tab("/").click("New sheet")
    "Floating word" => for label in ["Examples", change] { tab.click(label) }
    else => {
      tab.set_storage_full(change == "with no room")
      tab.click("New sheet")
    }
  }

  wait(100ms)
  expect count_of(tab, ".ink") != 6 and not tab.is_visible(complaint)
  tab.reload()
  expect tab.is_visible(complaint) == (change == "with no room")
}

test "a first visit, or one to a sheet that can be read, has no complaint" {
  tab = open_tab("/")
  expect not tab.is_visible(complaint)
  tab.click("New sheet")
  tab.reload()
  expect not tab.is_visible(complaint)
}

// Each pole has a prop on it, so neither is idle.
test "a saved pole that hangs in the air isn't put up" {
  (standing, floating) = (piece(:upright, 40, 0, 40, 32), piece(:upright, 100, 64, 100, 96))
  tab = open_saved(Sheet {
    drawing: Drawing { strokes: [stroke([(40, 60), (40, 60)]), stroke([(100, 120), (100, 120)])] },
    pieces: [standing, piece(:prop, 40, 32, 40, 55), floating, piece(:prop, 100, 96, 100, 115)],
  })

  expect pictured_pieces(tab).has(standing) and not pictured_pieces(tab).has(floating)
}

test "idle scaffolding that was saved comes down as it loads" {
  kept = Sheet.of(Plan(Drawing { strokes: [stroke([(336, 150), (336, 150)])] }))
  idle = Sheet.of(Plan(Drawing { strokes: [stroke([(592, 400), (592, 400)])] }))
  bare_pole = piece(:upright, 320, 128, 320, 192)
  tab = open_saved(Sheet { ..kept, pieces: idle.pieces + kept.pieces + [bare_pole] })
  expect Set.of(pictured_pieces(tab)) == Set.of(kept.pieces)
}

test "a saved drawing that's short of props gets them, and isn't said to be out of reach" {
  dot = `{"ink":"red","points":[{"x":336,"y":150},{"x":336,"y":150}]}`
  tab = open_saved_text(`{"drawing":{"strokes":[` + dot + `]},"pieces":[]}`)
  expect says(tab) == "It stands! That took 19 pieces, with 1 prop."
}

test "drawing goes on when the browser's storage is full" {
  tab = open_tab("/")
  tab.set_storage_full(true)
  tab.click("New sheet")
  expect count_of(tab, ".ink") == 0 and tab.is_enabled("Undo")
}
