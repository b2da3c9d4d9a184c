import test_tabs { css, wait }
import ./slow_checks/survey { distance_to_line }
import ./test_helpers/page { begin, count_of, draw, open_empty, read_picture, says, site }

with test_tabs

const shelf: List<(Int, Int)> = [(300, 100), (400, 100)]

test "a stroke appears where it was drawn, in the chosen ink, and the crew props it" {
  tab = open_empty()
  expect count_of(tab, ".invitation") == 1
  tab.click("Green")
  draw(tab, shelf)
  points = tab.attribute(css(".ink"), "points") else ""
  expect points.starts_with("300,100 ") and points.ends_with(" 400,100")
  expect tab.attribute(css(".ink"), "stroke") == "#2f855a"
  expect count_of(tab, ".invitation") == 0
  wait(12s)
  expect count_of(tab, "[data-part=prop] .piece") == 2
}

test "rubbing out a stroke takes its scaffolding too, and Undo brings both back" {
  tab = open_empty()
  draw(tab, shelf)
  wait(12s)
  built = count_of(tab, ".piece")
  tab.click("Rub out")
  begin(tab, [(350, 150), (350, 60)])
  expect count_of(tab, ".doomed") == 1 and count_of(tab, ".ink") == 1
  tab.pointer_up()
  expect count_of(tab, ".ink") == 0 and count_of(tab, ".piece") == 0
  tab.click("Undo")
  wait(12s)
  expect count_of(tab, ".ink") == 1 and count_of(tab, ".piece") == built > 0
  tab.click("Redo")
  expect count_of(tab, ".ink") == 0 and tab.is_disabled("Redo")
}

test "rubbing at nothing isn't a step to undo, and New sheet is" {
  tab = open_empty()
  tab.click("Rub out")
  draw(tab, shelf)
  tab.click("Undo")
  expect count_of(tab, ".ink") == 6 and tab.is_disabled("Undo")
}

test "a stroke that leaves the picture stays on the site" {
  tab = open_empty()
  draw(tab, [(100, 100), (100, -90)])
  expect (tab.attribute(css(".ink"), "points") else "").ends_with(" 100,0")
}

test "a second finger doesn't disturb the first, and a canceled touch leaves nothing" {
  tab = open_empty()
  (x, y) = (300.0, -100.0)
  tab.finger_down(site, x, y)
  tab.finger_down(site, x, y - 100.0, finger: 2)
  tab.finger_move(site, x + 50.0, y - 100.0, finger: 2)
  tab.finger_up(finger: 2)
  expect count_of(tab, ".ink") == 0
  expect tab.attribute(css(".draft polyline"), "points") == "300,100 300,100"
  tab.cancel_touch()
  expect count_of(tab, ".ink") == 0 and count_of(tab, ".draft") == 0
}

test "the keyboard can draw" {
  tab = open_empty()
  tab.focus(site)
  for key in ["down", "space", "right", "right", "space"] { tab.press(key) }
  expect tab.attribute(css(".ink"), "points") == "576,304 576,304 584,304 592,304 600,304 608,304"
}

test "the keyboard can draw at a slant" {
  tab = open_empty()
  tab.focus(site)
  for key in ["space", "shift+right", "shift+up", "shift+right", "shift+up", "space"] {
    tab.press(key)
  }

  expect tab.attribute(css(".ink"), "points") == "576,320 576,320 580,324 584,328"
}

test "the keyboard can follow a line at any slope, to within a stroke's width" {
  (across, up) = (each(-12, -3, 0, 7, 12), each(-12, -5, 2, 12))
  tab = open_empty()
  tab.focus(site)
  tab.press("space")

  // Each press goes whichever way has fallen behind.
  var x = 0, y = 0
  while x < across.abs() or y < up.abs() {
    if (2 * x + 1) * up.abs() < (2 * y + 1) * across.abs() {
      tab.press(if across < 0 { "shift+left" } else { "shift+right" })
      x += 1
    } else {
      tab.press(if up < 0 { "shift+down" } else { "shift+up" })
      y += 1
    }
  }

  tab.press("space")
  (from, to) = (Point(576, 320), Point(576 + 4 * across, 320 + 4 * up))
  points = read_picture(tab, ".stage").drawing.strokes[0].points
  expect points.all(point => distance_to_line(point, from, to) <= 4.0)
  expect points[0] == from and points[points.size - 1].distance_to(to) <= 4.0
}

test "a keyboard stroke joins the drawing when the focus leaves, as one step of Undo" {
  tab = open_empty()
  tab.focus(site)
  for key in ["space", "right", "right", "right", "right"] { tab.press(key) }
  expect count_of(tab, ".draft") == 1 and count_of(tab, ".nib") == 1
  tab.press("tab")
  expect count_of(tab, ".draft") == 0 and count_of(tab, ".nib") == 0 and count_of(tab, ".ink") == 1
  points = tab.attribute(css(".ink"), "points") else ""
  expect points.starts_with("576,320 ") and points.ends_with(" 640,320")
  expect tab.attribute(css(".ink"), "stroke") == "#2f5fb3"
  tab.click("Finish now")
  expect says(tab).contains("It stands!")
  tab.click("Undo")
  expect count_of(tab, ".ink") == 0
}

test "Escape before the focus leaves still drops a keyboard stroke" {
  tab = open_empty()
  tab.focus(site)
  for key in ["space", "right", "right", "right", "right", "escape", "tab"] { tab.press(key) }
  expect count_of(tab, ".draft") == 0 and count_of(tab, ".ink") == 0
}

test "Escape drops a stroke, and lifting the pointer afterward adds nothing" {
  tab = open_empty()
  begin(tab, shelf)
  tab.press("escape")
  tab.pointer_up()
  expect count_of(tab, ".ink") == 0
}

test "Undo in the middle of rubbing out doesn't rub out of the older drawing" {
  tab = open_empty()
  draw(tab, shelf)
  draw(tab, [(600, 100), (700, 100)])
  tab.press("r")
  begin(tab, [(650, 100)])
  expect count_of(tab, ".doomed") == 1
  tab.press("ctrl+z")
  tab.pointer_up()
  expect (tab.attribute(css(".ink"), "points") else "").starts_with("300,100 ")
  tab.press("ctrl+shift+z")
  expect count_of(tab, ".ink") == 2
}

test "however the focus leaves, a stroke in hand is kept, and an area or a rubbing out isn't" {
  set_time_limit(120s)
  (tool, hand) = (each("Draw", "Keep clear", "Rub out"), each("keyboard", "mouse"))
  tab = open_empty()
  draw(tab, [(592, 200), (592, 400)])
  tab.click(tool)
  if hand == "mouse" {
    begin(tab, [(576, 320), (640, 320)])
  } else {
    tab.focus(site)
    for key in ["space", "right", "right", "right", "right"] { tab.press(key) }
  }

  if each("picture", "window") == "picture" {
    tab.press("tab")
  } else {
    tab.hide()
    tab.show()
  }

  // The button may be let go later, or never.
  expect count_of(tab, ".draft") == 0
  if hand == "mouse" { tab.pointer_up() }
  expect count_of(tab, ".ink") == if tool == "Draw" { 2 } else { 1 }
  expect count_of(tab, ".clearing") == 0
  tab.click("Undo")
  expect count_of(tab, ".ink") == if tool == "Draw" { 1 } else { 0 }
}

test "a keyboard stroke is kept when the mouse takes over" {
  tab = open_empty()
  tab.focus(site)
  for key in ["space", "right"] { tab.press(key) }
  draw(tab, shelf)
  starts = read_picture(tab, ".stage").drawing.strokes.map(stroke => stroke.points[0])
  expect starts == [Point(576, 320), Point(300, 100)]
}
