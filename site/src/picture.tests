import test_tabs { css }
import ./page_helpers { count_of, draw, lines_in, open_empty }

with test_tabs

test "a closed shape is filled with a wash of its ink, and an open one isn't" {
  tab = open_empty()
  draw(tab, [(100, 300), (100, 200), (200, 200), (200, 300)])
  expect count_of(tab, ".wash") == 0
  draw(tab, [(200, 300), (100, 300)])
  expect tab.attribute(css(".wash"), "fill") == "#b5cdf2"
  strips = tab.attribute(css(".wash"), "d") else ""
  expect strips.starts_with("M 101 201 H 199 V 211 H 101 Z")
  expect strips.ends_with("M 101 289 H 199 V 299 H 101 Z")
}

test "a clearing is drawn round the bays that were dragged over" {
  tab = open_empty()
  tab.click("Keep clear")
  draw(tab, [(100, 70), (40, 5)])
  expect tab.attribute(css(".clearing > path[stroke-dasharray]"), "d") == "M 38 0 H 122 V 90 H 38 Z"
}

test "an overhang's arrow is where its prop will touch" {
  tab = open_empty()
  draw(tab, [(336, 150)])
  arrow = tab.attribute(css(".overhang"), "transform")
  tab.click("Finish now")
  [(foot, tip)] = lines_in(tab, "prop") else panic("a dot needs one prop")
  expect arrow == "translate({tip.x} {tip.y})"
  expect foot.y == 128 and tip.y == 145 and (tip.x - 336).abs() <= 2
}
