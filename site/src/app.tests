import test_tabs { css, open_tab, wait }

with test_tabs

test "the page opens on a whale, and a crew comes to prop it up" {
  tab = open_tab("/")
  tab.set_frame_rate(20)
  expect tab.count(css(".ink")) == 6 and tab.count(css(".clearing")) == 1
  expect tab.count(css(".piece")) == 0
  wait(5s)
  expect tab.count(css(".piece")) > 20 and tab.count(css(".load")) > 0
  wait(40s)
  expect tab.count(css("[data-part=prop] .piece")) == 9
  expect tab.count(css(".van")) == 0 and tab.count(css(".load")) == 0
}
