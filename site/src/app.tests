import test_tabs { css, open_tab }

with test_tabs

test "the page opens on a whale in its scaffolding" {
  tab = open_tab("/")
  expect tab.count(css(".ink")) == 6 and tab.count(css(".clearing")) == 1
  expect tab.count(css("[data-part=prop] .piece")) > 0
}
