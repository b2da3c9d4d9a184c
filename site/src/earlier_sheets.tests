import test_tabs { BrowserTab, css, role }
import ./page_helpers { count_of, draw, open_empty, read_picture }

with test_tabs

// The first is 0.
fn pick(tab: BrowserTab, place: Int) {
  tab.click("Earlier sheets")
  tab.click(css("[role=menuitem]:nth-child({place + 1})"))
}

fn count_listed(tab: BrowserTab) -> Int {
  tab.click("Earlier sheets")
  count = tab.count(role(:menuitem))
  tab.press("escape")
  count
}

test "a drawing that an example replaced comes back after a reload, with the same scaffolding" {
  tab = open_empty()
  draw(tab, [(400, 0), (560, 480)])
  tab.click("Finish now")
  before = read_picture(tab, ".stage")
  expect before.pieces.size == 68
  tab.click("Examples")
  tab.click("Floating word")
  tab.reload()
  expect count_of(tab, ".ink") == 8 and count_listed(tab) == 1
  pick(tab, 0)
  tab.click("Finish now")
  expect read_picture(tab, ".stage") == before and count_listed(tab) == 1
}
