// Helpers for page tests, which draw on the stage and read the picture back.
import test_tabs { BrowserTab, css, open_tab, role }

pub const site = role(:img, "The building site")

pub fn open_empty() -> BrowserTab {
  tab = open_tab("/")
  tab.set_frame_rate(20)
  tab.click("New sheet")
  tab
}

// Points are on the site, where y is the height. This presses at the first point and drags through
// the rest, without letting go.
pub fn begin(tab: BrowserTab, points: [(Int, Int)]) {
  for i, (x, y) in points {
    tab.point_at(site, F64(x), F64(-y))
    if i == 0 { tab.pointer_down() }
  }
}

pub fn draw(tab: BrowserTab, points: [(Int, Int)]) {
  begin(tab, points)
  tab.pointer_up()
}

pub fn count_of(tab: BrowserTab, selector: Str) -> Int { tab.count(css(selector)) }
