import random
import test_tabs { BrowserTab, css, open_tab, role, wait }
import ./drawing { Drawing }
import ./page_helpers { count_of, draw, open_empty, read_drawing, read_picture, site }

with test_tabs

// The first is 0.
fn pick(tab: BrowserTab, place: Int) {
  tab.click("Earlier sheets")
  tab.click(css("[role=menuitem]:nth-child({place + 1})"))
}

// The drawings in the list's small pictures.
fn listed(tab: BrowserTab) -> List<Drawing> {
  if tab.is_disabled("Earlier sheets") { return [] }
  tab.click("Earlier sheets")
  drawings = List.filled_by(
    tab.count(role(:menuitem)),
    i => read_drawing(tab, "[role=menuitem]:nth-child({i + 1})"),
  )

  tab.press("escape")
  drawings
}

test "a drawing that an example replaced comes back after a reload, with the same scaffolding" {
  tab = open_empty()
  draw(tab, [(400, 0), (560, 480)])
  tab.click("Finish now")
  before = read_picture(tab, ".stage")
  expect before.pieces.size == 68
  tab.click("Examples")
  tab.click("Floating word")
  tab.reload()
  expect count_of(tab, ".ink") == 8 and listed(tab) == [before.drawing]
  pick(tab, 0)
  tab.click("Finish now")
  expect read_picture(tab, ".stage") == before and listed(tab) == [before.drawing]
}

fn dot_by_keyboard(tab: BrowserTab, steps_right: Int) {
  tab.focus(site)
  for _ in 0..steps_right { tab.press("right") }
  for key in ["space", "space", "tab"] { tab.press(key) }
}

test "whatever is done in either of two tabs, the last five drawings to be replaced are listed" {
  set_time_limit(120s)
  var rng = random.new(each(0..4)), replaced = List<Drawing>()
  tabs = [open_tab("/"), open_tab("/")]
  for tab in tabs { tab.click("Tea break") }
  whale = read_drawing(tabs[0], ".stage")
  for _ in 0..40 {
    tab = tabs[rng.below(2)]
    before = read_drawing(tab, ".stage")
    var is_replacing = true
    match rng.below(12) {
      0 | 1 | 2 => if not before.is_empty() { tab.click("New sheet") }
      3 => {
        tab.click("Examples")
        tab.click("Whale in midair")
      }
      4 | 5 => if not replaced.is_empty() {
        place = rng.below(min(replaced.size, 5))
        pick(tab, place)
        expect read_drawing(tab, ".stage") == replaced[place]
      }
      else => {
        is_replacing = false
        match rng.below(6) {
          0 => tab.reload()
          1 => if tab.is_enabled("Undo") { tab.click("Undo") }
          else => dot_by_keyboard(tab, rng.below(8))
        }
      }
    }

    wait(50ms)
    is_mine = not before.is_empty() and before != whale
    if is_replacing and is_mine and read_drawing(tab, ".stage") != before {
      replaced.retain(drawing => drawing != before)
      replaced.insert(0, before)
    }

    expect listed(tabs[rng.below(2)]) == replaced[..min(replaced.size, 5)]
  }
}
