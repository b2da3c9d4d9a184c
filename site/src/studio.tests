import test_tabs
import ./test_helpers/page { open_empty, site, tool_in_hand }

with test_tabs

test "each tool has a key and a hint, and picking an ink picks Draw" {
  tab = open_empty()
  for (key, label, hint) in [
    ("k", "Keep clear", "Drag out an area where no pole may go."),
    ("d", "Draw", "Draw anywhere in the sky."),
    ("r", "Rub out", "Touch a stroke or a marked area to remove it."),
  ] {
    tab.focus(site)
    tab.press(key)
    expect tool_in_hand(tab) == label and tab.is_visible(hint)
  }

  tab.click("Green")
  expect tool_in_hand(tab) == "Draw"
}
