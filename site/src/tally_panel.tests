import test_tabs { BrowserTab, css, open_tab, wait }
import ./test_helpers/page {
  count_of, draw, lines_in, open_empty, part_names, pictured_pieces, says, site, tally_column,
}

with test_tabs

// What someone would find by counting the picture, with the pieces in the workers' hands.
fn counted(tab: BrowserTab) -> List<Text> {
  part_names.map(name => {
    fixed = count_of(tab, ".stage [data-part={name}] > .piece")
    "{fixed + count_of(tab, ".stage .load > [data-part={name}]")}"
  })
}

// What someone would find by measuring the poles that are fixed in the picture.
fn measured(tab: BrowserTab) -> Text {
  poles = ["long_pole", "medium_pole", "short_pole"].flat_map(part => lines_in(tab, part))
  "{poles.sum(((from, to)) => (to.x - from.x).abs() + (to.y - from.y).abs()) / 16} m"
}

test "an empty site has a tally of nothing" {
  tab = open_empty()
  expect tally_column(tab, 1) == [
    "6 m pole", "4 m pole", "2 m pole", "Brace", "Deck", "Ladder", "Screw prop", "Base jack",
    "Rope ladder",
  ]
  expect tally_column(tab, 2) == List.filled(9, Text("0"))
  expect tab.texts(css(".tally dd")) == ["0", "0", "0 m"]
}

// The dot needs one tower of four lifts. One leg is 6 m + 2 m, the other is 4 m + 4 m, and there's
// a 2 m ledger and a brace at each lift. The lifts above the ground have a deck and a ladder.
test "a dot's tower has the parts that were worked out by hand" {
  tab = open_empty()
  draw(tab, [(336, 150)])
  expect tally_column(tab, 2) == List.filled(9, Text("0"))
  expect tally_column(tab, 3) == ["1", "2", "5", "4", "3", "3", "1", "0", "0"]
  wait(12s)
  expect tally_column(tab, 2) == ["1", "2", "5", "4", "3", "3", "1", "0", "0"]
  expect tab.texts(css(".tally dd")) == ["19", "0", "24 m"]
}

test "the whale of a first visit has the parts that it always has" {
  tab = open_tab("/")
  expect says(tab) == "The crew is putting up 412 pieces."
  tab.click("Finish now")
  expect says(tab) == "It stands! That took 412 pieces, with 9 props."
  expect tally_column(tab, 2) == ["38", "21", "104", "80", "94", "66", "9", "0", "0"]
  expect tab.texts(css(".tally dd")) == ["412", "0", "520 m"]
}

test "the bays that hang down to a dot inside a cup are counted too" {
  set_time_limit(120s)
  tab = open_empty()
  draw(tab, [(400, 400), (400, 200), (640, 200), (640, 400)])
  tab.click("Finish now")
  expect says(tab) == "It stands! That took 120 pieces, with 5 props."
  draw(tab, [(520, 320)])
  tab.click("Finish now")
  expect pictured_pieces(tab).any(it => it.kind == :upright and it.to.y < it.from.y)
  expect tally_column(tab, 2) == ["26", "9", "106", "68", "67", "51", "6", "0", "0"]
  expect tab.texts(css(".tally dd")) == ["333", "0", "404 m"]
}

test "the tally matches the picture all through the work" {
  tab = open_tab("/")
  tab.set_frame_rate(20)
  for _ in 0..30 {
    wait(1100ms)
    expect tally_column(tab, 2) == counted(tab)
    expect tab.texts(css(".tally dd"))[..2]
      == ["{count_of(tab, ".piece")}", "{count_of(tab, ".load")}"]
  }

  expect tally_column(tab, 2) == tally_column(tab, 3)
}

test "it matches the boat's picture too, with jacks and rope ladders in hand" {
  set_time_limit(120s)
  tab = open_empty()
  tab.click("Examples")
  tab.click("Boat at sea")
  var was_in_hand = Set<Text>()
  for _ in 0..90 {
    wait(300ms)
    expect tally_column(tab, 2) == counted(tab)
    was_in_hand.extend(part_names.filter(name => count_of(tab, ".load > [data-part={name}]") > 0))
  }

  expect was_in_hand == Set.of(part_names) and tally_column(tab, 2) == tally_column(tab, 3)
  expect tab.texts(css(".tally dd"))[2] == measured(tab)
}

test "each pole is drawn at the length that it's counted as" {
  tab = open_tab("/")
  tab.set_frame_rate(20)
  wait(33s)
  for (part, length) in [("long_pole", 96.0), ("medium_pole", 64.0), ("short_pole", 32.0)] {
    poles = lines_in(tab, part)
    expect not poles.is_empty() and poles.all(((from, to)) => from.distance_to(to) == length)
  }
}

test "the meters of pole are those that are fixed, and not those in hand or to come" {
  tab = open_tab("/")
  tab.set_frame_rate(20)
  for _ in 0..3 {
    wait(3s)
    expect count_of(tab, ".load > [data-part$=pole]") > 0
    expect tab.texts(css(".tally dd"))[2] == measured(tab) and measured(tab) != "0 m"
  }
}

test "the keyboard can get to a line of the tally" {
  tab = open_tab("/")
  tab.focus(site)
  for _ in 0..2 { tab.press("tab") }
  expect tab.texts(css(".tally tr:focus .part")) == ["6 m pole"]
}

fn unfaded(tab: BrowserTab) -> List<Text> {
  part_names.filter(name => count_of(tab, ".stage .layer[data-part={name}]:not(.faded)") == 1)
}

test "each line picks out its own parts, by keyboard as by mouse, until it's left" {
  tab = open_tab("/")
  tab.click("Finish now")
  tab.focus(site)
  tab.press("tab")
  for name in part_names {
    tab.press("tab")
    expect unfaded(tab) == [name]
  }

  tab.press("tab")
  expect unfaded(tab) == part_names
  for name in part_names {
    tab.hover(css(".tally tr:has([data-part={name}])"))
    expect unfaded(tab) == [name]
  }

  tab.hover(css("h1"))
  expect unfaded(tab) == part_names
}
