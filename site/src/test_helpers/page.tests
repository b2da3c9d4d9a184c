// Helpers for page tests, which draw on the stage and read the picture back.
import json
import test_tabs { BrowserTab, css, open_blank_tab, open_tab }
import ../drawing { Drawing, Ink, Stroke }
import ../geometry { Box, Point }
import ../piece { Kind, Piece }
import ../shelf { Sheet }

pub const site = css(".stage [role=application]")

pub const part_names: List<Text> = [
  "long_pole", "medium_pole", "short_pole", "brace", "deck", "ladder", "prop", "jack", "rope",
]

pub fn open_empty() -> BrowserTab {
  tab = open_tab("/")
  tab.set_frame_rate(20)
  tab.click("New sheet")
  tab
}

pub fn open_saved(sheet: Sheet) -> BrowserTab { open_saved_text(json.encode(sheet)) }

// Opens the page with this text where its sheet is saved, whether or not that can be read.
pub fn open_saved_text(text: Str) -> BrowserTab {
  tab = open_blank_tab()
  tab.store(:local, "sheet", text)
  tab.visit("/")
  tab
}

// Points are on the site, where y is the height. This presses at the first point and drags through
// the rest, without letting go.
pub fn begin(tab: BrowserTab, points: [(Int, Int)]) {
  for i, (x, y) in points {
    tab.point_at(site, F64(x), F64(-y))
    if i == 0 { tab.pointer_down() }
  }
}

pub fn draw(tab: BrowserTab, points: [(Int, Int)]) {
  begin(tab, points)
  tab.pointer_up()
}

// Marks an area to keep clear, and goes back to the pen.
pub fn mark_area(tab: BrowserTab, from: (Int, Int), to: (Int, Int)) {
  tab.click("Keep clear")
  draw(tab, [from, to])
  tab.click("Draw")
}

// Has the crew finish its work, if it has any.
pub fn finish(tab: BrowserTab) {
  if tab.is_enabled("Finish now") { tab.click("Finish now") }
}

// What the foreman says.
pub fn says(tab: BrowserTab) -> Text {
  [words] = tab.texts(css(".report")) else panic("there should be one report")
  words
}

pub fn tool_in_hand(tab: BrowserTab) -> Text {
  [label] = tab.texts(css("[aria-label=Tool] > [aria-pressed=true]"))
    else panic("one tool should be picked")
  label
}

pub fn count_of(tab: BrowserTab, selector: Str) -> Int { tab.count(css(selector)) }

// The words of an attribute of the picture, split at spaces, commas and brackets, that are whole
// numbers.
fn numbers_in(tab: BrowserTab, selector: Str, attribute: Str) -> List<Int> {
  text = tab.attribute(css(selector), attribute) else panic("{selector} has no {attribute}")
  text
    .replace(",", " ")
    .replace("(", " ")
    .replace(")", " ")
    .words()
    .list()
    .filter_map(word => word.to_int())
}

// The pieces that are drawn in one layer, as the ends of their center lines.
pub fn lines_in(tab: BrowserTab, part: Str, picture: Str = ".stage") -> List<(Point, Point)> {
  pieces = "{picture} .layer[data-part={part}] > .piece"
  List.filled_by(count_of(tab, pieces), i => {
    numbers = numbers_in(tab, "{pieces}:nth-child({i + 1})", "d")
    (Point(numbers[0], numbers[1]), Point(numbers[2], numbers[3]))
  })
}

// Every piece that is fixed in the picture.
pub fn pictured_pieces(tab: BrowserTab, picture: Str = ".stage") -> List<Piece> {
  var pieces = List<Piece>()
  for part in part_names {
    for (from, to) in lines_in(tab, part, picture: picture) {
      pole = if from.x == to.x { Kind.upright } else { Kind.ledger }
      pieces.push(Piece { kind: Kind.from_name(part) else pole, from, to })
    }
  }

  pieces
}

// The numbers in an attribute of each element of a class, or of the part of it that's `inside`.
fn numbers_of_each(
  tab: BrowserTab,
  picture: Str,
  class: Str,
  attribute: Str,
  inside: Str = "",
) -> List<List<Int>> {
  List.filled_by(
    count_of(tab, "{picture} .{class}"),
    i => numbers_in(tab, "{picture} :nth-child({i + 1} of .{class}){inside}", attribute),
  )
}

// An outline goes from a box's bottom left corner to its right, its top and its left.
fn boxes_in(outlines: [Int]) -> List<Box> {
  outlines.chunks(5).map(it => Box { left: it[0], bottom: it[1], right: it[2], top: it[3] })
}

// What's drawn in a picture, leaving out its colors and the crew. A pale line is helium.
pub data Pictured { drawing: Drawing, fills: List<Box>, pieces: List<Piece>, marks: List<Point> }

pub fn read_drawing(tab: BrowserTab, picture: Str) -> Drawing {
  lines = numbers_of_each(tab, picture, "ink", "points")
  strokes = List.filled_by(lines.size, i => {
    color = tab.attribute(css("{picture} :nth-child({i + 1} of .ink)"), "stroke")
    Stroke {
      ink: :black,
      points: lines[i].chunks(2).map(it => Point(it[0], it[1])),
      is_helium: Ink.all.any(ink => color == "{ink.pale}"),
    }
  })

  areas = numbers_of_each(tab, picture, "clearing", "d", inside: " > [stroke-dasharray]")
  Drawing { strokes, areas: areas.flat_map(it => boxes_in(it)) }
}

pub fn read_picture(tab: BrowserTab, picture: Str) -> Pictured {
  Pictured {
    drawing: read_drawing(tab, picture),
    fills: numbers_of_each(tab, picture, "wash", "d").flat_map(it => boxes_in(it)),
    pieces: pictured_pieces(tab, picture: picture),
    // A sign hangs just under the spot that it marks.
    marks: numbers_of_each(tab, picture, "weak-spot", "transform")
      .map(it => Point(it[0], it[1] + 12)),
  }
}

// One column of the tally, where the first is 1.
pub fn tally_column(tab: BrowserTab, column: Int) -> List<Text> {
  tab.texts(css(".tally tbody tr > :nth-child({column})"))
}
