import random
import test_tabs { BrowserTab, css, open_tab, role, wait }
import ./drawing { Drawing }
import ./test_helpers/page {
  count_of, draw, open_empty, read_drawing, read_picture, says, site, tool_in_hand,
}

with test_tabs

// The first is 0.
fn pick(tab: BrowserTab, place: Int) {
  tab.click("Earlier sheets")
  tab.click(css("[role=menuitem]:nth-child({place + 1})"))
}

// The drawings in the list's small pictures.
fn listed(tab: BrowserTab) -> List<Drawing> {
  if tab.is_disabled("Earlier sheets") { return [] }
  tab.click("Earlier sheets")
  drawings = List.filled_by(
    tab.count(role(:menuitem)),
    i => read_drawing(tab, "[role=menuitem]:nth-child({i + 1})"),
  )

  tab.press("escape")
  drawings
}

test "a drawing that an example replaced comes back after a reload, with the same scaffolding" {
  set_time_limit(120s)
  tab = open_empty()
  draw(tab, [(400, 0), (560, 480)])
  tab.click("Finish now")
  before = read_picture(tab, ".stage")
  expect before.pieces.size == 68
  tab.click("Examples")
  tab.click("Floating word")
  tab.reload()
  expect count_of(tab, ".ink") == 8 and listed(tab) == [before.drawing]
  pick(tab, 0)
  tab.click("Finish now")
  expect read_picture(tab, ".stage") == before and listed(tab) == [before.drawing]
}

fn dot_by_keyboard(tab: BrowserTab, steps_right: Int) {
  tab.focus(site)
  for _ in 0..steps_right { tab.press("right") }
  for key in ["space", "space", "tab"] { tab.press(key) }
}

type Move = dot(steps_right: Int) | new_sheet | example | pick | undo | redo | reload

data Change { before: Drawing, after: Drawing, move: Move }

// What Earlier sheets should list, and the changes that Undo and Redo would go through.
data Diary {
  whale: Drawing,
  listed: List<Drawing> = [],
  done: List<Change> = [],
  undone: List<Change> = [],
}

fn Diary.is_own(self, drawing: Drawing) -> Bool { not drawing.is_empty() and drawing != @whale }

// Returns whether the change was a pick, or the undoing or redoing of one.
fn Diary.note(edit self, change: Change) -> Bool {
  var cause = copy change
  match change.move {
    :undo => {
      cause = @done.pop() else panic("there was nothing to undo")
      @undone.push(cause)
    }
    :redo => {
      cause = @undone.pop() else panic("there was nothing to redo")
      @done.push(cause)
    }
    else => @done.push(change)
  }

  if not @is_own(change.before) { return cause.move == :pick }
  if change.move is :new_sheet | :example | :pick {
    @listed = [change.before] + @listed.filter(it => it != change.before)
  } else if cause.move == :pick and not @listed.has(change.before) {
    if @listed.size == 5 { @listed.retain(it => it != change.after) }
    @listed.insert(0, change.before)
  }

  @listed.truncate(5)
  cause.move == :pick
}

fn make(move: Move, tab: BrowserTab, diary: Diary, edit rng: random.Rng) {
  match move {
    :dot(steps_right) => dot_by_keyboard(tab, steps_right)
    :new_sheet => if tab.is_enabled("New sheet") { tab.click("New sheet") }
    :example => for label in ["Examples", "Whale in midair"] { tab.click(label) }
    :pick => if not diary.listed.is_empty() {
      // The oldest is the one at risk.
      place = min(rng.below(diary.listed.size + 2), diary.listed.size - 1)
      pick(tab, place)
      expect read_drawing(tab, ".stage") == diary.listed[place]
    }
    :undo => if tab.is_enabled("Undo") { tab.click("Undo") }
    :redo => if tab.is_enabled("Redo") { tab.click("Redo") }
    :reload => tab.reload()
  }
}

// Makes each move in one of the first `busy_tabs` of two tabs, and then looks at the list in
// either.
fn follow_moves(moves: [Move], edit rng: random.Rng, busy_tabs: Int = 2) {
  tabs = [open_tab("/"), open_tab("/")]
  for tab in tabs { tab.click("Tea break") }
  var diary = Diary { whale: read_drawing(tabs[0], ".stage") }
  for move in moves {
    tab = tabs[rng.below(busy_tabs)]
    before = read_drawing(tab, ".stage")
    make(move, tab, diary, edit rng)
    wait(50ms)
    (after, seen) = (read_drawing(tab, ".stage"), listed(tabs[rng.below(2)]))
    is_pick = after != before and diary.note(Change { before, after, move })

    // Whatever else becomes of the list, it has the one of a pick's two drawings that isn't open.
    if is_pick and diary.is_own(before) { expect seen.has(before) }
    expect seen == diary.listed
  }
}

test "whatever is done in either of two tabs, the last five drawings to be replaced are listed" {
  set_time_limit(480s)
  var rng = random.new(each(0..4))
  moves = List<Move>.filled_by(40, _ => match rng.below(13) {
    0..=2 => :new_sheet
    3 => :example
    4 | 5 => :pick
    6 => :reload
    7 => :undo
    8 => :redo
    else => :dot(rng.below(8))
  })

  follow_moves(moves, edit rng)
}

test "with a full list, no run of picks, Undo and Redo loses either drawing of a pick" {
  set_time_limit(480s)
  var rng = random.new(each(0..4))
  filling = List<Move>.filled_by(12, i => if i % 2 == 0 { :new_sheet } else { :dot(i / 2) })
  moves = List<Move>.filled_by(30, _ => match rng.below(12) {
    0 => :new_sheet
    1 => :dot(rng.below(8))
    2..=4 => :pick
    5..=8 => :undo
    else => :redo
  })

  follow_moves(filling + moves + [:reload], edit rng, busy_tabs: 1)
}

// Where the first stroke of each listed drawing starts.
fn listed_dots(tab: BrowserTab) -> List<Int> { listed(tab).map(it => it.strokes[0].points[0].x) }

fn shelve_dots(tab: BrowserTab, places: [Int]) {
  for x in places {
    draw(tab, [(x, 200)])
    tab.click("New sheet")
  }
}

test "six dots leave the last five, in every tab, and one that's put away again moves up" {
  set_time_limit(120s)
  tab = open_empty()
  expect tab.is_disabled("Earlier sheets")
  shelve_dots(tab, [100, 200, 300, 400, 500, 600])
  expect listed_dots(tab) == [600, 500, 400, 300, 200]
  expect listed_dots(open_tab("/")) == [600, 500, 400, 300, 200]
  pick(tab, 2)
  expect listed_dots(tab) == [600, 500, 400, 300, 200]
  tab.click("New sheet")
  expect listed_dots(tab) == [400, 600, 500, 300, 200]
}

test "the oldest of five can be picked, though the drawing that it replaces pushes it out" {
  set_time_limit(120s)
  tab = open_empty()
  shelve_dots(tab, [100, 200, 300, 400, 500])
  draw(tab, [(600, 200)])
  pick(tab, 4)
  expect tab.attribute(css(".ink"), "points") == "100,200 100,200"
  expect listed_dots(tab) == [600, 500, 400, 300, 200]
  tab.click("New sheet")
  expect listed_dots(tab) == [100, 600, 500, 400, 300]
}

test "the oldest of five is listed again once its pick is undone, and the sixth once it's redone" {
  set_time_limit(120s)
  (is_redone, open, spare) = each((false, 600, 100), (true, 100, 600))
  tab = open_empty()
  shelve_dots(tab, [100, 200, 300, 400, 500])
  draw(tab, [(600, 200)])
  pick(tab, 4)
  tab.click("Undo")
  if is_redone { tab.click("Redo") }
  tab.reload()
  expect tab.attribute(css(".ink"), "points") == "{open},200 {open},200"
  expect listed_dots(tab) == [spare, 500, 400, 300, 200]
  expect listed_dots(open_tab("/")) == [spare, 500, 400, 300, 200]
}

// The second beam is drawn through the first one's towers, so a fresh plan would be different.
test "a pick brings back the inks, the areas and the very same scaffolding, and can be undone" {
  set_time_limit(120s)
  tab = open_empty()
  tab.click("Green")
  draw(tab, [(300, 150), (400, 150)])
  tab.click("Purple")
  draw(tab, [(280, 80), (330, 80)])
  tab.click("Keep clear")
  draw(tab, [(600, 0), (700, 50)])
  tab.click("Finish now")
  before = read_picture(tab, ".stage")
  tab.click("New sheet")
  tab.click("Earlier sheets")
  expect tab.texts(role(:menuitem)) == ["2 strokes, 1 area"]
  tab.click(role(:menuitem))
  tab.click("Finish now")
  expect read_picture(tab, ".stage") == before
  expect count_of(tab, `.ink[stroke="#2f855a"] + .ink[stroke="#7b4bb0"]`) == 1

  // Picking the sheet that's open isn't a step.
  pick(tab, 0)
  tab.click("Undo")
  expect read_drawing(tab, ".stage").is_empty() and listed(tab) == [before.drawing]
}

test "a sheet with only areas has nothing to prop, but New sheet puts it away and picks Draw" {
  tab = open_empty()
  tab.click("Keep clear")
  draw(tab, [(100, 5), (140, 40)])
  expect says(tab) == "Nothing to prop up yet."
  expect tab.is_disabled("Finished picture") and tab.is_enabled("New sheet")
  draw(tab, [(400, 5), (520, 80)])
  draw(tab, [(800, 200), (920, 280)])
  tab.click("New sheet")
  expect tool_in_hand(tab) == "Draw"
  tab.click("Earlier sheets")
  expect tab.texts(role(:menuitem)) == ["0 strokes, 3 areas"]
}

test "the list works by keyboard" {
  tab = open_empty()
  for steps in 0..2 {
    dot_by_keyboard(tab, steps)
    tab.click("New sheet")
  }

  tab.focus("Examples")
  for key in ["tab", "enter", "down", "enter"] { tab.press(key) }
  expect tab.attribute(css(".ink"), "points") == "576,320 576,320"
  expect tab.is_focused("Earlier sheets")
}

test "all five can be reached on a phone, upright or on its side" {
  set_time_limit(120s)
  (width, height) = each((320, 640), (844, 390))
  tab = open_empty()
  shelve_dots(tab, [100, 200, 300, 400, 500])
  tab.resize(width, height)
  expect not tab.overflows_horizontally(css("html"))
  tab.tap("Earlier sheets")
  menu = tab.bounding_box(role(:menu))
  expect 0.0 <= menu.x and menu.x + menu.width <= F64(width)
  expect 0.0 <= menu.y and menu.y + menu.height <= F64(height)
  tab.tap(css("[role=menuitem]:last-child"))
  expect tab.attribute(css(".ink"), "points") == "100,200 100,200"
}

test "an earlier sheet that can't be read is left out" {
  tab = open_empty()
  shelve_dots(tab, [100, 300, 500])
  text = tab.stored(:local, "earlier") else panic("the list should be saved")
  tab.store(:local, "earlier", text.replace(`"x":300`, "nonsense"))
  tab.reload()
  expect listed_dots(tab) == [500, 100]
}

test "with no room in the browser, the page says so, and the list is saved once there's room" {
  tab = open_empty()
  dot_by_keyboard(tab, 0)
  expect not tab.has_text(css("body"), "couldn't be saved")
  tab.set_storage_full(true)
  tab.click("New sheet")
  expect tab.has_text(css("body"), "couldn't be saved") and listed_dots(tab) == [576]
  dot_by_keyboard(tab, 1)
  tab.set_storage_full(false)
  tab.click("New sheet")
  tab.reload()
  expect listed_dots(tab) == [592, 576]
}

const room_in_chromium = 5 * 1024 * 1024

// There's no room for the long line to be both saved and listed, even for a moment.
test "a pick, its Undo and its Redo lose neither drawing in a browser with no room to spare" {
  set_time_limit(120s)
  (is_oldest_long, steps) = each((true, 0), (false, 1), (true, 2))
  tab = open_empty()
  for x in [100, 200, 300, 400, 500, 600] {
    if x > 100 { tab.click("New sheet") }
    is_long = x == if is_oldest_long { 100 } else { 600 }
    draw(tab, [(x, 200), (x, if is_long { 600 } else { 200 })])
  }

  used = tab.stored_keys(:local).sum(key => key.size + (tab.stored(:local, key) else "").size)
  tab.store(:local, "filler", "x".repeat(room_in_chromium - used - 300))
  pick(tab, 4)
  for label in ["Undo", "Redo"][..steps] { tab.click(label) }
  tab.reload()
  open = read_drawing(tab, ".stage").strokes[0].points[0].x
  expect open == if steps == 1 { 600 } else { 100 }
  expect (listed_dots(tab) + [open]).sorted() == [100, 200, 300, 400, 500, 600]
}

test "a saved drawing that can't be read is reported, and doesn't affect the list" {
  tab = open_empty()
  shelve_dots(tab, [100])
  tab.store(:local, "sheet", "nonsense")
  tab.reload()
  expect count_of(tab, ".ink") == 6 and tab.is_visible("The saved drawing couldn't be read.")
  expect listed_dots(tab) == [100]
  draw(tab, [(100, 200)])
  expect not tab.is_visible("The saved drawing couldn't be read.")
}
