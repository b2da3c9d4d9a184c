// The doodler's side of the page: the tool in hand, the gesture under way, Undo and saving.
import storage
import extra/undo
import ./drawing { Drawing, Ink }
import ./examples { Example }
import ./geometry { Point }
import ./gesture { Gesture, Tool }
import ./plan { Plan }
import ./shelf { Sheet, Shelf, is_worth_keeping }
import ./tally { Part }
import ./works

pub var tool = Tool.pen
pub var ink = Ink.blue
pub var is_helium_on = false
pub var gesture: Gesture? = none

// The part whose line in the tally has the pointer or the focus.
pub var picked_out: Part? = none

// The pointer that's making the gesture. Any other finger is ignored until it's lifted.
var pointer = 0

// A plan, and whether the change that led to it was a pick from Earlier sheets.
data Version { plan: Plan, is_picked: Bool }

var history = undo.History<Version>.new(max_steps: 100)
var is_picked = false
live version = Version { plan: works.plan, is_picked: @is_picked }

// A slot doesn't save its own default over text that it can't read. So that's a sheet which no
// change can make: the whale, before it has been planned.
live saved =
  storage.slot("sheet", Sheet { drawing: Example.whale.drawing() }, on.outside_change: load())

live shelved =
  storage.slot("earlier", Shelf(), from_text: Shelf.from_lines, to_text: Shelf.to_lines)

pub live drawing = works.plan.scaffold.drawing
pub live earlier_sheets = @shelved.value.sheets
pub live can_undo = @history.can_undo()
pub live can_redo = @history.can_redo()

// After a change that there was no room to save, the bad text is still there, but it's old news.
pub live is_unreadable = @saved.is_unreadable and not @saved.has_failed

task open_site { load() }

// Shows the saved sheet, or a whale on a first visit. The history is dropped, or Undo could erase
// what was drawn in another tab.
fn load() {
  @history.clear()
  cancel()
  works.follow(@saved.value.plan())
  if @saved.found is not none { works.finish() }
}

pub fn pick_tool(picked: Tool) { @tool = picked }

pub fn pick_ink(picked: Ink) { (@tool, @ink) = (:pen, picked) }

pub fn switch_helium() {
  @is_helium_on = not @is_helium_on
  if @is_helium_on { @tool = :pen }
}

pub fn pick_out(part: Part?) { @picked_out = part }

pub fn press(point: Point, id: Int) {
  if @gesture is not none and id != @pointer { return }
  @gesture = Gesture(@tool, @ink, point, @drawing, is_helium: @is_helium_on)
  @pointer = id
}

pub fn drag(point: Point, id: Int) {
  if id != @pointer { return }
  if edit @gesture is some(gesture) { gesture.move_to(point, @drawing) }
}

pub fn release(id: Int) {
  if id != @pointer { return }
  finished = @gesture.take() else return
  if finished.revise(works.plan) is some(plan) { adopt(plan) }
}

pub fn cancel() { @gesture = none }

pub fn lose_pointer(id: Int) {
  if id == @pointer { cancel() }
}

// Ends a gesture that can't go on. The stroke so far is kept, since it can't be drawn again, but
// half of an area or a rubbing out would do something that wasn't meant.
pub fn interrupt() {
  if @gesture is some(:inking(_)) { release(@pointer) } else { cancel() }
}

pub fn interrupt_pointer(id: Int) {
  if id == @pointer { interrupt() }
}

pub fn open(next: Drawing) {
  if next != @drawing { replace_with(Plan(next)) }
}

pub fn bring_back(sheet: Sheet) {
  plan = sheet.plan()
  if plan != works.plan { replace_with(plan, is_picked: true) }
}

// Replaces the whole drawing, which can be undone like any other change. The old one is shelved
// last, so that a browser that's nearly full can give it the room that it had as the saved sheet.
fn replace_with(take plan: Plan, is_picked: Bool = false) {
  replaced = Sheet.of(works.plan)
  adopt(plan, is_picked: is_picked)
  if replaced.drawing != @drawing and is_worth_keeping(replaced.drawing) {
    @shelved.change(it => it.put_on_top(replaced))
    retry_save()
  }
}

pub fn step_back() {
  var reached = copy @version
  if @history.undo(edit reached) { step_to(reached, is_over_pick: @is_picked) }
}

pub fn step_forward() {
  var reached = copy @version
  if @history.redo(edit reached) { step_to(reached, is_over_pick: reached.is_picked) }
}

// The history doesn't outlast a reload, so whichever of a pick's two drawings is left has to be on
// the shelf.
fn step_to(take reached: Version, is_over_pick: Bool = false) {
  (left, opened) = (Sheet.of(works.plan), copy reached.plan.scaffold.drawing)
  show(reached)
  if is_over_pick and is_worth_keeping(left.drawing) {
    @shelved.change(it => it.put_if_missing(left, opened))
    retry_save()
  }
}

// There may only be room to save the open drawing once it has left the shelf.
fn retry_save() {
  if @saved.has_failed { @saved.set(Sheet.of(works.plan)) }
}

fn adopt(take plan: Plan, is_picked: Bool = false) {
  @history.record(@version)
  show(Version { plan, is_picked })
}

fn show(take next: Version) {
  cancel()
  @saved.set(Sheet.of(next.plan))
  @is_picked = next.is_picked
  works.follow(next.plan)
}

// A button that's let go in another window is never reported.
task end_gesture_on_blur {
  loop {
    await Window.wait_for(["blur"])
    interrupt()
  }
}
