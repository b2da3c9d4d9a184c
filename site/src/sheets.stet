// The open sheet and the earlier ones, with Undo and saving. Every change comes through `show`,
// which saves the new drawing and shelves the old one if it would otherwise be lost.
import storage
import extra/undo
import ./drawing { Drawing }
import ./examples { Example }
import ./gesture { Gesture }
import ./plan { Plan }
import ./shelf { Sheet, Shelf, is_worth_keeping }
import ./studio
import ./works

// What becomes of the drawing that a change leaves behind.
type Shelving = unshelved | on_top | if_missing

fn Shelving.applies(self, left: Drawing, opened: Drawing) -> Bool {
  match self {
    :unshelved => false

    // A pick can bring back the very drawing that's open, with other scaffolding.
    :on_top => left != opened and is_worth_keeping(left)
    :if_missing => is_worth_keeping(left)
  }
}

// A replacement is New sheet or an example, and a pick is from Earlier sheets. The history doesn't
// outlast a reload, so whichever of a pick's two drawings isn't open has to be on the shelf.
table Change  | when_made: Shelving | when_undone_or_redone: Shelving {
  gesture     | :unshelved          | :unshelved
  replacement | :on_top             | :unshelved
  pick        | :on_top             | :if_missing
}

data Version { plan: Plan, made_by: Change }

var current = Version { plan: works.plan, made_by: :replacement }
var history = undo.History<Version>.new(max_steps: 100)

// A slot doesn't save its own default over text that it can't read. So that's a sheet which no
// change can make: the whale, before it has been planned.
live saved =
  storage.slot("sheet", Sheet { drawing: Example.whale.drawing() }, on.outside_change: load())

live shelved =
  storage.slot("earlier", Shelf(), from_text: Shelf.from_lines, to_text: Shelf.to_lines)

pub live drawing = @current.plan.scaffold.drawing
pub live earlier = @shelved.value.sheets
pub live can_undo = @history.can_undo()
pub live can_redo = @history.can_redo()

// After a change that there was no room to save, the bad text is still there, but it's old news.
pub live is_unreadable = @saved.is_unreadable and not @saved.has_failed

task open_site { load() }

// Shows the saved sheet, or a whale on a first visit. The history is dropped, or Undo could erase
// what was drawn in another tab.
fn load() {
  @history.clear()
  switch_to(Version { plan: @saved.value.plan(), made_by: :replacement })
  if @saved.found is not none { works.finish() }
}

pub fn apply(gesture: Gesture) {
  if gesture.revise(@current.plan) is some(plan) { make(Version { plan, made_by: :gesture }) }
}

pub fn open(next: Drawing) {
  if next != @drawing { make(Version { plan: Plan(next), made_by: :replacement }) }
}

pub fn bring_back(sheet: Sheet) {
  plan = sheet.plan()
  if plan != @current.plan { make(Version { plan, made_by: :pick }) }
}

fn make(take next: Version) {
  @history.record(@current)
  show(next, next.made_by.when_made)
}

pub fn step_back() {
  var reached = copy @current
  if @history.undo(edit reached) { show(reached, @current.made_by.when_undone_or_redone) }
}

pub fn step_forward() {
  var reached = copy @current
  if @history.redo(edit reached) { show(reached, reached.made_by.when_undone_or_redone) }
}

// The order matters in a browser that's nearly full. The new sheet is saved first, so that the old
// one can take its room to the shelf. If it didn't fit, it may once it has left the shelf itself.
fn show(take next: Version, shelving: Shelving) {
  opened = Sheet.of(next.plan)
  @saved.set(opened)
  if shelving.applies(@drawing, opened.drawing) {
    left = Sheet.of(@current.plan)
    @shelved.change(it => {
      if shelving == :on_top {
        it.put_on_top(left)
      } else {
        it.put_if_missing(left, opened.drawing)
      }
    })

    if @saved.has_failed { @saved.set(opened) }
  }

  switch_to(next)
}

// A gesture that was begun on one drawing makes no sense on another.
fn switch_to(take next: Version) {
  studio.cancel()
  works.follow(next.plan)
  @current = next
}
