// The doodler's side of the page: the tool in hand, and the gesture under way.
import ./drawing { Ink }
import ./geometry { Point }
import ./gesture { Gesture, Tool }
import ./sheets
import ./tally { Part }

pub var tool = Tool.pen
pub var ink = Ink.blue
pub var is_helium_on = false
pub var gesture: Gesture? = none

// The part whose line in the tally has the pointer or the focus.
pub var picked_out: Part? = none

// The pointer that's making the gesture. Any other finger is ignored until it's lifted.
var pointer = 0

pub fn pick_tool(picked: Tool) { @tool = picked }

pub fn pick_ink(picked: Ink) { (@tool, @ink) = (:pen, picked) }

pub fn switch_helium() {
  @is_helium_on = not @is_helium_on
  if @is_helium_on { @tool = :pen }
}

pub fn pick_out(part: Part?) { @picked_out = part }

pub fn press(point: Point, id: Int) {
  if @gesture is not none and id != @pointer { return }
  @gesture = Gesture(@tool, @ink, point, sheets.drawing, is_helium: @is_helium_on)
  @pointer = id
}

pub fn drag(point: Point, id: Int) {
  if id != @pointer { return }
  if edit @gesture is some(gesture) { gesture.move_to(point, sheets.drawing) }
}

pub fn release(id: Int) {
  if id != @pointer { return }
  if @gesture.take() is some(finished) { sheets.apply(finished) }
}

pub fn cancel() { @gesture = none }

pub fn lose_pointer(id: Int) {
  if id == @pointer { cancel() }
}

// Ends a gesture that can't go on. The stroke so far is kept, since it can't be drawn again, but
// half of an area or a rubbing out would do something that wasn't meant.
pub fn interrupt() {
  if @gesture is some(:inking(_)) { release(@pointer) } else { cancel() }
}

pub fn interrupt_pointer(id: Int) {
  if id == @pointer { interrupt() }
}

// A button that's let go in another window is never reported.
task end_gesture_on_blur {
  loop {
    await Window.wait_for(["blur"])
    interrupt()
  }
}
