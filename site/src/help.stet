// The keyboard shortcuts, and the dialog that explains the page.
import widgets/dialog
import widgets/shortcuts { Command }
import ./gesture { Tool }
import ./sheets
import ./studio

pub type Shortcut = pick(Tool) | helium | step_back | step_forward | cancel

pub const commands: List<Command<Shortcut>> = [
  Command { id: :pick(:pen), label: "Draw", keys: "d" },
  Command { id: :pick(:area), label: "Keep clear", keys: "k" },
  Command { id: :pick(:eraser), label: "Rub out", keys: "r" },
  Command { id: :helium, label: "Helium on or off", keys: "h" },
  Command { id: :step_back, label: "Undo", keys: "mod+z" },
  Command { id: :step_forward, label: "Redo", keys: "mod+shift+z" },
  Command { id: :cancel, label: "Drop the stroke in hand", keys: "escape" },
]

// A key that's held down repeats, which would make a switch flicker.
pub fn run(shortcut: Shortcut, is_repeat: Bool) {
  match shortcut {
    :pick(tool) => studio.pick_tool(tool)
    :helium => if not is_repeat { studio.switch_helium() }
    :step_back => sheets.step_back()
    :step_forward => sheets.step_forward()
    :cancel => studio.cancel()
  }
}

pub view HelpDialog(on.close) {
  <dialog.Dialog class="help-dialog" aria-label="How it works" on.close={on.close()}>
    // A dialog scrolls to whatever has the focus, which would otherwise be the button at its end.
    <h2 tabindex="-1" autofocus>"How it works"</h2>
    <ul>
      <li>"Anything that floats, tips or juts out too far gets propped."</li>
      <li>"A closed shape is solid, and whatever you draw inside is part of it."</li>
      <li>"Draw through the scaffolding, and the crew rebuilds it round your line."</li>
      <li>"Mark an area to keep clear, and the crew bridges over it."</li>
      <li>
        "Where the ground won't do, the crew builds on firm ink, which doesn't fall, tip or sag."
        " A prop can stand on it, and so can a tower, with a pink base jack under each leg."
      </li>
      <li>
        "Workers get up there by rope ladders, which hook onto firm ink or a level pole."
        " No other part passes in front of your drawing. Boat at sea, in Examples, has both."
      </li>
      <li>
        "Switch on Helium for things that are meant to fly. A helium stroke is paler, and stays where you put it."
        " It weighs nothing and holds nothing up, but the crew still has to build round it."
      </li>
      <li>"Earlier sheets keeps the last five drawings that you replaced."</li>
      <li>"Point at a line of the tally, or tab to it, to find those parts in the picture."</li>
      <li>
        "To draw by keyboard, tab to the picture. The arrows move the pen, and Space puts it down or lifts it."
        " Hold Shift for the small steps that make slants and curves."
      </li>
    </ul>
    <shortcuts.Sheet commands={commands}/>
    <footer><button class="primary" on.click={on.close()}>"Got it"</button></footer>
  </dialog.Dialog>
}
