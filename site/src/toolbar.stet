// The tools, the inks, and the buttons that change the whole drawing.
import icons { Icon }
import widgets/menus
import ./drawing { Drawing, Ink }
import ./earlier_sheets { EarlierSheets }
import ./examples { Example }
import ./gesture { Tool }
import ./sheets
import ./studio

pub view Toolbar() {
  <div class="tools">
    <div class="segmented" role="group" aria-label="Tool">
      <ToolButton tool={:pen}><Icon name={icons.pencil}/></ToolButton>
      <ToolButton tool={:area}><Icon name={icons.traffic_cone}/></ToolButton>
      <ToolButton tool={:eraser}><Icon name={icons.eraser}/></ToolButton>
    </div>
    <div class="inks" role="group" aria-label="Ink">
      for ink in Ink.all {
        <button
          class="plain"
          aria-label={ink.label}
          aria-pressed={studio.tool == :pen and studio.ink == ink}
          style.background-color={ink.color}
          on.click={studio.pick_ink(ink)}
        ></button>
      }
    </div>
    <HeliumSwitch/>
    <div class="sheet-buttons">
      <button
        class="ghost icon"
        aria-label="Undo"
        data-tip="Undo"
        disabled={not sheets.can_undo}
        on.click={sheets.step_back()}
      >
        <Icon name={icons.undo_2}/>
      </button>
      <button
        class="ghost icon"
        aria-label="Redo"
        data-tip="Redo"
        disabled={not sheets.can_redo}
        on.click={sheets.step_forward()}
      >
        <Icon name={icons.redo_2}/>
      </button>
      <menus.Menu class="ghost">
        view label() { <Icon name={icons.shapes}/>"Examples" }
        for example in Example.all {
          <menus.MenuItem on.click={sheets.open(example.drawing())}>{example.label}</menus.MenuItem>
        }
      </menus.Menu>
      <EarlierSheets/>
      <button disabled={sheets.drawing.is_empty()} on.click={start_afresh()}>
        <Icon name={icons.file}/>"New sheet"
      </button>
    </div>
  </div>
}

fn start_afresh() {
  sheets.open(Drawing {})
  studio.pick_tool(:pen)
}

view HeliumSwitch() {
  <label class="helium">
    <input
      type="checkbox"
      role="switch"
      checked={studio.is_helium_on}
      on.change={studio.switch_helium()}
    />
    "Helium"
  </label>

  // The key works while the focus is elsewhere, when a screen reader wouldn't see the switch move.
  <span class="sr-only" aria-live="polite">
    if studio.is_helium_on { "Helium is on." } else { "Helium is off." }
  </span>
}

view ToolButton(tool: Tool, children: view()) {
  <button aria-pressed={studio.tool == tool} on.click={studio.pick_tool(tool)}>
    children()
    {tool.label}
  </button>
}
