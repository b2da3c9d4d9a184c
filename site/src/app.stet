import icons { Icon }
import widgets/shortcuts
import widgets/tooltips
import ./foreman { CrewPanel, Report }
import ./help { HelpDialog }
import ./poster { PosterDialog }
import ./sheets
import ./stage { Stage }
import ./tally_panel { TallyPanel }
import ./toolbar { Toolbar }
import ./works

view Page() {
  var shows_poster = false
  var shows_help = false
  var listener = shortcuts.Listener()

  <main
    class="app"
    on.keydown={if @listener.press(event, help.commands) is some(id) { help.run(id, event.repeat) }}
  >
    <header class="masthead">
      <h1>"Scaffolding for Anything"</h1>
      <p>"Draw something that could never stand, and a tiny crew will prop it up."</p>
      <button class="ghost small" on.click={@shows_help = true}>
        <Icon name={icons.circle_question_mark}/>"How it works"
      </button>
    </header>
    <Toolbar/>
    <Stage/>
    <Report/>
    <aside class="panel">
      <TallyPanel/>
      <CrewPanel/>
      <button
        class="primary"
        disabled={sheets.drawing.strokes.is_empty()}
        on.click={@shows_poster = true}
      >
        <Icon name={icons.image}/>"Finished picture"
      </button>
    </aside>
    if @shows_poster {
      <PosterDialog plan={works.plan} on.close={@shows_poster = false}/>
    }
    if @shows_help { <HelpDialog on.close={@shows_help = false}/> }
    <tooltips.Tooltips/>
  </main>
}
