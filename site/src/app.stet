import icons { Icon }
import widgets/tooltips
import ./foreman { CrewPanel, Report }
import ./poster { PosterDialog }
import ./studio
import ./stage { Stage }
import ./tally_panel { TallyPanel }
import ./toolbar { Toolbar }
import ./works

view Page() {
  var shows_poster = false

  <main class="app">
    <header class="masthead">
      <h1>"Scaffolding for Anything"</h1>
      <p>"Draw something that could never stand, and a tiny crew will prop it up."</p>
    </header>
    <Toolbar/>
    <Stage/>
    <Report/>
    <aside class="panel">
      <TallyPanel/>
      <CrewPanel/>
      <button
        class="primary"
        disabled={studio.drawing.strokes.is_empty()}
        on.click={@shows_poster = true}
      >
        <Icon name={icons.image}/>"Finished picture"
      </button>
    </aside>
    if @shows_poster {
      <PosterDialog plan={works.plan} on.close={@shows_poster = false}/>
    }
    <tooltips.Tooltips/>
  </main>
}
