import widgets/tooltips
import ./foreman { CrewPanel, Report }
import ./planner { Plan }
import ./samples { Sample }
import ./stage { Stage }
import ./tally_panel { TallyPanel }
import ./toolbar { Toolbar }
import ./works

task open_site { works.follow(Plan(Sample.whale.drawing())) }

view Page() {
  <main class="app">
    <header class="masthead">
      <h1>"Scaffolding for Anything"</h1>
      <p>"Draw something that could never stand, and a tiny crew will prop it up."</p>
    </header>
    <Toolbar/>
    <Stage/>
    <Report/>
    <aside class="panel"><TallyPanel/><CrewPanel/></aside>
    <tooltips.Tooltips/>
  </main>
}
