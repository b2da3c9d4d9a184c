import ./picture
import ./planner { Plan }
import ./samples { Sample }
import ./scenery { margin, picture_height, picture_top, picture_width }
import ./works

const view_box = "{-margin} {-picture_top} {picture_width} {picture_height}"

task open_site { works.follow(Plan(Sample.whale.drawing())) }

view Page() {
  <main>
    for sample in Sample.all {
      <button on.click={works.follow(Plan(sample.drawing()))}>{sample.label}</button>
    }
    <div class="stage">
      <svg viewBox={view_box} role="img" aria-label="The building site"><picture.Still/></svg>
      <svg class="overlay" viewBox={view_box} aria-hidden="true"><picture.Moving/></svg>
    </div>
  </main>
}
