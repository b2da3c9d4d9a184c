// The report under the picture, and the buttons that boss the crew about.
import icons { Icon }
import ./sheets
import ./studio
import ./works { Pace }

pub view Report() {
  <div class="footnotes">
    if sheets.is_unreadable {
      <p class="alert warning" role="alert">"The saved drawing couldn't be read."</p>
    }
    <p class="report" role="status">{works.news}</p>
    <p class="muted">{studio.tool.hint}</p>
  </div>
}

pub view CrewPanel() {
  live planned = works.plan.scaffold.pieces.size

  <section class="crew">
    <h2>"The crew"</h2>
    <progress
      aria-label="Pieces fixed"
      max={max(@planned, 1)}
      value={works.standing.pieces.size}
    ></progress>
    <div class="segmented" role="group" aria-label="Pace">
      for pace in Pace.all {
        <button aria-pressed={works.pace == pace} on.click={works.set_pace(pace)}>
          {pace.label}
        </button>
      }
    </div>
    <div class="orders">
      <button disabled={works.progress == :done} on.click={works.finish()}>
        <Icon name={icons.skip_forward}/>"Finish now"
      </button>
      <button disabled={@planned == 0} on.click={works.start_over()}>
        <Icon name={icons.rotate_ccw}/>"Replay"
      </button>
    </div>
  </section>
}
