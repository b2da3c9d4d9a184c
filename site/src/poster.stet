// The finished picture with its parts tally, as one SVG to look at and keep.
import browser
import icons { Icon }
import widgets/dialog
import ./markers { RedMark }
import ./parts { Miniature }
import ./picture { Lookouts, Still }
import ./plan { Plan }
import ./scenery { margin, picture_height, picture_top, picture_width, road_depth }
import ./tally { Line, meters_of_pole, tally }

const caption_height = 112
const line_width = 125

pub view PosterDialog(plan: Plan, on.close) {
  <dialog.Dialog class="poster-dialog" aria-label="The finished picture" on.close={on.close()}>
    <Poster plan={plan}/>
    <footer>
      <button on.click={on.close()}>"Close"</button>
      <button class="primary" autofocus on.click={download()}>
        <Icon name={icons.download}/>"Download SVG"
      </button>
    </footer>
  </dialog.Dialog>
}

// The file is a copy of what's on the screen, so the two can't differ.
fn download() {
  poster = document.query_selector(".poster") else return
  Files.download(
    File([XMLSerializer().serialize_to_string(poster)], "scaffolding.svg", type: "image/svg+xml")
  )
}

view Poster(plan: Plan) {
  live pieces = plan.scaffold.pieces

  <svg
    class="poster"
    viewBox="{-margin} {-picture_top} {picture_width} {picture_height + caption_height}"
    font-family="system-ui, sans-serif"
    role="img"
    aria-label="Your drawing in its scaffolding, with the parts tally"
  >
    <Still scaffold={plan.scaffold} fills={plan.fills}/>
    <g transform="scale(1 -1)">
      <Lookouts pieces={@pieces}/>
      for spot in plan.red_marks key spot { <RedMark at={spot}/> }
    </g>
    <g transform="translate({-margin} {road_depth})" fill="#33363f">
      <rect width={picture_width} height={caption_height} fill="#fffdf7"/>
      <text x="28" y="34" font-size="20" font-weight="800">"Scaffolding for Anything"</text>
      <text class="total" x={picture_width - 28} y="34" font-size="16" text-anchor="end">
        "{@pieces.size.with_noun("piece", "pieces")}, with {meters_of_pole(@pieces).with_commas()} m of pole"
      </text>
      for i, line in tally(@pieces) key i { <TallyLine line={line} x={28 + i * line_width}/> }
    </g>
  </svg>
}

view TallyLine(line: Line, x: Int) {
  <g class="line" transform="translate({x} 56)">
    <g transform="translate(20 18) scale(1.25)"><Miniature part={line.part}/></g>
    <text x="46" y="18" font-size="22" font-weight="700">{line.count.with_commas()}</text>
    <text x="46" y="36" font-size="13">{line.part.label}</text>
  </g>
}
