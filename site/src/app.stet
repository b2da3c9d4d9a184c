import ./artwork { Clearing, InkLine, Washes }
import ./parts { Pieces }
import ./planner { Plan }
import ./samples { Sample }
import ./scenery { Scenery, margin, picture_height, picture_top, picture_width }

var plan = Plan(Sample.whale.drawing())

view Page() {
  live drawing = @plan.scaffold.drawing

  <main>
    for sample in Sample.all {
      <button on.click={@plan = Plan(sample.drawing())}>{sample.label}</button>
    }
    <svg
      viewBox="{-margin} {-picture_top} {picture_width} {picture_height}"
      role="img"
      aria-label="The building site"
    >
      <g transform="scale(1 -1)">
        <Scenery/>
        for i, box in @drawing.clearings key i { <Clearing class="clearing" box={box}/> }
        <Washes washes={@plan.washes}/>
        <Pieces pieces={@plan.scaffold.pieces}/>
        for i, stroke in @drawing.strokes key i { <InkLine class="ink" stroke={stroke}/> }
      </g>
    </svg>
  </main>
}
