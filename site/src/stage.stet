// The picture as a surface to draw on.
import ./artwork { Clearing, InkLine }
import ./geometry { Point }
import ./gesture { Gesture }
import ./pen
import ./picture
import ./scenery { margin, picture_height, picture_top, picture_width }
import ./studio
import ./works

const view_box = "{-margin} {-picture_top} {picture_width} {picture_height}"

pub view Stage() {
  <div class="stage" data-tool={studio.tool.name}>
    <svg
      viewBox={view_box}
      role="img"
      aria-label="The building site"
      on.pointerdown={if event.button == 0 { studio.press(point_at(event), event.id) }}
      on.pointermove={studio.drag(point_at(event), event.id)}
      on.pointerup={studio.release(event.id)}
      on.pointercancel={studio.lose_pointer(event.id)}
    >
      <picture.Still scaffold={works.standing} washes={works.plan.washes}/>
    </svg>
    <svg class="overlay" viewBox={view_box} aria-hidden="true">
      <picture.Moving/>
      if studio.gesture is some(gesture) { <Draft gesture={gesture}/> }
    </svg>
    if studio.drawing.is_empty() and studio.gesture is none {
      <p class="invitation">
        <strong>"Draw something that could never stand."</strong>
        "A tipping tower, a floating word, a cow on the moon. The crew is on its way."
      </p>
    }
  </div>
}

// The event is in pixels on the screen, and the picture may be drawn at any size.
fn point_at(event: PointerEvent) -> Point {
  scale = F64(picture_width) / event.width
  Point(
    (event.x * scale).round().to_int_clamped(-9999, 9999) - margin,
    picture_top - (event.y * scale).round().to_int_clamped(-9999, 9999),
  )
}

// A gesture isn't part of the drawing until it's finished, so it's shown faintly.
view Draft(gesture: Gesture) {
  live doomed = gesture.doomed()

  <g class="draft" transform="scale(1 -1)">
    if gesture is :inking(stroke) { <InkLine stroke={stroke}/> }
    if gesture is :marking(from, to) { <Clearing box={pen.clearing_between(from, to)}/> }
    for i in @doomed.strokes {
      <InkLine class="doomed" stroke={studio.drawing.strokes[i]}/>
    }
    for i in @doomed.clearings {
      <Clearing class="doomed" box={studio.drawing.clearings[i]}/>
    }
  </g>
}
