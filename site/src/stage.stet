// The picture as a surface to draw on.
import ./artwork { Area, InkLine }
import ./geometry { Point, site_height, site_width }
import ./gesture { Gesture }
import ./pen
import ./picture
import ./scenery { margin, picture_height, picture_top, picture_width }
import ./sheets
import ./studio
import ./works

const view_box = "{-margin} {-picture_top} {picture_width} {picture_height}"

// The keyboard draws as one more pointer, with an id that no real one has.
const keyboard = -99
const key_step = 16

// The pen waits for a second step this short, so two in different directions make a slant.
const fine_key_step = 4

pub view Stage() {
  // Where the keyboard's pen is, once it has been used.
  var nib: Point? = none

  fn use_key(event: KeyEvent) {
    at = @nib else Point(site_width / 2, site_height / 2)
    if arrow(event.key) is some((across, up)) {
      step = if event.shift { fine_key_step } else { key_step }
      moved = Point(at.x + across * step, at.y + up * step)
      studio.drag(moved, keyboard)
      @nib = moved
    } else if event.key == " " {
      if not event.repeat { put_down_or_lift(at) }
      @nib = at
    } else {
      return
    }

    event.prevent_default()
  }

  <div class="stage" data-tool={studio.tool.name}>
    <svg
      viewBox={view_box}
      role="application"
      aria-label="The building site. Arrow keys move the pen, finely with Shift, and Space puts it down or lifts it."
      tabindex="0"
      on.keydown={use_key(event)}
      on.blur={
        @nib = none
        studio.interrupt()
      }
      on.pointerdown={
        @nib = none
        studio.interrupt_pointer(keyboard)
        if event.button == 0 { studio.press(point_at(event), event.id) }
      }
      on.pointermove={studio.drag(point_at(event), event.id)}
      on.pointerup={studio.release(event.id)}
      on.pointercancel={studio.lose_pointer(event.id)}
    >
      <picture.Still
        scaffold={works.standing}
        fills={works.plan.fills}
        picked_out={studio.picked_out}
      />
    </svg>
    <svg class="overlay" viewBox={view_box} aria-hidden="true">
      <picture.Moving/>
      if studio.gesture is some(gesture) { <Draft gesture={gesture}/> }
      if @nib is some(at) { <circle class="nib" cx={at.x} cy={-at.y} r="9"/> }
    </svg>
    if sheets.drawing.is_empty() and studio.gesture is none {
      <p class="invitation">
        <strong>"Draw something that could never stand."</strong>
        "A tipping tower, a floating word, a cow on the moon. The crew is on its way."
      </p>
    }
  </div>
}

table arrow(key: Str) -> (Int, Int)? {
  "ArrowLeft"  => (-1, 0)
  "ArrowRight" => (1, 0)
  "ArrowUp"    => (0, 1)
  "ArrowDown"  => (0, -1)
  else         => none
}

fn put_down_or_lift(at: Point) {
  if studio.gesture is none { studio.press(at, keyboard) } else { studio.release(keyboard) }
}

// The event is in pixels on the screen, and the picture may be drawn at any size.
fn point_at(event: PointerEvent) -> Point {
  scale = F64(picture_width) / event.width
  Point(
    (event.x * scale).round().to_int_clamped(-9999, 9999) - margin,
    picture_top - (event.y * scale).round().to_int_clamped(-9999, 9999),
  )
}

// A gesture isn't part of the drawing until it's finished, so it's shown faintly.
view Draft(gesture: Gesture) {
  live doomed = gesture.doomed()

  <g class="draft" transform="scale(1 -1)">
    if gesture is :inking(stroke) { <InkLine stroke={stroke}/> }
    if gesture is :marking(from, to) { <Area box={pen.area_between(from, to)}/> }
    for i in @doomed.strokes {
      <InkLine class="doomed" stroke={sheets.drawing.strokes[i]}/>
    }
    for i in @doomed.areas {
      <Area class="doomed" box={sheets.drawing.areas[i]}/>
    }
  </g>
}
