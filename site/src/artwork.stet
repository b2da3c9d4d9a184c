// Draws what the doodler made: ink, the washes inside it, and the areas to keep clear.
import ./drawing { Ink, Stroke, pen_radius }
import ./geometry { Box }
import ./silhouette { Wash }

pub view Washes(washes: [Wash]) {
  for ink in Ink.all {
    strips = washes.filter(wash => wash.ink == ink).map(wash => outline(wash.box))
    if not strips.is_empty() {
      <path class="wash" d={strips.join(" ")} fill={ink.wash}/>
    }
  }
}

fn outline(box: Box) -> Text {
  "M {box.left} {box.bottom} H {box.right} V {box.top} H {box.left} Z"
}

pub view InkLine(stroke: Stroke, ...polyline) {
  <polyline
    points={stroke.points.map(point => "{point.x},{point.y}").join(" ")}
    fill="none"
    stroke={stroke.ink.color}
    stroke-width={2 * pen_radius}
    stroke-linecap="round"
    stroke-linejoin="round"
    ...
  />
}

pub view Clearing(box: Box, ...g) {
  live width = box.right - box.left

  <g ...>
    <rect
      x={box.left}
      y={box.bottom}
      width={@width}
      height={box.top - box.bottom}
      fill="#f6c94522"
    />
    <path d={outline(box)} fill="none" stroke="#f2be22" stroke-width="2.5"/>
    <path d={outline(box)} fill="none" stroke="#4a4333" stroke-width="2.5" stroke-dasharray="6 7"/>
    if @width > 80 {
      <text
        transform="translate({box.left + @width / 2} {box.top - 15}) scale(1 -1)"
        text-anchor="middle"
        font-family="system-ui, sans-serif"
        font-size="10"
        font-weight="700"
        letter-spacing="0.6"
        fill="#7a6210"
      >
        "KEEP CLEAR"
      </text>
    }
  </g>
}
