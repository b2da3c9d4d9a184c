// Draws what the doodler made: ink, the fills inside it, and the areas to keep clear.
import ./drawing { Ink, Stroke, pen_radius }
import ./geometry { Box }
import ./silhouette { Fill }

pub view Fills(fills: [Fill]) {
  for ink in Ink.all {
    strips = fills.filter(fill => fill.ink == ink).map(fill => outline(fill.box))
    if not strips.is_empty() {
      <path class="wash" d={strips.join(" ")} fill={ink.fill}/>
    }
  }
}

fn outline(box: Box) -> Text {
  "M {box.left} {box.bottom} H {box.right} V {box.top} H {box.left} Z"
}

pub view InkLine(stroke: Stroke, ...polyline) {
  <polyline
    points={stroke.points.map(point => "{point.x},{point.y}").join(" ")}
    fill="none"
    stroke={if stroke.is_helium { stroke.ink.pale } else { stroke.ink.color }}
    stroke-width={2 * pen_radius}
    stroke-linecap="round"
    stroke-linejoin="round"
    ...
  />
}

pub view Area(box: Box, ...g) {
  live width = box.right - box.left

  <g ...>
    <rect
      x={box.left}
      y={box.bottom}
      width={@width}
      height={box.top - box.bottom}
      fill="#f6c94522"
    />
    <path d={outline(box)} fill="none" stroke="#f2be22" stroke-width="2.5"/>
    <path d={outline(box)} fill="none" stroke="#4a4333" stroke-width="2.5" stroke-dasharray="6 7"/>
    if box.bottom == 0 and @width > 80 and box.top > 40 { <Ducks x={box.left + @width / 2}/> }
    if @width > 80 {
      <text
        transform="translate({box.left + @width / 2} {box.top - 15}) scale(1 -1)"
        text-anchor="middle"
        font-family="system-ui, sans-serif"
        font-size="10"
        font-weight="700"
        letter-spacing="0.6"
        fill="#7a6210"
      >
        "KEEP CLEAR"
      </text>
    }
  </g>
}

// Somebody has to be using the way that's kept clear.
view Ducks(x: Int) {
  <g transform="translate({x + 18} 0)"><Duck color="white"/></g>
  for behind in 0..3 {
    <g transform="translate({x + 2 - 11 * behind} 0) scale(0.55)"><Duck color="#ffdf4d"/></g>
  }
}

view Duck(color: Literal) {
  <path
    d="M 0 0.5 h 2.5 M 0 0.5 v 3 M 7 12.5 h 3.5"
    stroke="#e8801f"
    stroke-width="1.6"
    stroke-linecap="round"
  />
  <path
    d="M -8 10 q 1 -7 8 -7 q 8 0 6 7.5 a 3.2 3.2 0 1 1 -4 0 q -4 -3 -10 -0.5 Z"
    fill={color}
    stroke="#8f8468"
    stroke-width="0.8"
  />
  <circle cx="5" cy="13.5" r="0.7" fill="#33363f"/>
}
