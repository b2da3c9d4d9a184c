// The small signs on the picture that say what the crew has found and done.
import ./geometry { Point }

// An overhang whose prop is on its way. The arrow hangs from it, and shows it wanting to fall.
pub view Overhang(at: Point) {
  <g class="overhang" transform="translate({at.x} {at.y})">
    <path
      d="M -4 -5 l 4 -4 l 4 4 m -8 -6 l 4 -4 l 4 4"
      fill="none"
      stroke="#e8501f"
      stroke-width="2"
      stroke-linecap="round"
    />
  </g>
}

pub view RedMark(at: Point) {
  <g class="weak-spot" transform="translate({at.x} {at.y - 12})">
    <path
      d="M 0 9 L 10 -8 H -10 Z"
      fill="#d81e1e"
      stroke="white"
      stroke-width="1.5"
      stroke-linejoin="round"
    />
    <path d="M 0 3 v -4 m 0 -3.5 v -0.1" stroke="white" stroke-width="2" stroke-linecap="round"/>
  </g>
}

// All that's left of a piece that has been taken down.
pub view Dust(at: Point) {
  <circle class="dust" cx={at.x} cy={at.y} r="11" fill="#d8cdb6"/>
}
