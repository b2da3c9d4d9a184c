// The backdrop. Like the rest of the picture, it's drawn with y pointing up, and has its colors in
// attributes so that a saved copy needs no style sheet.
import ./geometry { site_height, site_width }

// The picture shows a little more than the site, and a road in front of it.
pub const margin = 16
pub const road_depth = 56
pub const picture_width = site_width + 2 * margin
pub const picture_height = site_height + margin + road_depth
pub const picture_top = site_height + margin

const skyline = "M -16 0 V 52 h 44 v 26 h 30 v -38 h 26 v 58 l 18 16 l 18 -16 v -66 h 48 v 22 h 40"
  + " v -30 h 70 v 18 h 36 V 0 Z M 760 0 V 30 h 52 v 24 h 34 v -18 h 40 v 46 h 12 v 12 h 16 v -12"
  + " h 12 v -54 h 46 v 30 l 24 14 l 24 -14 v -16 h 34 v 70 h 46 v -52 h 68 V 0 Z"

pub view Scenery() {
  <defs>
    <linearGradient id="sky" x2="0" y2="1">
      <stop offset="0" stop-color="#fdf4e1"/>
      <stop offset="1" stop-color="#e0eff5"/>
    </linearGradient>
  </defs>
  <rect x={-margin} width={picture_width} height={picture_top} fill="url(#sky)"/>
  <Cloud x={70} y={540}/>
  <Cloud x={600} y={590}/>
  <Cloud x={1010} y={400}/>
  <path d={skyline} fill="#f1e7d2"/>
  <rect x={-margin} y={-road_depth} width={picture_width} height={road_depth} fill="#d9c7a3"/>
  <rect x={-margin} y="-7" width={picture_width} height="7" fill="#93b06e"/>
  <path
    d="M {-margin} -40 h {picture_width}"
    stroke="#e9dcbf"
    stroke-width="2"
    stroke-dasharray="22 18"
  />
}

view Cloud(x: Int, y: Int) {
  <path
    d="M {x} {y} a 13 13 0 0 0 4 25 a 22 22 0 0 0 41 9 a 17 17 0 0 0 29 -11 a 12 12 0 0 0 2 -23 Z"
    fill="white"
    opacity="0.7"
  />
}
