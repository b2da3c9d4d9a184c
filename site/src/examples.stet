// Drawings to start from.
import math { tau }
import ./drawing { Drawing, Ink, Stroke }
import ./geometry { Point }
import ./pen

pub table Example | label: Str {
  whale           | "Whale in midair"
  tower           | "Leaning tower"
  word            | "Floating word"
  teapot          | "Tea for a giant"
  boat            | "Boat at sea"
}

pub fn Example.drawing(self) -> Drawing {
  match self {
    :whale => whale()
    :tower => tower()
    :word => word()
    :teapot => teapot()
    :boat => boat()
  }
}

fn whale() -> Drawing {
  body = curve(:blue, [
    (240, 385), (262, 455), (345, 503), (465, 510), (585, 476), (690, 428), (770, 422), (815, 462),
    (815, 462), (778, 500), (772, 552), (772, 552), (825, 538), (858, 505), (858, 505), (905, 522),
    (958, 505), (958, 505), (922, 462), (868, 444), (868, 444), (835, 378), (750, 326), (620, 298),
    (470, 290), (335, 302), (262, 335), (240, 385),
  ])
  Drawing {
    strokes: [
      body,
      curve(:blue, [(243, 368), (300, 356), (370, 358), (412, 384)]),
      curve(:blue, [(490, 372), (520, 336), (580, 326), (580, 326), (566, 356), (545, 378)]),
      ring(:black, 392, 428, 4),
      curve(:blue, [(400, 511), (398, 556), (384, 580), (364, 572)]),
      curve(:blue, [(400, 511), (404, 564), (420, 592), (440, 584)]),
    ],
    areas: [pen.area_between(Point(460, 0), Point(660, 80))],
  }
}

fn tower() -> Drawing {
  var strokes: List<Stroke> = [
    lines(:black, [(0, -51), (0, 470), (150, 470), (150, 35)].map(lean)),
    lines(:red, [(25, 470), (25, 530), (125, 530), (125, 470)].map(lean)),
    lines(:red, [(75, 530), (75, 590), (125, 572), (75, 556)].map(lean)),
  ]
  for height in 110..470 by 90 {
    strokes.push(lines(:black, [(-8, height), (158, height)].map(lean)))
    for x in [24, 64, 104] {
      window = [
        (x, height),
        (x, height + 42),
        (x + 11, height + 56),
        (x + 22, height + 42),
        (x + 22, height),
      ]
      strokes.push(lines(:blue, window.map(lean)))
    }
  }

  Drawing { strokes }
}

// Tips a point of the upright tower over to the right.
fn lean(point: (Int, Int)) -> (Int, Int) {
  (x, y) = point
  (330 + (x * 87 + y * 50) / 100, 44 + (y * 87 - x * 50) / 100)
}

fn word() -> Drawing {
  Drawing {
    strokes: [
      lines(:red, [(130, 240), (138, 420), (236, 426)]),
      lines(:red, [(134, 336), (210, 340)]),
      lines(:purple, [(316, 490), (308, 310), (410, 304)]),
      ring(:green, 556, 400, 76),
      lines(:blue, [(690, 290), (766, 476), (826, 284)]),
      lines(:blue, [(716, 352), (805, 350)]),
      lines(:red, [(890, 530), (1040, 510)]),
      lines(:red, [(965, 520), (944, 344)]),
    ],
    areas: [pen.area_between(Point(490, 0), Point(620, 80))],
  }
}

fn teapot() -> Drawing {
  Drawing {
    strokes: [
      ring(:green, 470, 400, 112),
      curve(:green, [(372, 456), (318, 490), (274, 448), (296, 386), (360, 376)]),
      curve(:green, [
        (578, 428), (650, 430), (730, 398), (730, 398), (724, 376), (724, 376), (640, 372),
        (558, 332),
      ]),
      curve(:green, [(432, 505), (490, 474), (556, 471)]),
      ring(:red, 506, 522, 16),
      curve(:blue, [(730, 388), (776, 350), (800, 270), (806, 192)]),
      curve(:red, [
        (736, 186), (736, 186), (880, 196), (880, 196), (866, 130), (814, 100), (758, 122),
        (736, 186),
      ]),
      curve(:red, [(878, 178), (914, 176), (910, 140), (864, 128)]),
    ],
  }
}

// The sea goes right across the site, so whatever is above it has to be propped from the ink.
fn boat() -> Drawing {
  Drawing {
    strokes: [
      curve(:blue, List.filled_by(19, i => (64 * i, if i % 2 == 0 { 108 } else { 122 }))),
      lines(:red, [(368, 200), (424, 116), (652, 116), (718, 200), (368, 200)]),
      lines(:black, [(528, 200), (528, 470)]),
      lines(:purple, [(528, 440), (692, 250), (528, 250)]),
      lines(:purple, [(528, 400), (448, 250), (528, 250)]),
      lines(:green, [(528, 470), (528, 500), (580, 485), (528, 470)]),
      ring(:red, 976, 500, 52),
      curve(:black, [(168, 432), (190, 438), (208, 416), (208, 416), (226, 438), (248, 432)]),
    ],
  }
}

fn lines(ink: Ink, corners: [(Int, Int)]) -> Stroke {
  var stroke = pen.start(ink, Point(corners[0].0, corners[0].1))
  for (x, y) in corners { pen.draw_to(edit stroke, Point(x, y)) }
  stroke
}

fn ring(ink: Ink, x: Int, y: Int, radius: Int) -> Stroke {
  sides = max(radius / 2, 8)
  lines(ink, List.filled_by(sides + 1, i => {
    angle = tau * F64(i) / F64(sides)
    (x + rounded(F64(radius) * angle.cos()), y + rounded(F64(radius) * angle.sin()))
  }))
}

// A smooth line through the points. One that's given twice is a corner.
fn curve(ink: Ink, points: [(Int, Int)]) -> Stroke {
  var stroke = pen.start(ink, Point(points[0].0, points[0].1))
  for i in 1..points.size {
    (a, b, c, d) =
      (points[max(i - 2, 0)], points[i - 1], points[i], points[min(i + 1, points.size - 1)])
    if b == c { continue }
    for step in 1..8 {
      t = F64(step) / 8.0
      pen.follow(edit stroke, Point(spline(a.0, b.0, c.0, d.0, t), spline(a.1, b.1, c.1, d.1, t)))
    }

    pen.draw_to(edit stroke, Point(c.0, c.1))
  }

  stroke
}

// A Catmull-Rom spline, which goes from b to c as t goes from 0 to 1.
fn spline(a: Int, b: Int, c: Int, d: Int, t: F64) -> Int {
  cubic = F64(3 * (b - c) + d - a)
  square = F64(2 * a - 5 * b + 4 * c - d)
  b + rounded(t * (F64(c - a) + t * (square + t * cubic)) / 2.0)
}

fn rounded(value: F64) -> Int { value.round().to_int_clamped() }
