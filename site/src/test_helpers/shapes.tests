// Short ways to write pieces and drawings in tests.
import ../drawing { Drawing, Ink, Stroke }
import ../geometry { Point }
import ../piece { Kind, Piece }

pub fn piece(kind: Kind, x1: Int, y1: Int, x2: Int, y2: Int) -> Piece {
  Piece { kind, from: Point(x1, y1), to: Point(x2, y2) }
}

pub fn stroke(corners: [(Int, Int)], ink: Ink = :blue) -> Stroke {
  Stroke { ink, points: corners.map(((x, y)) => Point(x, y)) }
}

pub fn drawing_of(corners: [(Int, Int)]) -> Drawing { Drawing { strokes: [stroke(corners)] } }

pub fn rectangle(left: Int, bottom: Int, right: Int, top: Int, ink: Ink = :blue) -> Stroke {
  stroke([(left, bottom), (left, top), (right, top), (right, bottom), (left, bottom)], ink: ink)
}

pub fn in_helium(line: Stroke) -> Stroke { Stroke { ..line, is_helium: true } }
