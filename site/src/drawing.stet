// What the doodler has put on the site: strokes of ink, and areas to keep clear.
import json { Json }
import ./geometry { Box, Gap, Point, Segment }

// Half the width of a stroke.
pub const pen_radius = 4

// `pale` is for a line of helium, and `fill` is for the inside of a closed shape.
pub table Ink | label: Str | color: Literal | pale: Literal | fill: Literal {
  blue        | "Blue"     | "#2f5fb3"      | "#6896e0"     | "#b5cdf2"
  red         | "Red"      | "#cf4440"      | "#ea7f7a"     | "#f7c3b8"
  green       | "Green"    | "#2f855a"      | "#56ad80"     | "#bce3c0"
  purple      | "Purple"   | "#7b4bb0"      | "#ab84d9"     | "#dac6f0"
  black       | "Black"    | "#33363f"      | "#858a96"     | "#e6e2d8"
}

pub Ink is Json

// The pen goes straight from each point to the next. A dot is the same point twice. A helium stroke
// is in the scaffolding's way like any other, but it weighs nothing and holds nothing up.
pub data Stroke is Json { ink: Ink, points: List<Point>, is_helium: Bool = false }
  where points.size >= 2

pub data Drawing { strokes: List<Stroke> = [], areas: List<Box> = [] }

// Sheets have always been saved with this name for their areas.
pub Drawing is Json { areas as "clearings" }

pub fn Drawing.is_empty(self) -> Bool { @strokes.is_empty() and @areas.is_empty() }

pub fn Drawing.ordinary_strokes(self) -> List<Stroke> {
  claim every stroke: Stroke {
    result.has(stroke) == (@strokes.has(stroke) and not stroke.is_helium)
  }

  claim if @strokes.all(stroke => not stroke.is_helium) { result == @strokes }

  @strokes.filter(stroke => not stroke.is_helium)
}

pub fn Drawing.is_over_area(self, point: Point) -> Bool {
  @areas.any(box => box.left <= point.x <= box.right and box.top <= point.y)
}

// The part of the stroke that ends at this point.
pub fn Stroke.segment(self, end: Int) -> Segment {
  require 1 <= end < @points.size

  Segment { from: @points[end - 1], to: @points[end] }
}

// Whether the line stays at least `gap` from the middle of the stroke, all the way along.
pub fn Stroke.keeps_from(self, line: Segment, gap: Gap) -> Bool {
  claim result == every end in 1..@points.size { line.keeps_from(@segment(end), gap) }

  // Most of a stroke is well to one side of the line, which is quick to see.
  (left, right) = (min(line.from.x, line.to.x) - gap, max(line.from.x, line.to.x) + gap)
  for end in 1..@points.size {
    (a, b) = (@points[end - 1].x, @points[end].x)
    if (a <= left and b <= left) or (a >= right and b >= right) { continue }
    if not line.keeps_from(@segment(end), gap) { return false }
  }

  true
}

// The same, for a line that starts just above the stroke.
pub fn Stroke.keeps_from_foot(self, line: Segment, gap: Gap) -> Bool {
  every end in 1..@points.size {
    line.keeps_from(@segment(end), gap) or line.starts_clear_of(@segment(end), gap)
  }
}

pub fn Stroke.keeps_out_of(self, box: Box, gap: Gap) -> Bool {
  every end in 1..@points.size { @segment(end).keeps_out_of(box, gap) }
}

pub fn Stroke.comes_near(self, point: Point, reach: Gap) -> Bool {
  any end in 1..@points.size { @segment(end).comes_near(point, reach) }
}
