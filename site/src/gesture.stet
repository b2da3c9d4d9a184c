// One press, drag and release of a tool, and what it does to the drawing.
import ./drawing { Drawing, Ink, Stroke, pen_radius }
import ./geometry { Point, Segment }
import ./pen
import ./plan { Plan }

const eraser_radius = 8

pub table Tool | label: Str   | hint: Str {
  pen          | "Draw"       | "Draw anywhere in the sky."
  area         | "Keep clear" | "Drag out an area where no pole may go."
  eraser       | "Rub out"    | "Touch a stroke or a marked area to remove it."
}

// The indexes of the strokes and the areas that the eraser has been over.
pub data Rubbed { strokes: Set<Int> = Set(), areas: Set<Int> = Set() }

pub type Gesture =
  | inking(Stroke)
  | marking(from: Point, to: Point)
  | rubbing(at: Point, rubbed: Rubbed)

spec fn Gesture.is_helium(self) -> Bool { self is :inking(stroke) and stroke.is_helium }

pub fn Gesture.new(
  tool: Tool,
  ink: Ink,
  point: Point,
  drawing: Drawing,
  is_helium: Bool = false,
) -> Gesture {
  claim result.is_helium() == (tool == :pen and is_helium)

  match tool {
    :pen => :inking(pen.start(ink, point, is_helium: is_helium))
    :area => :marking(point, point)
    :eraser => :rubbing(point, rub(Rubbed {}, point, point, drawing))
  }
}

pub fn Gesture.move_to(edit self, point: Point, drawing: Drawing) {
  claim @is_helium() == old @is_helium()

  match edit self {
    :inking(stroke) => pen.follow(edit stroke, point)
    :marking(_, to) => to = point
    :rubbing(at, rubbed) => (rubbed, at) = (rub(rubbed, at, point, drawing), point)
  }
}

fn rub(take rubbed: Rubbed, from: Point, to: Point, drawing: Drawing) -> Rubbed {
  var sweep = pen.start(:black, from)
  pen.draw_to(edit sweep, to)
  for point in sweep.points {
    dab = Segment { from: point, to: point }
    for i, stroke in drawing.strokes {
      if not stroke.keeps_from(dab, pen_radius + eraser_radius) { rubbed.strokes.add(i) }
    }

    for i, box in drawing.areas {
      if not dab.keeps_out_of(box, eraser_radius) { rubbed.areas.add(i) }
    }
  }

  rubbed
}

// What would go if the eraser were lifted now. Ink comes first, so that a stroke can be rubbed out
// of an area without losing the area too.
pub fn Gesture.doomed(self) -> Rubbed {
  :rubbing(_, rubbed) = self else return Rubbed {}
  if rubbed.strokes.is_empty() { rubbed } else { Rubbed { strokes: rubbed.strokes } }
}

pub fn Gesture.apply(self, edit drawing: Drawing) {
  // A new stroke is helium just if it was begun so, and no stroke that's there already is altered.
  claim if self is :inking(_) {
    drawing.strokes.size == old drawing.strokes.size + 1
      and drawing.strokes[..old drawing.strokes.size] == old drawing.strokes
      and drawing.strokes[old drawing.strokes.size].is_helium == @is_helium()
  } else {
    every stroke in drawing.strokes { (old drawing.strokes).has(stroke) }
  }

  match self {
    :inking(stroke) => {
      finished = pen.finish(stroke, drawing)
      drawing.strokes.push(finished)
    }
    :marking(from, to) => drawing.areas.push_unique(pen.area_between(from, to))
    :rubbing(_, _) => {
      doomed = @doomed()
      for i in reverse doomed.strokes.keys().sorted() { drawing.strokes.remove(i) }
      for i in reverse doomed.areas.keys().sorted() { drawing.areas.remove(i) }
    }
  }
}

// The plan for the drawing as this gesture leaves it, or none if the drawing is unchanged.
pub fn Gesture.revise(self, plan: Plan) -> Plan? {
  // A change only brings more red marks if neither way of planning would leave fewer.
  claim if result is some(next) and next.red_marks.size > plan.red_marks.size {
    next.red_marks.size <= Plan(next.scaffold.drawing).red_marks.size
      and next.red_marks.size
        <= Plan(next.scaffold.drawing, earlier: plan.scaffold.pieces).red_marks.size
  }

  // Otherwise, and in a tie, rubbing out plans afresh and the other tools extend what's there.
  claim if result is some(next) {
    earlier = if self is :rubbing(_, _) { [] } else { plan.scaffold.pieces }
    first_choice = Plan(next.scaffold.drawing, earlier: earlier)
    next == first_choice
      or max(next.red_marks.size, plan.red_marks.size) < first_choice.red_marks.size
  }

  var changed = copy plan.scaffold.drawing
  @apply(edit changed)
  if changed == plan.scaffold.drawing { return none }

  // Scaffolding that held something that has gone isn't wanted, so rubbing out plans afresh.
  (is_afresh, pieces) = (self is :rubbing(_, _), plan.scaffold.pieces)
  usual = Plan(changed, earlier: if is_afresh { [] } else { pieces })
  if usual.red_marks.size <= plan.red_marks.size or pieces.is_empty() { return usual }

  // One prop can be in the way of another, so either way of planning may reach what the other
  // can't.
  other = Plan(changed, earlier: if is_afresh { pieces } else { [] })
  if other.red_marks.size < usual.red_marks.size { other } else { usual }
}
