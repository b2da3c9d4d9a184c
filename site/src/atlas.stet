// Finds the ink that's near a place, without going through all the rest. Use `near` to judge a
// piece, and `cropped` to search for one.
import ./drawing { Drawing, Stroke }
import ./geometry { Box, Point, bay_size, columns, levels }

// The site is cut into squares the size of a bay, each of which can have a list of what's in it.
pub const square_count = (columns + 1) * (levels + 1)

pub fn square_at(point: Point) -> Int { point.y / bay_size * (columns + 1) + point.x / bay_size }

pub fn each_square_of(box: Box, visit: fn(Int)) {
  for level in box.bottom / bay_size..=box.top / bay_size {
    for column in box.left / bay_size..=box.right / bay_size {
      visit(level * (columns + 1) + column)
    }
  }
}

// Part of a stroke. Each field is an index: of the stroke, and of two of its points.
data Passage { stroke: Int, first: Int, last: Int }

pub type Atlas { drawing: Drawing, squares: List<List<Passage>> }

pub fn Atlas.new(take drawing: Drawing) -> Atlas {
  var squares = List<List<Passage>>.filled(square_count, [])
  for i, stroke in drawing.strokes {
    for end in 1..stroke.points.size {
      step = Passage { stroke: i, first: end - 1, last: end }
      box = Box.around(stroke.points[end - 1], stroke.points[end])
      each_square_of(box, square => join(edit squares[square], step))
    }
  }

  Atlas { drawing, squares }
}

// Each stroke has one passage in a list, which runs from its first point there to its last.
fn join(edit passages: List<Passage>, more: Passage) {
  i = passages.find_last_where(it => it.stroke == more.stroke) else return passages.push(more)
  edit passage = passages[i]
  (passage.first, passage.last) = (min(passage.first, more.first), max(passage.last, more.last))
}

// The drawing without most of the ink that stays out of the box. No stroke is cut in two, so a rule
// says just the same about what's in the box as it would with the whole drawing.
pub fn Atlas.near(self, box: Box) -> Drawing {
  var passages = List<Passage>()
  each_square_of(box, square => for passage in @squares[square] { join(edit passages, passage) })
  strokes = passages.map(it => {
    stroke = @drawing.strokes[it.stroke]
    Stroke {
      ink: stroke.ink,
      points: stroke.points[it.first..=it.last],
      is_helium: stroke.is_helium,
    }
  })

  Drawing { strokes, areas: @drawing.areas }
}

// Just the stretches of ink that come into the box. It takes longer than `near`, which pays when
// there are many pieces to try there. A stroke that leaves and comes back is cut in two, so a
// search may miss a foot that only the whole stroke would hold.
pub fn Atlas.cropped(self, box: Box) -> Drawing { crop(@near(box), box) }

fn crop(drawing: Drawing, box: Box) -> Drawing {
  var strokes = List<Stroke>()
  for stroke in drawing.strokes {
    var start = 0
    for end in 1..=stroke.points.size {
      if end < stroke.points.size and comes_into(box, stroke.points[end - 1], stroke.points[end]) {
        continue
      }

      if end - start >= 2 {
        strokes.push(Stroke { ..stroke, points: stroke.points[start..end] })
      }

      start = end
    }
  }

  Drawing { strokes, areas: drawing.areas }
}

fn comes_into(box: Box, a: Point, b: Point) -> Bool {
  (a.x >= box.left or b.x >= box.left)
    and (a.x <= box.right or b.x <= box.right)
    and (a.y >= box.bottom or b.y >= box.bottom)
    and (a.y <= box.top or b.y <= box.top)
}
