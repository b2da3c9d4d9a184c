import ./test_helpers/shapes { drawing_of, in_helium, piece, stroke }

const left_leg = piece(:upright, 32, 0, 32, 64)
const right_leg = piece(:upright, 64, 0, 64, 64)
const ledger = piece(:ledger, 32, 32, 64, 32)
const ladder = piece(:ladder, 42, 0, 42, 32)
const deck = piece(:deck, 32, 32, 64, 32)
const tower: List<Piece> = [left_leg, right_leg, ledger, ladder, deck]

fn built(pieces: [Piece], drawing: Drawing = Drawing {}) -> Scaffold {
  var scaffold = Scaffold(drawing)
  scaffold.salvage(pieces)
  scaffold
}

test "each piece waits for its supports" {
  expect built(tower).pieces == tower
  expect not built([]).accepts(piece(:upright, 32, 32, 32, 64))
  expect not built([left_leg]).accepts(ledger)
  expect not built([left_leg, right_leg]).accepts(ladder)
  expect not built([left_leg, right_leg, ledger]).accepts(deck)
  dot = drawing_of([(48, 85), (48, 85)])
  expect not built(tower, dot).accepts(piece(:prop, 48, 64, 48, 80))
  expect built(tower, dot).accepts(piece(:prop, 48, 32, 48, 80))
}

test "a prop has to reach the ink, and not go into it" {
  scaffold = built([], drawing_of([(0, 50), (100, 50)]))
  expect [42, 43, 45, 46].map(y => scaffold.accepts(piece(:prop, 48, 0, 48, y)))
    == [false, true, true, false]
  expect not built([]).accepts(piece(:prop, 48, 0, 48, 45))
}

test "a ledger can only reach out over the air to the tip of a brace" {
  outrigger = piece(:ledger, 64, 32, 96, 32)
  expect not built(tower).accepts(outrigger)

  braced = built(tower + [piece(:brace, 64, 64, 96, 32)])
  expect not braced.accepts(piece(:upright, 96, 32, 96, 64))
  expect not braced.accepts(piece(:deck, 64, 32, 96, 32))
  expect braced.accepts(outrigger)
}

test "a deck needs a ladder or a walkway that really meets it" {
  scaffold = built(tower + [piece(:ledger, 32, 64, 64, 64)])
  expect not scaffold.accepts(piece(:deck, 32, 64, 64, 64))
  expect scaffold.accepts(piece(:ladder, 54, 32, 54, 64))
  expect not built(scaffold.pieces.filter(it => it != deck)).accepts(piece(:ladder, 54, 32, 54, 64))
}

test "no piece is put along another" {
  expect not built(tower).accepts(left_leg)
  expect not built(tower).accepts(piece(:upright, 32, 32, 32, 96))
  expect not built(tower).accepts(piece(:ledger, 64, 32, 32, 32))
  expect built(tower).accepts(piece(:upright, 32, 64, 32, 96))
}

test "a prop and a brace can't share a line, whichever came first" {
  dot = drawing_of([(76, 76), (76, 76)])
  (prop, brace) = (piece(:prop, 32, 32, 72, 72), piece(:brace, 32, 32, 64, 64))
  expect built(tower + [prop, brace], dot).pieces == tower + [prop]
  expect built(tower + [brace, prop], dot).pieces == tower + [brace]
}

test "a stroke through one leg takes down all that rested on it" {
  expect built(tower, drawing_of([(60, 50), (200, 50)])).pieces == [left_leg]
  expect built(tower, drawing_of([(69, 50), (200, 50)])).pieces == [left_leg]
  expect built(tower, drawing_of([(70, 50), (200, 50)])).pieces == tower
}

test "areas and fills are kept out of" {
  box = Box { left: 60, bottom: 40, right: 100, top: 100 }
  expect not Scaffold(Drawing { areas: [box] }).accepts(right_leg)
  expect not Scaffold(Drawing {}, fill_boxes: [box]).accepts(right_leg)
  expect Scaffold(Drawing { areas: [box] }, fill_boxes: [box]).accepts(left_leg)
}

test "the way to a deck goes up the ladder and along the walkway" {
  walkway = piece(:deck, 64, 32, 96, 32)
  scaffold =
    built(tower + [piece(:upright, 96, 0, 96, 32), piece(:ledger, 64, 32, 96, 32), walkway])
  expect scaffold.way_to(7) == [ladder, deck, walkway]
}

// A beam from 100 to 400, just off the ground, with a dot over its left end.
const beam = Drawing { strokes: [stroke([(100, 52), (400, 52)]), stroke([(150, 100), (150, 100)])] }

fn under_beam(x: Int) -> Piece { piece(:prop, x, 0, x, 47) }

test "nothing is fixed on ink that would fall, tip or sag" {
  on_ink = each(
    piece(:prop, 150, 57, 150, 95),
    piece(:jack, 150, 57, 150, 64),
    piece(:rope, 150, 0, 150, 54),
  )
  expect not built([], beam).accepts(on_ink)
  expect not built([under_beam(142)], beam).accepts(on_ink)
  expect not built([under_beam(246)], beam).accepts(on_ink)
  expect built([under_beam(242)], beam).accepts(on_ink)
  expect built([under_beam(142), under_beam(390)], beam).accepts(on_ink)
}

test "a foot is on top of the ink, and as close to it as a prop's tip" {
  scaffold = built([under_beam(242)], beam)
  expect [56, 57, 59, 60].map(y => scaffold.accepts(piece(:jack, 200, y, 200, 96)))
    == [false, true, true, false]
  expect not scaffold.accepts(piece(:jack, 200, 46, 200, 47))
  expect not scaffold.accepts(piece(:jack, 20, 0, 20, 32))
  expect not built([], drawing_of([(100, 0), (100, 200)])).accepts(piece(:jack, 106, 90, 106, 96))
}

test "two parts can't hold each other up" {
  hook = stroke([(150, 52), (190, 52), (190, 150), (150, 150)])
  drawing = Drawing { strokes: [hook, stroke([(140, 100), (170, 100)])] }
  props: List<Piece> = [piece(:prop, 158, 57, 158, 95), piece(:prop, 162, 105, 162, 145)]
  expect built(props + props, drawing).pieces == []
  expect built([under_beam(178)] + props, drawing).pieces.size == 3
}

const raft: List<Piece> = [
  under_beam(242), piece(:rope, 206, 0, 206, 54), piece(:jack, 192, 57, 192, 64),
  piece(:jack, 224, 57, 224, 64), piece(:ledger, 192, 64, 224, 64), piece(:rope, 206, 54, 206, 64),
  piece(:deck, 192, 64, 224, 64),
]

test "a deck on jacks is reached by one rope ladder to the ink, and another to its ledger" {
  expect built(raft, beam).way_to(6) == [raft[1], raft[5], raft[6]]
  missing = each(0..6)
  expect not built(raft.filter(it => it != raft[missing]), beam).pieces.has(raft[6])
}

test "a rope ladder passes in front of ink and fills, but not into an area" {
  (post, box) = (stroke([(100, 0), (100, 200)]), Box { left: 90, bottom: 40, right: 110, top: 60 })
  rope = piece(:rope, 100, 0, 100, 207)
  expect Scaffold(Drawing { strokes: [post] }, fill_boxes: [box]).accepts(rope)
  expect not Scaffold(Drawing { strokes: [post] }).accepts(piece(:rope, 100, 0, 100, 208))
  expect not Scaffold(Drawing { strokes: [post] }).accepts(piece(:rope, 100, 9, 100, 207))
  expect not Scaffold(Drawing { strokes: [post], areas: [box] }).accepts(rope)
}

test "helium is in a pole's way, and no prop holds it" {
  (dot, pole) = (stroke([(100, 52), (100, 52)]), piece(:upright, 100, 0, 100, 64))
  expect Scaffold(Drawing { strokes: [dot] }).accepts(under_beam(100))
  floating = Scaffold(Drawing { strokes: [in_helium(dot)] })
  expect not floating.accepts(under_beam(100)) and not floating.accepts(pole)
}

test "nothing is fixed on helium, even where it lies along firm ink" {
  on_top = each(piece(:jack, 200, 60, 200, 96), piece(:rope, 200, 0, 200, 60))
  stripe = stroke([(180, 55), (220, 55)])
  expect built([under_beam(242)], Drawing { strokes: beam.strokes + [stripe] }).accepts(on_top)
  drawing = Drawing { strokes: beam.strokes + [in_helium(stripe)] }
  expect not built([under_beam(242)], drawing).accepts(on_top)
}
