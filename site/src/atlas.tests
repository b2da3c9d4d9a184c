import random
import ./test_helpers/doodler { any_sweep }
import ./test_helpers/shapes { in_helium, stroke }

test "what's near a box is one part of each stroke there, even if it leaves and comes back" {
  loop_out: List<(Int, Int)> = [(70, 10), (10, 10), (10, 300), (20, 300), (20, 10), (70, 20)]
  far = stroke([(500, 500), (600, 500)])
  drawing = Drawing { strokes: [far, in_helium(stroke([(200, 10)] + loop_out + [(200, 20)]))] }
  near = Atlas(drawing).near(Box { left: 0, bottom: 0, right: 25, top: 25 })
  expect near.strokes == [in_helium(stroke(loop_out))]
}

test "no ink that comes into a box is left out of what's near it" (seed: u32, boxes: [Box; 8]) {
  var rng = random.new(seed), drawing = Drawing {}
  for _ in 0..8 {
    any_sweep(edit rng, drawing).gesture(drawing).apply(edit drawing)
  }

  atlas = Atlas(drawing)
  for box in boxes {
    (found, all) = (atlas.cropped(box), crop(drawing, box))
    expect Set.of(found.strokes) == Set.of(all.strokes) and found.areas == all.areas
  }
}

test "a cropped drawing has the stretches that come into the box, and no join between them" {
  zigzag =
    stroke([(0, 0), (40, 0), (60, 0), (60, 90), (70, 90), (80, 90), (80, 0), (200, 0), (300, 0)])
  cropped = crop(Drawing { strokes: [zigzag] }, Box { left: 50, bottom: 0, right: 100, top: 20 })
  expect cropped.strokes
    == [stroke([(40, 0), (60, 0), (60, 90)]), stroke([(80, 90), (80, 0), (200, 0)])]
}

test "a stretch of helium is still helium when it's cropped" {
  line = in_helium(stroke([(0, 0), (40, 0), (60, 0), (200, 0), (300, 0)]))
  cropped = crop(Drawing { strokes: [line] }, Box { left: 50, bottom: 0, right: 100, top: 20 })
  expect cropped.strokes == [in_helium(stroke([(40, 0), (60, 0), (200, 0)]))]
}
