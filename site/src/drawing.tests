import ./test_helpers/shapes { in_helium, stroke }

test "a cropped drawing has the stretches that come into the box, and no join between them" {
  zigzag =
    stroke([(0, 0), (40, 0), (60, 0), (60, 90), (70, 90), (80, 90), (80, 0), (200, 0), (300, 0)])
  cropped = Drawing { strokes: [zigzag] }.cropped(Box { left: 50, bottom: 0, right: 100, top: 20 })
  expect cropped.strokes
    == [stroke([(40, 0), (60, 0), (60, 90)]), stroke([(80, 90), (80, 0), (200, 0)])]
}

test "a stretch of helium is still helium when it's cropped" {
  line = in_helium(stroke([(0, 0), (40, 0), (60, 0), (200, 0), (300, 0)]))
  cropped = Drawing { strokes: [line] }.cropped(Box { left: 50, bottom: 0, right: 100, top: 20 })
  expect cropped.strokes == [in_helium(stroke([(40, 0), (60, 0), (200, 0)]))]
}
