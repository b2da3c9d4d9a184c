import random
import ./test_helpers/shapes { rectangle, stroke }

fn is_solid_at(strokes: [Stroke], x: Int, y: Int) -> Bool {
  Silhouette(strokes).is_solid(cell_at(Point(x, y)))
}

test "a closed shape is solid, even if it took several strokes" {
  cup = stroke([(100, 300), (100, 200), (200, 200), (200, 300)])
  lid = stroke([(90, 300), (210, 300)])
  expect is_solid_at([cup], 150, 200) and not is_solid_at([cup], 150, 250)
  expect is_solid_at([cup, lid], 150, 250) and not is_solid_at([cup, lid], 150, 150)
}

test "the ground closes a tower, but leaves a wide arch open" {
  expect is_solid_at([stroke([(100, 0), (100, 300), (300, 300), (300, 0)])], 200, 100)
  expect not is_solid_at([stroke([(100, 0), (100, 300), (400, 300), (400, 0)])], 200, 100)
}

test "a dot on the floor of a wide arch doesn't fill the arch in" {
  arch = stroke([(100, 0), (100, 300), (550, 300), (550, 0)])
  expect not is_solid_at([arch, stroke([(325, 10), (325, 0)])], 200, 100)
}

// Three things take up no more than 150 of the floor, which leaves over 256 under any of these.
test "an arch stays open whatever small things stand on its floor" (seed: u32) {
  var rng = random.new(seed)
  right = rng.between(530, 900)
  var strokes: List<Stroke> = [stroke([(100, 0), (100, 300), (right, 300), (right, 0)])]
  for _ in 0..3 {
    (x, width, top) = (rng.between(120, right - 60), rng.between(0, 36), rng.between(0, 200))
    post = stroke([(x, 0), (x + width, top)])
    tent = stroke([(x, 0), (x + width / 2, top), (x + width, 0)])
    strokes.push([post, tent, rectangle(x, 0, x + width, top)][rng.below(3)])
    expect not is_solid_at(strokes, 200, 250)
  }
}

test "a beast whose legs are far apart is still solid" {
  back = stroke([(100, 0), (100, 300), (600, 300), (600, 0)])
  belly = stroke([(180, 0), (180, 150), (520, 150), (520, 0)])
  expect is_solid_at([back, belly], 350, 250) and not is_solid_at([back, belly], 350, 100)
}

test "each closed shape is filled in the color of its own outline" {
  fills =
    Silhouette([rectangle(100, 100, 300, 300), rectangle(180, 180, 220, 220, ink: :red)]).fills()
  expect fills.filter(fill => fill.box.has(Point(200, 200))).all(fill => fill.ink == :red)
  expect fills.filter(fill => fill.box.has(Point(260, 200))).all(fill => fill.ink == :blue)
  expect fills.any(fill => fill.box.has(Point(200, 200)))
  expect fills.any(fill => fill.box.has(Point(260, 200)))
}

test "a shape with two inks round it takes the one there's more of" {
  wall = stroke([(100, 100), (100, 200)], ink: :black)
  fills =
    Silhouette([wall, stroke([(100, 100), (200, 100), (200, 200), (100, 200)], ink: :red)]).fills()
  expect not fills.is_empty() and fills.all(fill => fill.ink == :red)
}

test "a fill meets its outline, and never shows outside it" {
  fills = Silhouette([rectangle(101, 102, 203, 200)]).fills()
  outer = Box { left: 97, bottom: 98, right: 207, top: 204 }
  expect fills.all(fill => outer.has(Point(fill.box.left, fill.box.bottom)))
  expect fills.all(fill => outer.has(Point(fill.box.right, fill.box.top)))
  for corner in [Point(105, 106), Point(199, 196)] {
    expect fills.any(fill => fill.box.has(corner))
  }
}

test "a line round the very edge of the site fills all of it" {
  frame = rectangle(0, 0, site_width, site_height)
  expect is_solid_at([frame], 500, 300)
  expect Silhouette([frame]).fills().size == grid_height - 2
}
