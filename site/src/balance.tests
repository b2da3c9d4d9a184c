import ./drawing { Stroke }
import ./silhouette { Silhouette, cell_at }
import ./test_helpers/shapes { rectangle, stroke }

fn balance_of(strokes: [Stroke]) -> Balance { Balance(Frozen.of(Bodies(Silhouette(strokes)))) }

fn overhang_xs(balance: Balance) -> List<Int> { balance.overhangs().map(cell => center_of(cell).x) }

test "a block, a flagpole and a short shelf on a wall stand by themselves" {
  expect balance_of([rectangle(100, 0, 200, 400)]).overhangs().is_empty()
  expect balance_of([stroke([(100, 0), (103, 200), (99, 400)])]).overhangs().is_empty()
  shelf = stroke([(200, 300), (250, 300)])
  expect balance_of([rectangle(100, 0, 200, 400), shelf]).overhangs().is_empty()
}

test "a long shelf sags from two bays out" {
  xs = overhang_xs(balance_of([rectangle(100, 0, 200, 400), stroke([(200, 300), (400, 300)])]))
  expect xs.min() == 266 and xs.max() == 402
}

test "a shelf gives way only from three bays out" {
  wall = rectangle(100, 0, 200, 400)
  expect balance_of([wall, stroke([(200, 300), (290, 300)])]).red_marks() == []
  expect balance_of([wall, stroke([(200, 300), (320, 300)])]).red_marks() == [Point(298, 298)]
}

test "a thin tower that leans a little still tips, toward the side that it leans" {
  xs = overhang_xs(balance_of([stroke([(100, 0), (150, 400)])]))
  expect not xs.is_empty() and xs.all(x => x > 125)
}

test "a tipping tower is marked where it wants a prop, and not at its center of mass" {
  spots = balance_of([stroke([(100, 0), (200, 400)])]).red_marks()
  expect not spots.is_empty() and spots.all(spot => spot.x > 160)
}

test "a body whose weight is all at one edge is still marked when it tips that way" {
  var balance = balance_of([stroke([(310, 630), (310, 120), (430, 120)])])
  balance.hold([cell_at(Point(360, 118))])
  expect balance.red_marks() == [Point(310, 118)]
}

test "a floating block is steady only once it's held on both sides" {
  var balance = balance_of([rectangle(100, 200, 160, 260)])
  expect overhang_xs(balance).min() == 98 and overhang_xs(balance).max() == 162
  balance.hold([cell_at(Point(110, 198))])
  expect not overhang_xs(balance).is_empty() and overhang_xs(balance).all(x => x > 130)
  balance.hold([cell_at(Point(150, 198))])
  expect balance.overhangs().is_empty()
}

test "holding one body does nothing for another" {
  var balance = balance_of([stroke([(100, 200), (100, 260)]), stroke([(130, 200), (130, 260)])])
  expect balance.red_marks().size == 2
  balance.hold([cell_at(Point(100, 198))])
  expect balance.red_marks().map(spot => spot.x) == [130]
}

test "what's drawn inside a solid shape is part of it" {
  window = rectangle(130, 200, 170, 240)
  expect balance_of([rectangle(100, 0, 200, 400), window]).overhangs().is_empty()
}
