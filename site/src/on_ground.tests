import ./geometry { Point }
import ./silhouette { cell_at }

test "a spot's neighbors are the spots up to a bay away, in any direction" {
  points = [(102, 102), (134, 102), (138, 102), (78, 122), (78, 126), (102, 134), (102, 138)]
  spots = points.map(((x, y)) => cell_at(Point(x, y)))
  expect near_first(spots) == [spots[0], spots[1], spots[3], spots[5]]
}
