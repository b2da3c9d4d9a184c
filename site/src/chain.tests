import ./jobs { Job }
import ./test_helpers/shapes { piece }

const way: List<Piece> = [
  piece(:ladder, 74, 0, 74, 32), piece(:deck, 64, 32, 96, 32), piece(:deck, 96, 32, 128, 32),
]

test "a chain has one worker on the ground and one on each deck" {
  spots = workers(Gang { column: 2, way, reach: 3.0 }).map(worker => (worker.at.x, worker.at.y))
  expect spots == [(112.0, 35.5), (80.0, 35.5), (80.0, 0.0)]
  expect workers(Gang { column: 2 }).is_empty()
}

test "between two lifts, a worker is on the ladder" {
  expect workers(Gang { column: 2, way, reach: 1.5 })[0].at.x == 74.0
}

test "the next piece is with the leader, the one after is on its way, and the rest are in the van" {
  jobs = List.filled_by(3, i => Job { piece: piece(:upright, i, 0, i, 32), column: 2, way })
  found = loads(Gang { column: 2, jobs, way, reach: 3.0, beat: 1.0 })
  expect found.map(load => load.piece) == [jobs[0].piece, jobs[1].piece]
  expect found.map(load => (load.at.x, load.at.y)) == [(112.0, 51.5), (86.0, 16.0)]
}

test "one lookout watches two props on the same bay" {
  props = [piece(:prop, 70, 64, 70, 80), piece(:prop, 90, 64, 90, 80)]
  expect lookouts(way + props).map(worker => worker.at.x) == [80.0]
}

test "a chain goes up rope ladders no more than a lift apart, and steps off onto the deck" {
  ropes: List<Piece> = [
    piece(:rope, 70, 0, 70, 84), piece(:rope, 70, 84, 70, 96), piece(:deck, 64, 96, 96, 96),
  ]
  spots = workers(Gang { column: 2, way: ropes, reach: 5.0 }).map(it => (it.at.x, it.at.y))
  expect spots == [(80.0, 99.5), (70.0, 84.0), (70.0, 56.0), (70.0, 28.0), (80.0, 0.0)]
}
