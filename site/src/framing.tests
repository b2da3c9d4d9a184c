import ./bays { Routes, free_bays }
import ./drawing { Drawing }
import ./geometry { Box }
import ./tally { tally }
import ./test_helpers/shapes { drawing_of, piece }
import ./test_helpers/sketches { built_columns }

fn reach(edit scaffold: Scaffold, column: Int, level: Int) {
  free = free_bays(scaffold)
  build(edit scaffold, Routes(free, built_bays(scaffold)).path_to(Bay { column, level }), free)
}

test "a tower of five lifts takes the longest poles that fit, with its joints staggered" {
  var scaffold = Scaffold(Drawing {})
  reach(edit scaffold, 2, 4)
  expect scaffold.pieces.filter(it => it.kind == :upright) == [
    piece(:upright, 64, 0, 64, 96), piece(:upright, 96, 0, 96, 64),
    piece(:upright, 96, 64, 96, 160), piece(:upright, 64, 96, 64, 160),
  ]
  expect tally(scaffold.pieces).map(line => line.count) == [2, 2, 5, 5, 4, 4, 0, 0, 0]
}

test "building a path again adds nothing" {
  var scaffold = Scaffold(Drawing {})
  reach(edit scaffold, 2, 4)
  before = copy scaffold.pieces
  reach(edit scaffold, 2, 4)
  expect scaffold.pieces == before
}

test "an area gets a bridge with a pier at each end" {
  var scaffold = Scaffold(Drawing { areas: [Box { left: 166, bottom: 0, right: 346, top: 90 }] })
  reach(edit scaffold, 7, 6)
  expect built_columns(scaffold, 0) == [4, 11]
  expect built_columns(scaffold, 3) == [4, 5, 6, 7, 8, 9, 10, 11]
  expect built_columns(scaffold, 6) == [7]
}

test "with no ground on the far side, a bridge stops where it's needed" {
  var scaffold = Scaffold(Drawing { areas: [Box { left: 6, bottom: 0, right: 346, top: 90 }] })
  reach(edit scaffold, 7, 3)
  expect built_columns(scaffold, 3) == [7, 8, 9, 10, 11]
}

test "the inside of a cup is reached over its rim" {
  var scaffold = Scaffold(drawing_of([(112, 200), (112, 80), (240, 80), (240, 200)]))
  reach(edit scaffold, 5, 4)
  expect built_bays(scaffold).has(Bay { column: 5, level: 4 })
  expect scaffold.pieces.has(piece(:deck, 160, 128, 192, 128))
    or scaffold.pieces.has(piece(:deck, 192, 128, 160, 128))
}

test "towers within a pole's length are joined by walkways" {
  var scaffold = Scaffold(Drawing {})
  for column in [2, 6, 11] { reach(edit scaffold, column, 4) }
  before = scaffold.pieces.size
  add_walkways(edit scaffold, free_bays(scaffold))
  expect scaffold.pieces[before..] == [
    piece(:ledger, 96, 96, 192, 96), piece(:deck, 96, 96, 128, 96),
    piece(:deck, 128, 96, 160, 96), piece(:deck, 160, 96, 192, 96),
  ]
}

test "no walkway is begun where the top of a lower tower is in its ledger's way" {
  var scaffold = Scaffold(Drawing {})
  for (column, level) in [(2, 4), (6, 4), (5, 2)] { reach(edit scaffold, column, level) }
  before = scaffold.pieces.size
  add_walkways(edit scaffold, free_bays(scaffold))
  expect scaffold.pieces.size == before
}
