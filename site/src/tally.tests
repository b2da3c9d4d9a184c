import ./test_helpers/shapes { piece }

test "poles are counted by length, whichever way they lie" {
  pieces = [
    piece(:upright, 0, 0, 0, 96), piece(:ledger, 96, 32, 0, 32), piece(:upright, 32, 96, 32, 32),
    piece(:ledger, 0, 64, 32, 64), piece(:ledger, 0, 96, 96, 96), piece(:prop, 5, 0, 5, 96),
    piece(:ladder, 9, 0, 9, 32), piece(:ladder, 9, 32, 9, 64), piece(:jack, 7, 0, 7, 96),
    piece(:rope, 20, 0, 20, 64), piece(:rope, 20, 64, 20, 96),
  ]
  expect tally(pieces).map(line => line.count) == [3, 1, 1, 0, 0, 2, 1, 1, 2]
  expect meters_of_pole(pieces) == 24
}

expect tally([]).all(line => line.count == 0)
