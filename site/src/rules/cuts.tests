const cuts = Cuts { level: 1600, split: 5 }

test "the cuts make two top pieces and a base" {
  expect cuts.area(:left) == Area { x: 0, y: 0, width: 2600, height: 1600 }
  expect cuts.area(:right) == Area { x: 2600, y: 0, width: 4160, height: 1600 }
  expect cuts.area(:base) == Area { x: 0, y: 1600, width: 6760, height: 1520 }
}

test "swapping slides the top pieces past each other, and leaves the base" {
  expect Piece.all.map(piece => cuts.shift(piece, :printed)) == [0, 0, 0]
  expect Piece.all.map(piece => cuts.shift(piece, :swapped)) == [0, 4160, -2600]
  expect cuts.column_over(0, :swapped) == 5
  expect cuts.column_under(0, :swapped) == 8
}
