const quarters = [Crease(:east, 8), Crease(:south, -8)]

test "a napkin in quarters has four layers on each of 64 spots" {
  expect layers(quarters, Cell(9, 2)) == [Cell(9, 2), Cell(6, 2), Cell(9, 13), Cell(6, 13)]
  expect layers(quarters, Cell(6, 2)).is_empty()
  expect footprint(quarters).size == 64
}

test "an uneven fold leaves some of the cloth single" {
  expect layers([Crease(:east, 3)], Cell(5, 0)) == [Cell(5, 0), Cell(0, 0)]
  expect layers([Crease(:east, 3)], Cell(6, 0)) == [Cell(6, 0)]
}

test "a long flap hangs over the edge, and can be punched there" {
  expect layers([Crease(:east, 12)], Cell(23, 4)) == [Cell(0, 4)]
  expect can_punch([Crease(:east, 12)], Cell(23, 4))
  expect not can_punch([Crease(:east, 12)], Cell(24, 4))
}

test "a halved cell can't be punched, wherever later folds take it" {
  triangle = Crease(:south_east, 0)
  expect not can_punch([triangle], Cell(2, 2))
  expect can_punch([triangle], Cell(13, 2))
  expect not can_punch([triangle, Crease(:east, 8)], Cell(13, 2))
}

test "a crease has to cross the cloth" {
  expect can_fold([], Crease(:east, 1)) and can_fold([], Crease(:east, 15))
  expect not can_fold([], Crease(:east, each(0, 16, 40)))
  expect not can_fold(quarters, Crease(:east, 8))
}

test "seven folds are the most" {
  hems = List.filled_by(7, i => Crease(:east, i + 1))
  expect can_fold(hems[..6], Crease(:north, 8))
  expect not can_fold(hems, Crease(:north, 8))
}

test "folding in half finds the middle of what's left" {
  expect halving([], :south_east) == Crease(:south_east, 0)
  expect halving(quarters, :east) == Crease(:east, 12)
  expect halving(quarters, :south_west) == Crease(:south_west, -16)
  expect halving([8, 12, 14, 15].map(offset => Crease(:east, offset)), :east) is none
}
