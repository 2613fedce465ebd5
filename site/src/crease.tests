test "an upright crease mirrors time, and a level one mirrors pitch" {
  expect Crease(:east, 8).carry(Cell(0, 3)) == Cell(15, 3)
  expect Crease(:west, -12).carry(Cell(13, 3)) == Cell(10, 3)
  expect Crease(:north, 2).carry(Cell(5, 1)) == Cell(5, 2)
  expect Crease(:south, -8).carry(Cell(5, 15)) == Cell(5, 0)
}

test "a diagonal crease trades time for pitch" {
  expect Crease(:south_east, 0).carry(Cell(2, 9)) == Cell(9, 2)
  expect Crease(:north_east, 4).carry(Cell(0, 1)) == Cell(2, 3)
}

test "cloth that isn't on the flap stays where it is" {
  expect Crease(:east, 8).carry(Cell(8, 3)) == Cell(8, 3)
  expect Crease(:south_east, 0).carry(Cell(4, 4)) == Cell(4, 4)
}
