import ./crease { Crease }

test "a napkin with no holes has nothing to clash with" {
  expect clashing_spots(Napkin(), :major).is_empty()
  expect self_clashing_spots(Napkin(), :major).is_empty()
}

test "a spot is shaded even if only its most buried copy clashes" {
  var napkin = Napkin()
  napkin.punch(Cell(0, 0), :cherry)
  expect clashing_spots(napkin, :major) == [1, 6, 8, 13, 15].map(y => Cell(0, y))

  // Rows 8, 13 and 15 come down on rows 7, 2 and 0, and the first beat on the last.
  expect napkin.fold(Crease(:east, 8)) and napkin.fold(Crease(:south, -8))
  expect clashing_spots(napkin, :major) == [0, 1, 2, 6, 7].map(y => Cell(15, y))
}

test "copies on either side of a level crease can clash with each other" {
  var napkin = Napkin()
  expect napkin.fold(Crease(:south, -8))
  first_beat = self_clashing_spots(napkin, :major).filter(spot => spot.x == 0)
  expect first_beat == [Cell(0, 0), Cell(0, 1), Cell(0, 7)]
}
