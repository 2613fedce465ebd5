fn halved() -> Napkin {
  var napkin = Napkin()
  _ = napkin.fold(Crease(:east, 8))
  napkin
}

test "a punch goes through both layers, and its holes outlast the fold" {
  var napkin = halved()
  napkin.punch(Cell(10, 4), :cherry)
  napkin.open()
  expect napkin.holes() == [Cell(5, 4), Cell(10, 4)]
}

test "mending a punch keeps a hole that another punch shares" {
  var napkin = Napkin()
  napkin.punch(Cell(5, 4), :cherry)
  expect napkin.fold(Crease(:east, 8))
  napkin.punch(Cell(10, 4), :basil)
  expect napkin.holes() == [Cell(5, 4), Cell(10, 4)]

  (index, left) = each((1, [Cell(5, 4)].list()), (0, [Cell(5, 4), Cell(10, 4)].list()))
  napkin.mend(index)
  expect napkin.holes() == left
}

test "a punch is refused off the cloth, through old holes and on a diagonal crease" {
  var napkin = halved()
  expect napkin.punch(Cell(2, 4), :cherry) fails :no_cloth
  napkin.punch(Cell(10, 4), :cherry)
  expect napkin.punch(Cell(10, 4), :basil) fails :already_punched
  expect napkin.fold(Crease(:south_east, 0))
  expect napkin.punch(Cell(12, 12), :basil) fails :on_crease
}

test "a mended family's dye is the next to be used" {
  var napkin = Napkin()
  for x in 0..10 { napkin.punch(Cell(x, 0), napkin.next_dye()) }
  expect napkin.families.map(family => family.dye) == Dye.all
  napkin.mend(3)
  expect napkin.next_dye() == :basil
}
