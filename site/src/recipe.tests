import ./whims { Whim, indulge }

test "a recipe makes its napkin" {
  tune = parse("minor_180_e8_p9.2.3_u_se0") else panic("it's a recipe")
  expect tune.tuning == :minor and tune.tempo == 180
  expect tune.napkin.holes() == [Cell(6, 2), Cell(9, 2)]
  expect tune.napkin.dyes_at(Cell(6, 2)) == [:basil]
  expect tune.napkin.creases == [Crease(:south_east, 0)]
}

test "any tune reads back as it was written" (whims: List<Whim>, tuning: Tuning, tempo: Tempo) {
  var tune = Tune { tuning, tempo }
  for whim in whims { indulge(edit tune.napkin, whim) }
  expect parse(write(tune)) == tune
}

test "text that's damaged, or has a move that can't be made, is refused" {
  expect parse(each("", "major", "loud_240", "major_0", "major_240_", "major_240_x3")) is none
  move = each("e16", "p16.0.0", "p1.1", "p1.1.10", "p1.1.-1", "se0_p3.3.0", "e9223372036854775807")
  expect parse("major_240_{move}") is none
  expect parse("major_240" + "_u".repeat(max_moves + 1)) is none
}
