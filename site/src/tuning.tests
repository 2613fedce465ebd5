fn strings(tuning: Tuning) -> Text {
  List.filled_by(grid.side, row => tuning.note_name(row)).join(" ")
}

fn clashing_with(tuning: Tuning, row: Int) -> Text {
  others = grid.cloth().filter(cell => tuning.clashes(Cell(3, row), cell))
  others.map(cell => tuning.note_name(cell.y)).join(" ")
}

test "each tuning strings the harp with its scale" {
  expect strings(:major) == "G3 A3 B3 C4 D4 E4 F♯4 G4 A4 B4 C5 D5 E5 F♯5 G5 A5"
  expect strings(:minor) == "A3 B3 C4 D4 E4 F4 G4 A4 B4 C5 D5 E5 F5 G5 A5 B5"
  expect strings(:lydian) == "F3 G3 A3 B3 C4 D4 E4 F4 G4 A4 B4 C5 D5 E5 F5 G5"
  expect strings(:pentatonic) == "C3 D3 E3 G3 A3 C4 D4 E4 G4 A4 C5 D5 E5 G5 A5 C6"
  expect strings(:hirajoshi) == "D3 E3 F3 A3 B♭3 D4 E4 F4 A4 B♭4 D5 E5 F5 A5 B♭5 D6"
}

test "seconds, tritones and sevenths clash, and only on the same beat" {
  expect clashing_with(:major, 0) == "A3 F♯4 A4 F♯5 A5"
  expect clashing_with(:major, 3) == "B3 D4 F♯4 B4 D5 F♯5"
  expect clashing_with(:pentatonic, 1) == "C3 E3 C4 E4 C5 E5 C6"
}
