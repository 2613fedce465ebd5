import ./recipe
import ./whims { Whim, indulge }

// A slow model, which tries each two strings on each beat.
fn clashing_pairs(tuning: Tuning, copies: [Cell], holes: [Cell]) -> Int {
  var pairs = 0
  for low in grid.cloth().filter(cell => copies.has(cell) or holes.has(cell)) {
    for y in low.y + 1..grid.side {
      high = Cell(low.x, y)
      has_copy = copies.has(high) or (copies.has(low) and holes.has(high))
      if has_copy and tuning.clashes(low, high) { pairs += 1 }
    }
  }

  pairs
}

test "the sentence counts every layer and every clashing pair, and agrees with the shades" (
  whims: List<Whim>,
  tuning: Tuning,
) {
  var napkin = Napkin()
  for whim in whims { indulge(edit napkin, whim) }
  (holes, shaded) = (napkin.holes(), warnings.shaded_spots(napkin, tuning))
  for spot in folding.footprint(napkin.creases) {
    if napkin.refusal(spot) is not none { continue }
    copies = folding.layers(napkin.creases, spot)
    pairs = clashing_pairs(tuning, copies, holes)
    sentence = on_punching(napkin, tuning, spot)
    expect sentence.starts_with("{copies.size} layer")
    expect sentence.ends_with("nothing clashes.") == (pairs == 0)
    expect sentence.contains("so would {pairs - 1} more") == (pairs > 1)
    expect (shaded.sour.has(spot) or shaded.tart.has(spot)) == (pairs > 0)
  }
}

test "the thickest stack is forecast in full" {
  tune = recipe.parse("major_240_p15.13.0_e8_e12_e14_e15_n8_n12_n14") else panic("it's a recipe")

  // Every beat gets G3, C4, D4, G4, A4, D5, E5 and A5, of which 8 pairs clash. On the last one, the
  // old F♯5 clashes with G3, C4, G4 and E5 too.
  expect on_punching(tune.napkin, :major, Cell(15, 15))
    == "128 layers here. G3 would clash with F♯5 on beat 16, and so would 131 more pairs."
}
