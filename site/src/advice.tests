import ./crease { Heading }
import ./facets
import ./pulling
import ./recipe
import ./whims { Whim, indulge }

// A slow model, which tries each two strings on each beat.
fn clashing_pairs(tuning: Tuning, copies: [Cell], holes: [Cell]) -> Int {
  var pairs = 0
  for low in grid.cloth().filter(cell => copies.has(cell) or holes.has(cell)) {
    for y in low.y + 1..grid.side {
      high = Cell(low.x, y)
      has_copy = copies.has(high) or (copies.has(low) and holes.has(high))
      if has_copy and tuning.clashes(low, high) { pairs += 1 }
    }
  }

  pairs
}

test "the sentence counts every layer and every clashing pair, and agrees with the shades" (
  whims: List<Whim>,
  tuning: Tuning,
) {
  var napkin = Napkin()
  for whim in whims { indulge(edit napkin, whim) }
  (holes, shaded) = (napkin.holes(), warnings.shaded_spots(napkin, tuning))
  for spot in folding.footprint(napkin.creases) {
    if napkin.refusal(spot) is not none { continue }
    copies = folding.layers(napkin.creases, spot)
    pairs = clashing_pairs(tuning, copies, holes)
    sentence = on_punching(napkin, tuning, spot)
    expect sentence.starts_with("{copies.size} layer")
    expect sentence.ends_with("nothing clashes.") == (pairs == 0)
    expect sentence.contains("so would {pairs - 1} more") == (pairs > 1)
    expect (shaded.sour.has(spot) or shaded.tart.has(spot)) == (pairs > 0)
  }
}

test "the thickest stack is forecast in full" {
  tune =
    recipe.parse_tune("major_240_p15.13.0_e8_e12_e14_e15_n8_n12_n14") else panic("it's a recipe")

  // Every beat gets G3, C4, D4, G4, A4, D5, E5 and A5, of which 8 pairs clash. On the last one, the
  // old F♯5 clashes with G3, C4, G4 and E5 too.
  expect on_punching(tune.napkin, :major, Cell(15, 15))
    == "128 layers here. G3 would clash with F♯5 on beat 16, and so would 131 more pairs."
}

// Halving soon makes a napkin that's narrow, thick or full, which whims alone seldom do.
fn worn(halvings: [Heading], whims: [Whim]) -> Napkin {
  var napkin = Napkin()
  for heading in halvings {
    if folding.halving(napkin.creases, heading) is some(next) { _ = napkin.fold(next) }
  }

  for whim in whims { indulge(edit napkin, whim) }
  napkin
}

fn gives_way(napkin: Napkin, heading: Heading) -> Bool {
  pulling.crease_for(napkin.creases, facets.direction(heading) * 500.0) is not none
}

test "whatever the sentence suggests can be done" (halvings: List<Heading>, whims: List<Whim>) {
  napkin = worn(halvings, whims)
  sentence = next_step(napkin, :major)
  has_room = folding.footprint(napkin.creases).any(spot => napkin.refusal(spot) is none)
  expect sentence.contains("nowhere left to punch") == not has_room
  expect not sentence.contains("fold it again") or Heading.all.any(way => gives_way(napkin, way))
  for way in Heading.all {
    pull = facets.direction(way) * 0.1
    expect on_folding(napkin, pull).starts_with("Pull further") == gives_way(napkin, way)
  }
}

test "the sentence says that all spots clash just when there are some, and all are shaded" (
  halvings: List<Heading>,
  whims: List<Whim>,
  tuning: Tuning,
) {
  napkin = worn(halvings, whims)
  spots = folding.footprint(napkin.creases).count(spot => napkin.refusal(spot) is none)
  shaded = warnings.shaded_spots(napkin, tuning)
  expect next_step(napkin, tuning).contains("all clash")
    == (0 < spots == shaded.sour.size + shaded.tart.size)
}

test "the sentence names all that a straight crease mirrors" (halvings: List<Heading>) {
  napkin = worn(halvings, [])
  before = napkin.creases
  for way in Heading.all.filter(heading => not heading.is_diagonal()) {
    pull = facets.direction(way) * 4.0
    next = pulling.crease_for(before, pull) else continue
    for (word, dx, dy) in [("time", 1, 0), ("pitch", 0, 1)] {
      // The crease runs between two cells that are next to each other in that dimension.
      is_mirrored = grid.cloth().any(cell => {
        other = Cell(cell.x + dx, cell.y + dy)
        other.is_cloth()
          and next.mirror(folding.landing(before, cell)) == folding.landing(before, other)
      })

      expect not is_mirrored or on_folding(napkin, pull).contains(word)
    }
  }
}
