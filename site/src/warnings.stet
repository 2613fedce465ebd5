// What a punch would sound like, worked out before it's made.
import ./folding
import ./grid { Cell }
import ./napkin { Napkin }
import ./tuning { Tuning }

// A new note, and one that it would clash with.
pub data Clash { note: Cell, other: Cell }

fn Clash.is_upward(self) -> Bool { @note.y < @other.y }

fn any_clash(tuning: Tuning, notes: [Cell], others: [Cell]) -> Bool {
  claim result == any note in notes {
    any other in others { tuning.is_clash(note, other) }
  }

  notes.any(note => others.any(other => tuning.clashes(note, other)))
}

pub spec fn clashes_with_hole(napkin: Napkin, tuning: Tuning, spot: Cell) -> Bool {
  any cell in folding.layers(napkin.creases, spot) {
    any hole in napkin.holes() { tuning.is_clash(cell, hole) }
  }
}

pub spec fn clashes_with_itself(napkin: Napkin, tuning: Tuning, spot: Cell) -> Bool {
  any cell in folding.layers(napkin.creases, spot) {
    any other in folding.layers(napkin.creases, spot) { tuning.is_clash(cell, other) }
  }
}

// The spots where a punch would clash with a note that's already on the napkin.
fn clashing_spots(napkin: Napkin, tuning: Tuning) -> List<Cell> {
  // No clash goes unmarked, however deep in the stack its copy lies.
  claim every spot: Cell {
    if clashes_with_hole(napkin, tuning, spot) { result.has(spot) }
  }

  // Nor is there a false alarm.
  claim every spot in result { clashes_with_hole(napkin, tuning, spot) }

  holes = napkin.holes()
  folding.footprint(napkin.creases)
    .filter(spot => any_clash(tuning, folding.layers(napkin.creases, spot), holes))
}

// The spots whose copies would clash with one another, even on a napkin that has no holes.
fn self_clashing_spots(napkin: Napkin, tuning: Tuning) -> List<Cell> {
  claim every spot: Cell {
    if clashes_with_itself(napkin, tuning, spot) { result.has(spot) }
  }

  claim every spot in result { clashes_with_itself(napkin, tuning, spot) }

  folding.footprint(napkin.creases).filter(spot => {
    copies = folding.layers(napkin.creases, spot)
    any_clash(tuning, copies, copies)
  })
}

// A punch on a sour spot would clash with a note that's already there, and on a tart one only with
// its own copies.
pub data ShadedSpots { sour: List<Cell>, tart: List<Cell> }

// Just what the page draws. A warning would mean nothing on a spot that can't be punched.
pub fn shaded_spots(napkin: Napkin, tuning: Tuning) -> ShadedSpots {
  claim every spot: Cell {
    result.sour.has(spot)
      == (napkin.refusal(spot) is none and clashes_with_hole(napkin, tuning, spot))
  }

  claim every spot: Cell {
    result.tart.has(spot)
      == (napkin.refusal(spot) is none
        and clashes_with_itself(napkin, tuning, spot)
        and not clashes_with_hole(napkin, tuning, spot))
  }

  sour = clashing_spots(napkin, tuning).filter(spot => napkin.refusal(spot) is none)
  tart = self_clashing_spots(napkin, tuning)
    .filter(spot => napkin.refusal(spot) is none and not sour.has(spot))

  ShadedSpots { sour, tart }
}

// Whether the napkin has no spot left that could be punched without a clash.
pub fn is_all_shaded(napkin: Napkin, tuning: Tuning) -> Bool {
  claim result == every spot: Cell {
    if napkin.refusal(spot) returns none {
      clashes_with_hole(napkin, tuning, spot) or clashes_with_itself(napkin, tuning, spot)
    }
  }

  holes = napkin.holes()
  folding.footprint(napkin.creases).all(spot => {
    copies = folding.layers(napkin.creases, spot)
    napkin.refusal(spot) is not none
      or any_clash(tuning, copies, holes)
      or any_clash(tuning, copies, copies)
  })
}

fn clashes(tuning: Tuning, notes: [Cell], others: [Cell]) -> List<Clash> {
  claim every clash: Clash {
    result.has(clash)
      == (notes.has(clash.note)
        and others.has(clash.other)
        and tuning.is_clash(clash.note, clash.other))
  }

  notes.flat_map(note => {
    others.filter(other => tuning.clashes(note, other)).map(other => Clash { note, other })
  })
}

// The notes that a punch would make, and their clashes with old notes and with one another.
pub data Forecast { copies: List<Cell>, with_old: List<Clash>, with_own: List<Clash> }

pub spec fn has_pair(listed: [Clash], a: Cell, b: Cell) -> Bool {
  listed.has(Clash { note: a, other: b }) or listed.has(Clash { note: b, other: a })
}

pub fn forecast(napkin: Napkin, tuning: Tuning, spot: Cell) -> Forecast {
  spec layers = folding.layers(napkin.creases, spot)
  claim is_permutation(result.copies, layers)

  // No clash is missed, with a hole or with another copy.
  claim every cell in layers {
    every hole in napkin.holes() {
      if tuning.is_clash(cell, hole) { has_pair(result.with_old, cell, hole) }
    }
  }

  claim every cell in layers {
    every other in layers {
      if tuning.is_clash(cell, other) {
        has_pair(result.with_own, cell, other) or has_pair(result.with_old, cell, other)
      }
    }
  }

  // Nor is there a false alarm.
  claim every clash in result.with_old {
    layers.has(clash.note)
      and napkin.holes().has(clash.other)
      and tuning.is_clash(clash.note, clash.other)
  }

  claim every clash in result.with_own {
    layers.has(clash.note) and layers.has(clash.other) and tuning.is_clash(clash.note, clash.other)
  }

  // No pair is in both lists, or is listed from both of its ends.
  claim every clash in result.with_old {
    not result.with_old.has(Clash { note: clash.other, other: clash.note })
  }

  claim every clash in result.with_own {
    clash.note.y < clash.other.y and not has_pair(result.with_old, clash.note, clash.other)
  }

  copies = folding.layers(napkin.creases, spot).sorted_by(cell => (cell.x, cell.y))
  holes = napkin.holes()

  // A copy may go through an old hole, and its clashes mustn't count once for each.
  fresh = copies.filter(cell => not holes.has(cell))
  with_old = clashes(tuning, copies, holes)
    .filter(clash => clash.is_upward() or fresh.has(clash.note) or not copies.has(clash.other))
  with_own = clashes(tuning, fresh, fresh).filter(clash => clash.is_upward())

  // The claims follow once it's known just what each list holds.
  prove every cell: Cell { copies.has(cell) == layers.has(cell) }
  prove every cell: Cell {
    fresh.has(cell) == (layers.has(cell) and not holes.has(cell))
  }

  prove every clash: Clash {
    with_old.has(clash)
      == (layers.has(clash.note)
        and holes.has(clash.other)
        and tuning.is_clash(clash.note, clash.other)
        and (clash.is_upward() or not holes.has(clash.note) or not layers.has(clash.other)))
  }

  prove every clash: Clash {
    with_own.has(clash)
      == (fresh.has(clash.note)
        and fresh.has(clash.other)
        and tuning.is_clash(clash.note, clash.other)
        and clash.is_upward())
  }

  Forecast { copies, with_old, with_own }
}
