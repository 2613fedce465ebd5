// What a punch would sound like, worked out before it's made.
import ./folding
import ./grid { Cell }
import ./napkin { Napkin }
import ./tuning { Tuning }

// A new note, and one that it would clash with.
pub data Clash { note: Cell, other: Cell }

fn any_clash(tuning: Tuning, notes: [Cell], others: [Cell]) -> Bool {
  notes.any(note => others.any(other => tuning.clashes(note, other)))
}

// The spots to shade, because a punch there would clash with a note that's already on the napkin.
pub fn clashing_spots(napkin: Napkin, tuning: Tuning) -> List<Cell> {
  // No clash goes unmarked, however deep in the stack its copy lies.
  claim every spot in folding.footprint(napkin.creases) {
    every cell in folding.layers(napkin.creases, spot) {
      every hole in napkin.holes() {
        if tuning.clashes(cell, hole) { result.has(spot) }
      }
    }
  }

  // Nor is there a false alarm.
  claim every spot in result {
    any cell in folding.layers(napkin.creases, spot) {
      any hole in napkin.holes() { tuning.clashes(cell, hole) }
    }
  }

  holes = napkin.holes()
  folding.footprint(napkin.creases)
    .filter(spot => any_clash(tuning, folding.layers(napkin.creases, spot), holes))
}

// The spots whose copies would clash with one another, even on a napkin that has no holes.
pub fn self_clashing_spots(napkin: Napkin, tuning: Tuning) -> List<Cell> {
  folding.footprint(napkin.creases).filter(spot => {
    copies = folding.layers(napkin.creases, spot)
    any_clash(tuning, copies, copies)
  })
}

fn clashes(tuning: Tuning, notes: [Cell], others: [Cell]) -> List<Clash> {
  notes.flat_map(note => {
    others.filter(other => tuning.clashes(note, other)).map(other => Clash { note, other })
  })
}

// The notes that a punch would make, and their clashes with old notes and with one another.
pub data Forecast { copies: List<Cell>, with_old: List<Clash>, with_own: List<Clash> }

pub fn forecast(napkin: Napkin, tuning: Tuning, spot: Cell) -> Forecast {
  copies = folding.layers(napkin.creases, spot).sorted_by(cell => (cell.x, cell.y))
  Forecast {
    copies,
    with_old: clashes(tuning, copies, napkin.holes()),
    with_own: clashes(tuning, copies, copies).filter(clash => clash.note.y < clash.other.y),
  }
}
