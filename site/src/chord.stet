// What the harp plays on one beat.
import ./grid { Cell }
import ./tuning { Tuning }

pub data Chord { notes: List<Cell>, pitches: List<Int> }

pub fn on_beat(holes: [Cell], tuning: Tuning, column: Int) -> Chord {
  // Each hole of that column sounds as often as it's listed, and no other does.
  claim every cell: Cell {
    result.notes.count(note => note == cell)
      == if cell.x == column { holes.count(hole => hole == cell) } else { 0 }
  }

  // Each is played on the string of its row.
  claim result.pitches.size == result.notes.size
  claim every i, note in result.notes { result.pitches[i] == tuning.pitch(note.y) }

  notes = holes.filter(hole => hole.x == column)
  Chord { notes, pitches: notes.map(note => tuning.pitch(note.y)) }
}
