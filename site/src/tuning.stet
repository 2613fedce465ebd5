// The pitch of each of the harp's strings, and which of them clash.
import ./grid { Cell }

const note_names = ["C", "C♯", "D", "E♭", "E", "F", "F♯", "G", "A♭", "A", "B♭", "B"]

// A tempo counts beats a minute, and each column of the napkin is a beat.
pub const slowest = 100
pub const fastest = 420
pub type Tempo = Int where slowest <= it <= fastest

// `lowest` is the bottom string's pitch. Pitches count semitones as MIDI does, so middle C is 60.
pub table Tuning | label: Str            | lowest: Int {
  major          | "Sweet (major)"       | 55
  minor          | "Bitter (minor)"      | 57
  lydian         | "Sparkling (Lydian)"  | 53
  pentatonic     | "Mellow (pentatonic)" | 48
  hirajoshi      | "Smoky (hirajoshi)"   | 50
}

// The semitones from the lowest string to each note in its octave.
table scale(tuning: Tuning) -> List<Int> {
  :major      => [0, 2, 4, 5, 7, 9, 11]
  :minor      => [0, 2, 3, 5, 7, 8, 10]
  :lydian     => [0, 2, 4, 6, 7, 9, 11]
  :pentatonic => [0, 2, 4, 7, 9]
  :hirajoshi  => [0, 2, 3, 7, 8]
}

pub fn Tuning.pitch(self, row: Int) -> Int {
  steps = scale(self)
  @lowest + 12 * row.floor_div(steps.size) + steps[row.floor_mod(steps.size)]
}

pub fn Tuning.note_name(self, row: Int) -> Text {
  pitch = @pitch(row)
  "{note_names[pitch % 12]}{pitch / 12 - 1}"
}

pub fn Tuning.is_keynote(self, row: Int) -> Bool { row % scale(self).size == 0 }

// How many semitones a string is above the nearest keynote below it.
spec fn degree(tuning: Tuning, row: Int) -> Int { scale(tuning)[row.floor_mod(scale(tuning).size)] }

// Two notes clash if they share a beat and are a second, a tritone or a seventh apart, in whichever
// octaves.
pub spec fn Tuning.is_clash(self, a: Cell, b: Cell) -> Bool {
  a.x == b.x and (degree(self, a.y) - degree(self, b.y)).abs() is 1 | 2 | 6 | 10 | 11
}

pub fn Tuning.clashes(self, a: Cell, b: Cell) -> Bool {
  claim result == @is_clash(a, b)
  claim if result { a.x == b.x and a.y != b.y }

  a.x == b.x and (@pitch(a.y) - @pitch(b.y)).abs() % 12 is 1 | 2 | 6 | 10 | 11
}
