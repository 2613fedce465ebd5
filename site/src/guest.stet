// What the guest has made, and the ways to change it.
import ./crease { Crease }
import ./grid { Cell }
import ./napkin { Napkin }
import ./tuning { Tempo, Tuning }

pub var current = Napkin()
pub var tuning = Tuning.major
pub var tempo: Tempo = 240

pub live holes = @current.holes()
pub live beat_length = 1m / @tempo

pub fn fold(next: Crease) { _ = @current.fold(next) }
pub fn unfold() { @current.unfold() }
pub fn open() { @current.open() }

// Returns false if the spot can't be punched.
pub fn punch(spot: Cell) -> Bool {
  @current.punch(spot, @current.next_dye()) catch _ { return false }
  true
}

pub fn set_tuning(choice: Tuning) { @tuning = choice }
pub fn set_tempo(choice: Tempo) { @tempo = choice }
