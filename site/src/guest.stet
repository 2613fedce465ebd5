// What the guest has made, and the ways to change it.
import ./crease { Crease }
import ./grid { Cell }
import ./journal { Deed, Journal, Tune }
import ./napkin { Napkin }
import ./tuning { Tempo, Tuning }

var steps = Journal(Tune {})

pub live tune = @steps.tune()
pub live current = @tune.napkin
pub live tuning = @tune.tuning
pub live tempo = @tune.tempo
pub live holes = @current.holes()
pub live beat_length = 1m / @tempo
pub live undoable = @steps.undoable()
pub live can_redo = @steps.can_redo()

fn record(deed: Deed, next: Tune) { @steps.record(deed, next) }

fn change_napkin<E>(deed: Deed, change: fn(edit Napkin) fails E) fails E {
  var next = copy @tune
  change(edit next.napkin)
  record(deed, next)
}

pub fn fold(next: Crease) { change_napkin(:fold, it => _ = it.fold(next)) }
pub fn unfold() { change_napkin(:unfold, it => it.unfold()) }
pub fn open() { change_napkin(:unfold, it => it.open()) }
pub fn mend(index: Int) { change_napkin(:mend, it => it.mend(index)) }

// Returns false if the spot can't be punched.
pub fn punch(spot: Cell) -> Bool {
  change_napkin(:punch, it => it.punch(spot, it.next_dye())) catch _ { return false }
  true
}

pub fn start_afresh() { record(:napkin, Tune { ..@tune, napkin: Napkin() }) }
pub fn set_tuning(choice: Tuning) { record(:tuning, Tune { ..@tune, tuning: choice }) }
pub fn set_tempo(choice: Tempo) { record(:tempo, Tune { ..@tune, tempo: choice }) }

pub fn undo() { @steps.undo() }
pub fn redo() { @steps.redo() }
