// The guest's tune, with the steps that led to it, for Undo and Redo.
import extra/undo { History }
import ./napkin { Napkin }
import ./tuning { Tempo, Tuning }

pub data Tune { napkin: Napkin = Napkin(), tuning: Tuning = :major, tempo: Tempo = 240 }

// What a step did. Its name finishes the label of the Undo button.
pub type Deed = fold | unfold | punch | mend | tuning | tempo | napkin | special

data Step { tune: Tune, deed: Deed }

pub type Journal { now: Step, history: History<Step> }
  claim @history.max_steps > 0

pub fn Journal.new(take tune: Tune) -> Journal {
  Journal { now: Step { tune, deed: :napkin }, history: History<Step>.new() }
}

pub fn Journal.tune(self) -> Tune { @now.tune }
pub fn Journal.can_redo(self) -> Bool { @history.can_redo() }

pub fn Journal.undoable(self) -> Deed? {
  if @history.can_undo() { @now.deed } else { none }
}

pub fn Journal.record(edit self, deed: Deed, take tune: Tune) {
  if tune == @now.tune { return }

  // Sliding the tempo is one step, however many values it passes, and so is being served a special.
  is_same_step = deed is :tempo | :special and deed == @now.deed and not @history.can_redo()
  if not is_same_step { @history.record(@now) }
  @now = Step { tune, deed }
}

pub fn Journal.undo(edit self) { @history.undo(edit @now) }
pub fn Journal.redo(edit self) { @history.redo(edit @now) }

fn punched_and_undone(take journal: Journal, punched: Tune) -> Tune {
  journal.record(:punch, punched)
  journal.undo()
  journal.tune()
}

// Undo brings back the napkin as it was before the punch, with every earlier hole.
pub proof fn undo_restores(journal: Journal, punched: Tune) {
  require punched != journal.tune()
  claim punched_and_undone(journal, punched) == journal.tune()
}
