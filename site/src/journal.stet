// The guest's tune, with the steps that led to it, for Undo and Redo.
import extra/undo { History }
import ./napkin { Napkin }
import ./tuning { Tempo, Tuning }

pub data Tune { napkin: Napkin = Napkin(), tuning: Tuning = :major, tempo: Tempo = 240 }

// What a step did. Its name finishes the label of the Undo button.
pub type Deed = fold | unfold | punch | mend | tuning | tempo | napkin | special

data Step { tune: Tune, deed: Deed }

pub type Journal { now: Step, history: History<Step> }
  claim @history.max_steps == 1000

pub fn Journal.new(take tune: Tune) -> Journal {
  Journal { now: Step { tune, deed: :napkin }, history: History<Step>.new() }
}

pub fn Journal.tune(self) -> Tune { @now.tune }
pub fn Journal.can_redo(self) -> Bool { @history.can_redo() }

pub fn Journal.undoable(self) -> Deed? {
  if @history.can_undo() { @now.deed } else { none }
}

pub fn Journal.record(edit self, deed: Deed, take tune: Tune) {
  claim @tune() == tune
  claim if tune == old @tune() {
    identical(self, old self)
  } else {
    not @can_redo() and @now.deed == deed
  }

  if tune == @now.tune { return }

  // Sliding the tempo is one step, however many values it passes, and so is being served a special.
  is_same_step = deed is :tempo | :special and deed == @now.deed and not @history.can_redo()
  if not is_same_step { @history.record(@now) }
  @now = Step { tune, deed }
}

pub fn Journal.undo(edit self) { @history.undo(edit @now) }
pub fn Journal.redo(edit self) { @history.redo(edit @now) }

// A claim can't make a call that edits, so the rules below are about these copies.
fn recorded(take journal: Journal, deed: Deed, tune: Tune) -> Journal {
  journal.record(deed, tune)
  journal
}

fn undone(take journal: Journal) -> Journal {
  journal.undo()
  journal
}

fn redone(take journal: Journal) -> Journal {
  journal.redo()
  journal
}

// These two are none if there aren't that many steps.
spec fn rewound(journal: Journal, count: Size) -> Journal? {
  if count == 0 { return journal }
  if journal.undoable() is none { none } else { rewound(undone(journal), count - 1) }
}

spec fn replayed(journal: Journal, count: Size) -> Journal? {
  if count == 0 { return journal }
  nearly = try replayed(journal, count - 1)
  if nearly.can_redo() { redone(nearly) } else { none }
}

// Undo brings back the napkin as it was before a punch, with every earlier hole. So it does for any
// other step, unless that only carries on the one before it.
pub proof fn undo_restores(journal: Journal, deed: Deed, next: Tune) {
  require next != journal.tune()
  require deed is not :tempo | :special or deed != journal.now.deed or journal.can_redo()
  claim undone(recorded(journal, deed, next)).tune() == journal.tune()
  claim undone(recorded(journal, deed, next)).undoable() == journal.undoable()
}

// No later step swallows a punch, or changes what undoing it brings back.
pub proof fn undo_restores_after_a_detour(journal: Journal, deed: Deed, next: Tune) {
  require journal.undoable() == :punch and next != journal.tune()
  claim undone(undone(recorded(journal, deed, next))).tune() == undone(journal).tune()
}

// However far back the guest goes, as many Redos bring back the tune and all of its history.
pub proof fn redo_reverses_undo(journal: Journal, count: Size) {
  claim if rewound(journal, count) is some(earlier) {
    replayed(earlier, count) is some(again) and identical(again, journal)
  }

  if count > 0 { redo_reverses_undo(undone(journal), count - 1) }
}

pub proof fn undo_reverses_redo(journal: Journal) {
  require journal.can_redo()
  claim identical(undone(redone(journal)), journal)
}
