// The guest's tune, with the steps that led to it, for Undo and Redo.
import extra/undo { History }
import ./dinner { Tune }
import ./napkin { Napkin }

// What a step did. Its `noun` finishes the label of the Undo button.
pub table Deed | noun: Str {
  fold         | "fold"
  unfold       | "unfold"
  punch        | "punch"
  mend         | "mend"
  tuning       | "tuning"
  tempo        | "tempo"
  napkin       | "napkin"
  link         | "napkin"
  special      | "special"
  reclaim      | "napkin"
}

pub fn Deed.swaps_napkin(self) -> Bool { self is :napkin | :link | :special | :reclaim }

// A napkin from a link or a special is only borrowed, until the guest folds, punches or mends it.
// Meanwhile their own tune is `set_aside`. One that they reclaim is theirs at once.
data Step { tune: Tune, deed: Deed, set_aside: Tune? = none }

fn Step.own(self) -> Tune { @set_aside else @tune }

fn Step.replaces(self, before: Step) -> Tune? {
  is_swap = before.set_aside is not none or @deed.swaps_napkin()
  if is_swap and @own() != before.own() { before.own() } else { none }
}

pub type Journal { now: Step, history: History<Step> }
  claim @history.max_steps == 1000

pub fn Journal.new(take tune: Tune) -> Journal {
  Journal { now: Step { tune, deed: :napkin }, history: History<Step>.new() }
}

pub fn Journal.tune(self) -> Tune { @now.tune }
pub fn Journal.own(self) -> Tune { @now.own() }
pub fn Journal.is_borrowed(self) -> Bool { @now.set_aside is not none }
pub fn Journal.can_redo(self) -> Bool { @history.can_redo() }

// The tune that's set aside, unless its napkin is blank and so isn't worth coming back to.
pub fn Journal.waiting(self) -> Tune? {
  if @now.set_aside is some(own) and own.napkin != Napkin() { own } else { none }
}

// What should be there at the guest's next visit.
pub fn Journal.to_save(self) -> Tune {
  claim if @own().napkin != Napkin() { result == @own() }

  @waiting() else @now.tune
}

pub fn Journal.undoable(self) -> Deed? {
  if @history.can_undo() { @now.deed } else { none }
}

// Returns the guest's own tune, if the step puts another napkin in its place.
pub fn Journal.record(edit self, deed: Deed, take tune: Tune) -> ignorable Tune? {
  spec is_change = (old tune) != old @tune() or (deed == :reclaim and old @is_borrowed())
  claim @tune() == tune
  claim if is_change { not @can_redo() and @now.deed == deed } else { identical(self, old self) }

  // The guest's handiwork is always saved, and so is any other change to their own napkin.
  spec was_own = old @now.set_aside is none
  claim if is_change and deed is not :link | :special {
    if was_own or deed is :fold | :punch | :mend | :reclaim {
      @now.set_aside is none and @to_save() == tune
    }
  }

  claim result == lost(old self, self, deed)

  if tune == @now.tune and not (deed == :reclaim and @is_borrowed()) { return none }
  set_aside: Tune? = match deed {
    :fold | :punch | :mend | :reclaim => none
    :link | :special => @now.set_aside else @now.tune
    :unfold | :tuning | :tempo | :napkin => @now.set_aside
  }

  // Sliding the tempo is one step, however many values it passes, and so is being served a special.
  is_same_step = deed is :tempo | :special and deed == @now.deed and not @history.can_redo()
  before = replace(edit @now, Step { tune, deed, set_aside })
  replaced = @now.replaces(before)
  if not is_same_step { @history.record(before) }
  replaced
}

// Returns the guest's own tune if they had just reclaimed it, and it's now gone. Undoing any other
// step takes away only that step's work.
pub fn Journal.undo(edit self) -> ignorable Tune? {
  claim result == if old @undoable() == :reclaim { lost(old self, self, :reclaim) } else { none }

  reclaimed: Tune? = if @now.deed == :reclaim { @own() } else { none }
  @history.undo(edit @now)
  if reclaimed == @own() { none } else { reclaimed }
}

// Returns the guest's own tune, if the step puts another napkin in its place.
pub fn Journal.redo(edit self) -> ignorable Tune? {
  claim result == lost(old self, self, @now.deed)

  before = copy @now
  @history.redo(edit @now)
  @now.replaces(before)
}

// The guest loses their tune if it's no longer theirs, unless they've only been working on it.
pub spec fn lost(before: Journal, after: Journal, deed: Deed) -> Tune? {
  is_work = not before.is_borrowed() and deed is :fold | :unfold | :punch | :mend | :tuning | :tempo
  if is_work or after.own() == before.own() { none } else { before.own() }
}

// A claim can't make a call that edits, so the rules below are about these copies.
fn recorded(take journal: Journal, deed: Deed, tune: Tune) -> Journal {
  journal.record(deed, tune)
  journal
}

fn undone(take journal: Journal) -> Journal {
  journal.undo()
  journal
}

fn redone(take journal: Journal) -> Journal {
  journal.redo()
  journal
}

// These two are none if there aren't that many steps.
spec fn rewound(journal: Journal, count: Size) -> Journal? {
  if count == 0 { return journal }
  if journal.undoable() is none { none } else { rewound(undone(journal), count - 1) }
}

spec fn replayed(journal: Journal, count: Size) -> Journal? {
  if count == 0 { return journal }
  nearly = try replayed(journal, count - 1)
  if nearly.can_redo() { redone(nearly) } else { none }
}

// Undo brings back the napkin as it was before a punch, with every earlier hole. So it does for any
// other step, unless that only carries on the one before it.
pub proof fn undo_restores(journal: Journal, deed: Deed, next: Tune) {
  require next != journal.tune()
  require deed is not :tempo | :special or deed != journal.now.deed or journal.can_redo()
  claim undone(recorded(journal, deed, next)).tune() == journal.tune()
  claim undone(recorded(journal, deed, next)).to_save() == journal.to_save()
  claim undone(recorded(journal, deed, next)).undoable() == journal.undoable()
}

// No later step swallows a punch, or changes what undoing it brings back.
pub proof fn undo_restores_after_a_detour(journal: Journal, deed: Deed, next: Tune) {
  require journal.undoable() == :punch and next != journal.tune()
  claim undone(undone(recorded(journal, deed, next))).tune() == undone(journal).tune()
}

// However far back the guest goes, as many Redos bring back the tune and all of its history.
pub proof fn redo_reverses_undo(journal: Journal, count: Size) {
  claim if rewound(journal, count) is some(earlier) {
    replayed(earlier, count) is some(again) and identical(again, journal)
  }

  if count > 0 { redo_reverses_undo(undone(journal), count - 1) }
}

pub proof fn undo_reverses_redo(journal: Journal) {
  require journal.can_redo()
  claim identical(undone(redone(journal)), journal)
}

spec fn recorded_all(journal: Journal, steps: [(Deed, Tune)]) -> Journal {
  (deed, tune) = steps.last() else return journal
  recorded(recorded_all(journal, steps[..steps.size - 1]), deed, tune)
}

// However many other napkins the guest listens to, and however they play them, their own is saved.
pub proof fn listening_loses_nothing(journal: Journal, steps: [(Deed, Tune)]) {
  require journal.now.set_aside is none and journal.tune().napkin != Napkin()
  require steps.size > 0 and steps[0].0 is :link | :special and steps[0].1 != journal.tune()
  require every step in steps { step.0 is not :fold | :punch | :mend | :reclaim }
  claim recorded_all(journal, steps).now.set_aside == journal.tune()
  claim recorded_all(journal, steps).to_save() == journal.tune()

  if steps.size > 1 { listening_loses_nothing(journal, steps[..steps.size - 1]) }
}
