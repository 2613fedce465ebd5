// The guest's dinner, with the steps that led to it, for Undo and Redo.
import extra/undo { History }
import ./deed { Deed }
import ./dinner { CourseId, Dinner }

// The dinner that a step left on show, and the course that it was about. If that dinner is only
// borrowed, the guest's own is `set_aside`.
data Step { dinner: Dinner, deed: Deed, course: CourseId, set_aside: Dinner? = none }

fn Step.own(self) -> Dinner { @set_aside else @dinner }

// The guest's own dinner, if this step puts another in its place.
fn Step.displaced(self, before: Step) -> Dinner? {
  may_displace = before.set_aside is not none or @deed.replaces_dinner
  if may_displace and @own() != before.own() { before.own() } else { none }
}

pub type Journal { now: Step, history: History<Step> }
  claim @history.max_steps == 1000

pub fn Journal.new(take dinner: Dinner) -> Journal {
  Journal { now: Step { dinner, deed: :fresh, course: 0 }, history: History<Step>.new() }
}

pub fn Journal.dinner(self) -> Dinner { @now.dinner }
pub fn Journal.own(self) -> Dinner { @now.own() }
pub fn Journal.is_borrowed(self) -> Bool { @now.set_aside is not none }
pub fn Journal.can_redo(self) -> Bool { @history.can_redo() }

// The dinner that's set aside, unless it's blank and so isn't worth coming back to.
pub fn Journal.waiting(self) -> Dinner? {
  if @now.set_aside is some(own) and not own.is_blank() { own } else { none }
}

// What should be there at the guest's next visit.
pub fn Journal.to_save(self) -> Dinner {
  claim if not @own().is_blank() { result == @own() }

  @waiting() else @now.dinner
}

pub fn Journal.undoable(self) -> Deed? {
  if @history.can_undo() { @now.deed } else { none }
}

// What the present step did, and the course that it was about.
pub fn Journal.deed(self) -> Deed { @now.deed }
pub fn Journal.course(self) -> CourseId { @now.course }

// Returns the guest's own dinner, if the step puts another in its place.
pub fn Journal.record(
  edit self,
  deed: Deed,
  course: CourseId,
  take dinner: Dinner,
) -> ignorable Dinner? {
  spec is_change = (old dinner) != old @dinner() or (deed == :reclaim and old @is_borrowed())
  claim @dinner() == dinner
  claim if is_change {
    not @can_redo() and @now.deed == deed and @course() == course
  } else {
    identical(self, old self)
  }

  // The guest's handiwork is always saved, and so is any other change to their own dinner.
  spec was_own = old @now.set_aside is none
  claim if is_change and deed is not :link | :special {
    if was_own or is_handiwork(deed) or deed == :reclaim {
      @now.set_aside is none and @to_save() == dinner
    }
  }

  claim result == lost(old self, self, deed)

  // Reclaiming the very dinner that's borrowed is still a step, since it changes whose it is.
  if dinner == @now.dinner and not (deed == :reclaim and @is_borrowed()) { return none }
  set_aside: Dinner? = match deed.owner {
    :guest => none
    :borrowed => @own()
    :unchanged => @now.set_aside
  }

  is_joined = deed.joins and deed == @now.deed and course == @now.course and not @can_redo()
  before = replace(edit @now, Step { dinner, deed, course, set_aside })
  displaced = @now.displaced(before)
  if not is_joined { @history.record(before) }
  displaced
}

// Returns what the undone step may have brought from Earlier napkins: the dinner that was
// reclaimed, or the courses that were added to the dinner. Undoing any other step takes away only
// its own work.
pub fn Journal.undo(edit self) -> ignorable Dinner? {
  claim result == match old @undoable() {
    some(:reclaim) => lost(old self, self, :reclaim)
    some(:add_to_dinner) => (old @dinner()).without(@dinner())
    else => none
  }

  undone_step = copy @now
  if not @history.undo(edit @now) { return none }
  match undone_step.deed {
    :reclaim if undone_step.own() != @own() => undone_step.own()
    :add_to_dinner => undone_step.dinner.without(@now.dinner)
    else => none
  }
}

// Returns the guest's own dinner, if the step puts another in its place.
pub fn Journal.redo(edit self) -> ignorable Dinner? {
  claim result == lost(old self, self, @now.deed)

  before = copy @now
  @history.redo(edit @now)
  @now.displaced(before)
}

// The claims list the deeds for themselves, so that a slip in the table of deeds can't pass.
pub spec fn is_handiwork(deed: Deed) -> Bool {
  deed is :fold | :punch | :nudge | :mend
    or deed is :add_course | :add_to_dinner | :copy_course | :move_course | :remove_course
}

// The guest loses their dinner if it's no longer theirs, unless they've only been working on it.
pub spec fn lost(before: Journal, after: Journal, deed: Deed) -> Dinner? {
  is_work =
    not before.is_borrowed() and (is_handiwork(deed) or deed is :unfold | :tuning | :tempo | :times)
  if is_work or after.own() == before.own() { none } else { before.own() }
}

// A claim can't make a call that edits, so the rules below are about these copies.
fn recorded(take journal: Journal, deed: Deed, course: CourseId, dinner: Dinner) -> Journal {
  journal.record(deed, course, dinner)
  journal
}

fn undone(take journal: Journal) -> Journal {
  journal.undo()
  journal
}

fn redone(take journal: Journal) -> Journal {
  journal.redo()
  journal
}

fn handed_back(take journal: Journal) -> Dinner? { journal.undo() }

fn extended(take dinner: Dinner, at: Int, entry: Dinner) -> Dinner {
  _ = dinner.insert_after(at, entry.courses)
  dinner
}

// These two are none if there aren't that many steps.
spec fn rewound(journal: Journal, count: Size) -> Journal? {
  if count == 0 { return journal }
  if journal.undoable() is none { none } else { rewound(undone(journal), count - 1) }
}

spec fn replayed(journal: Journal, count: Size) -> Journal? {
  if count == 0 { return journal }
  nearly = try replayed(journal, count - 1)
  if nearly.can_redo() { redone(nearly) } else { none }
}

// Undo brings back the napkin as it was before a punch, with every earlier hole. So it does for any
// other step, unless that only carries on the one before it, on the same course.
pub proof fn undo_restores(journal: Journal, deed: Deed, course: CourseId, next: Dinner) {
  require next != journal.dinner()
  require deed is not :tempo | :special
    or deed != journal.now.deed
    or course != journal.course()
    or journal.can_redo()
  claim undone(recorded(journal, deed, course, next)).dinner() == journal.dinner()
  claim undone(recorded(journal, deed, course, next)).to_save() == journal.to_save()
  claim undone(recorded(journal, deed, course, next)).undoable() == journal.undoable()
}

// No later step swallows a punch, or changes what undoing it brings back.
pub proof fn undo_restores_after_a_detour(
  journal: Journal,
  deed: Deed,
  course: CourseId,
  next: Dinner,
) {
  require journal.undoable() == :punch and next != journal.dinner()
  claim undone(undone(recorded(journal, deed, course, next))).dinner() == undone(journal).dinner()
}

// However far back the guest goes, as many Redos bring back the dinner and all of its history.
pub proof fn redo_reverses_undo(journal: Journal, count: Size) {
  claim if rewound(journal, count) is some(earlier) {
    replayed(earlier, count) is some(again) and identical(again, journal)
  }

  if count > 0 { redo_reverses_undo(undone(journal), count - 1) }
}

pub proof fn undo_reverses_redo(journal: Journal) {
  require journal.can_redo()
  claim identical(undone(redone(journal)), journal)
}

// Undo takes an entry that was added to the dinner out of it again, so it hands it back whole.
pub proof fn undo_hands_back_an_added_entry(
  journal: Journal,
  course: CourseId,
  at: Int,
  entry: Dinner,
) {
  require 0 <= at < journal.dinner().courses.size
    and journal.dinner().has_room_for(entry.courses.size)
  claim if extended(journal.dinner(), at, entry) returns next {
    handed_back(recorded(journal, :add_to_dinner, course, next)) is some(back)
      and back.is_like(entry)
  }

  if extended(journal.dinner(), at, entry) returns next {
    dinner.without_finds_inserted(next, journal.dinner(), at + 1, entry.courses.size)
  }
}

spec fn recorded_all(journal: Journal, steps: [(Deed, CourseId, Dinner)]) -> Journal {
  (deed, course, dinner) = steps.last() else return journal
  recorded(recorded_all(journal, steps[..steps.size - 1]), deed, course, dinner)
}

// However many other dinners the guest listens to, and however they play them, their own is saved.
pub proof fn listening_loses_nothing(journal: Journal, steps: [(Deed, CourseId, Dinner)]) {
  require journal.now.set_aside is none and not journal.dinner().is_blank()
  require steps.size > 0 and steps[0].0 is :link | :special and steps[0].2 != journal.dinner()
  require every step in steps { not is_handiwork(step.0) and step.0 != :reclaim }
  claim recorded_all(journal, steps).now.set_aside == journal.dinner()
  claim recorded_all(journal, steps).to_save() == journal.dinner()

  if steps.size > 1 { listening_loses_nothing(journal, steps[..steps.size - 1]) }
}
