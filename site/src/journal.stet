// The guest's dinner, with the steps that led to it, for Undo and Redo.
import extra/undo { History }
import ./dinner { CourseId, Dinner }

// What a step did. Its `noun` finishes the label of the Undo button.
pub table Deed  | noun: Str {
  fold          | "fold"
  unfold        | "unfold"
  punch         | "punch"
  nudge         | "nudge"
  mend          | "mend"
  tuning        | "tuning"
  tempo         | "tempo"
  times         | "times"
  add_course    | "new course"
  copy_course   | "copy"
  move_course   | "move"
  remove_course | "removal"
  napkin        | "napkin"
  link          | "napkin"
  special       | "special"
  reclaim       | "napkin"
}

pub fn Deed.swaps_napkin(self) -> Bool { self is :napkin | :link | :special | :reclaim }

// A dinner from a link or a special is only borrowed, until the guest folds, punches, nudges, mends
// or rearranges it. Meanwhile their own is `set_aside`. One that they reclaim is theirs at once.
data Step { dinner: Dinner, deed: Deed, course: CourseId, set_aside: Dinner? = none }

fn Step.own(self) -> Dinner { @set_aside else @dinner }

fn Step.replaces(self, before: Step) -> Dinner? {
  is_swap = before.set_aside is not none or @deed.swaps_napkin()
  if is_swap and @own() != before.own() { before.own() } else { none }
}

pub type Journal { now: Step, history: History<Step> }
  claim @history.max_steps == 1000

pub fn Journal.new(take dinner: Dinner) -> Journal {
  Journal { now: Step { dinner, deed: :napkin, course: 0 }, history: History<Step>.new() }
}

pub fn Journal.dinner(self) -> Dinner { @now.dinner }
pub fn Journal.own(self) -> Dinner { @now.own() }
pub fn Journal.is_borrowed(self) -> Bool { @now.set_aside is not none }
pub fn Journal.can_redo(self) -> Bool { @history.can_redo() }

// The dinner that's set aside, unless it's blank and so isn't worth coming back to.
pub fn Journal.waiting(self) -> Dinner? {
  if @now.set_aside is some(own) and not own.is_blank() { own } else { none }
}

// What should be there at the guest's next visit.
pub fn Journal.to_save(self) -> Dinner {
  claim if not @own().is_blank() { result == @own() }

  @waiting() else @now.dinner
}

pub fn Journal.undoable(self) -> Deed? {
  if @history.can_undo() { @now.deed } else { none }
}

// The course that the present step was about.
pub fn Journal.course(self) -> CourseId { @now.course }

// Returns the guest's own dinner, if the step puts another in its place.
pub fn Journal.record(
  edit self,
  deed: Deed,
  course: CourseId,
  take dinner: Dinner,
) -> ignorable Dinner? {
  spec is_change = (old dinner) != old @dinner() or (deed == :reclaim and old @is_borrowed())
  claim @dinner() == dinner
  claim if is_change {
    not @can_redo() and @now.deed == deed and @course() == course
  } else {
    identical(self, old self)
  }

  // The guest's handiwork is always saved, and so is any other change to their own dinner.
  spec was_own = old @now.set_aside is none
  claim if is_change and deed is not :link | :special {
    if was_own or is_handiwork(deed) or deed == :reclaim {
      @now.set_aside is none and @to_save() == dinner
    }
  }

  claim result == lost(old self, self, deed)

  if dinner == @now.dinner and not (deed == :reclaim and @is_borrowed()) { return none }
  set_aside: Dinner? = match deed {
    :fold | :punch | :nudge | :mend | :reclaim => none
    :add_course | :copy_course | :move_course | :remove_course => none
    :link | :special => @now.set_aside else @now.dinner
    :unfold | :tuning | :tempo | :times | :napkin => @now.set_aside
  }

  // Sliding a course's tempo is one step, however many values it passes, and so is being served a
  // special.
  is_same_step = deed is :tempo | :special
    and deed == @now.deed
    and course == @now.course
    and not @history.can_redo()
  before = replace(edit @now, Step { dinner, deed, course, set_aside })
  replaced = @now.replaces(before)
  if not is_same_step { @history.record(before) }
  replaced
}

// Returns what goes that may have come from Earlier napkins: the guest's own dinner if they had
// just reclaimed it, or the courses that they had just added. Undoing any other step takes away
// only that step's work.
pub fn Journal.undo(edit self) -> ignorable Dinner? {
  claim result == match old @undoable() {
    some(:reclaim) => lost(old self, self, :reclaim)
    some(:add_course) => (old @dinner()).without(@dinner())
    else => none
  }

  undone_step = copy @now
  if not @history.undo(edit @now) { return none }
  match undone_step.deed {
    :reclaim if undone_step.own() != @own() => undone_step.own()
    :add_course => undone_step.dinner.without(@now.dinner)
    else => none
  }
}

// Returns the guest's own dinner, if the step puts another in its place.
pub fn Journal.redo(edit self) -> ignorable Dinner? {
  claim result == lost(old self, self, @now.deed)

  before = copy @now
  @history.redo(edit @now)
  @now.replaces(before)
}

pub spec fn is_handiwork(deed: Deed) -> Bool {
  deed is :fold | :punch | :nudge | :mend
    or deed is :add_course | :copy_course | :move_course | :remove_course
}

// The guest loses their dinner if it's no longer theirs, unless they've only been working on it.
pub spec fn lost(before: Journal, after: Journal, deed: Deed) -> Dinner? {
  is_work =
    not before.is_borrowed() and (is_handiwork(deed) or deed is :unfold | :tuning | :tempo | :times)
  if is_work or after.own() == before.own() { none } else { before.own() }
}

// A claim can't make a call that edits, so the rules below are about these copies.
fn recorded(take journal: Journal, deed: Deed, course: CourseId, dinner: Dinner) -> Journal {
  journal.record(deed, course, dinner)
  journal
}

fn undone(take journal: Journal) -> Journal {
  journal.undo()
  journal
}

fn redone(take journal: Journal) -> Journal {
  journal.redo()
  journal
}

fn handed_back(take journal: Journal) -> Dinner? { journal.undo() }

fn extended(take dinner: Dinner, at: Int, entry: Dinner) -> Dinner {
  _ = dinner.insert_after(at, entry.courses)
  dinner
}

// These two are none if there aren't that many steps.
spec fn rewound(journal: Journal, count: Size) -> Journal? {
  if count == 0 { return journal }
  if journal.undoable() is none { none } else { rewound(undone(journal), count - 1) }
}

spec fn replayed(journal: Journal, count: Size) -> Journal? {
  if count == 0 { return journal }
  nearly = try replayed(journal, count - 1)
  if nearly.can_redo() { redone(nearly) } else { none }
}

// Undo brings back the napkin as it was before a punch, with every earlier hole. So it does for any
// other step, unless that only carries on the one before it, on the same course.
pub proof fn undo_restores(journal: Journal, deed: Deed, course: CourseId, next: Dinner) {
  require next != journal.dinner()
  require deed is not :tempo | :special
    or deed != journal.now.deed
    or course != journal.course()
    or journal.can_redo()
  claim undone(recorded(journal, deed, course, next)).dinner() == journal.dinner()
  claim undone(recorded(journal, deed, course, next)).to_save() == journal.to_save()
  claim undone(recorded(journal, deed, course, next)).undoable() == journal.undoable()
}

// No later step swallows a punch, or changes what undoing it brings back.
pub proof fn undo_restores_after_a_detour(
  journal: Journal,
  deed: Deed,
  course: CourseId,
  next: Dinner,
) {
  require journal.undoable() == :punch and next != journal.dinner()
  claim undone(undone(recorded(journal, deed, course, next))).dinner() == undone(journal).dinner()
}

// However far back the guest goes, as many Redos bring back the dinner and all of its history.
pub proof fn redo_reverses_undo(journal: Journal, count: Size) {
  claim if rewound(journal, count) is some(earlier) {
    replayed(earlier, count) is some(again) and identical(again, journal)
  }

  if count > 0 { redo_reverses_undo(undone(journal), count - 1) }
}

pub proof fn undo_reverses_redo(journal: Journal) {
  require journal.can_redo()
  claim identical(undone(redone(journal)), journal)
}

// Undo takes an entry that was added to the dinner out of it again, so it hands it back whole.
pub proof fn undo_hands_back_an_added_entry(
  journal: Journal,
  course: CourseId,
  at: Int,
  entry: Dinner,
) {
  require 0 <= at < journal.dinner().courses.size
    and journal.dinner().has_room_for(entry.courses.size)
  claim if extended(journal.dinner(), at, entry) returns next {
    handed_back(recorded(journal, :add_course, course, next)) is some(back) and back.is_like(entry)
  }

  if extended(journal.dinner(), at, entry) returns next {
    dinner.without_finds_inserted(next, journal.dinner(), at + 1, entry.courses.size)
  }
}

spec fn recorded_all(journal: Journal, steps: [(Deed, CourseId, Dinner)]) -> Journal {
  (deed, course, dinner) = steps.last() else return journal
  recorded(recorded_all(journal, steps[..steps.size - 1]), deed, course, dinner)
}

// However many other dinners the guest listens to, and however they play them, their own is saved.
pub proof fn listening_loses_nothing(journal: Journal, steps: [(Deed, CourseId, Dinner)]) {
  require journal.now.set_aside is none and not journal.dinner().is_blank()
  require steps.size > 0 and steps[0].0 is :link | :special and steps[0].2 != journal.dinner()
  require every step in steps { not is_handiwork(step.0) and step.0 != :reclaim }
  claim recorded_all(journal, steps).now.set_aside == journal.dinner()
  claim recorded_all(journal, steps).to_save() == journal.dinner()

  if steps.size > 1 { listening_loses_nothing(journal, steps[..steps.size - 1]) }
}
