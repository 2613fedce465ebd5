// What the guest has made, and the ways to change it. To follow a step, start at `take_step`.
import widgets/toasts
import ./address
import ./crease { Crease, Heading }
import ./deed { Deed }
import ./earlier
import ./grid { Cell }
import ./dinner { Course, CourseId, Dinner, Times, Tune }
import ./journal { Journal }
import ./napkin { Napkin, Snag }
import ./saving
import ./tuning { Tempo, Tuning }

pub var journal = Journal(saving.load())

// The course that's on the plate.
pub var chosen: CourseId = @journal.dinner().courses[0].id

// Whether the harp loops just that course.
pub var is_solo = false

// How many times a different dinner has been laid on the table.
pub var swaps = 0

pub live dinner = @journal.dinner()
pub live place = @dinner.find(@chosen) else panic("each step puts one of its courses on the plate")
pub live course = @dinner.courses[@place]
pub live tune = @course.tune
pub live napkin = @tune.napkin
pub live tuning = @tune.tuning
pub live tempo = @tune.tempo
pub live holes = @napkin.holes()
pub live undoable = @journal.undoable()
pub live can_redo = @journal.can_redo()

// A step is recorded, listed, shown and then saved. `changed` is the course that it's about.
fn take_step(deed: Deed, changed: CourseId, next: Dinner) {
  if next == @dinner { return }
  was_only_folded = @journal.waiting() is some(own) and not own.has_holes()
  take_unsaved_step(deed, changed, next)
  save()

  // A dinner with no holes isn't listed, so nothing else says that it has been displaced.
  if was_only_folded and @journal.waiting() is none {
    toasts.show("This {next.noun()} is now saved in place of yours. Undo brings yours back.")
  }
}

fn take_unsaved_step(deed: Deed, changed: CourseId, next: Dinner) {
  before = copy @dinner
  list_and_show(before, @journal.record(deed, changed, next))
}

// Follows the step that the journal has just recorded or redone.
fn list_and_show(before: Dinner, displaced: Dinner?) {
  (deed, changed) = (@journal.deed(), @journal.course())
  if displaced is some(own) { earlier.put_away(own, "Yours") }
  if deed == :remove_course and before.find(changed) is some(at) {
    removed = before.courses[at]
    earlier.put_away(Dinner(removed.tune, times: removed.times), "That course")
  }

  show_step(deed, changed, before.ids())
}

// Puts on the plate the course that a step has changed. If that has gone, the plate keeps its own,
// or else takes the next in `order`.
fn show_step(deed: Deed, changed: CourseId, order: [CourseId]) {
  if deed.replaces_dinner { return show_new_dinner() }
  @chosen = if @dinner.find(changed) is none { @dinner.stand_in(order, @chosen) } else { changed }
}

// A dinner that has just been laid begins with its first course, and is played whole.
fn show_new_dinner() {
  @swaps += 1
  @is_solo = false
  @chosen = @dinner.courses[0].id
}

// So does one that's asked for while it's on show, though a single napkin keeps its place.
pub fn show_same_dinner() {
  if @dinner.courses.size > 1 { show_new_dinner() } else { @is_solo = false }
}

fn save() {
  saving.store(@journal.to_save())
  address.forget_link()
}

pub fn undo() {
  deed = @undoable else return
  (changed, order) = (@journal.course(), @dinner.ids())

  // A dinner that was chosen or added from the list may have been removed from it since.
  if @journal.undo() is some(brought) and not earlier.has(brought) {
    earlier.put_away(brought, if deed == :reclaim { "Yours" } else { "That {brought.noun()}" })
  }

  // A new course that's taken back gives way to the one that it was put after.
  show_step(deed, changed, order.reversed())
  save()
}

pub fn redo() {
  if not @can_redo { return }
  before = copy @dinner
  list_and_show(before, @journal.redo())
  save()
}

// Another tab may have removed it since the row was drawn.
pub fn choose(id: CourseId) {
  if @dinner.find(id) is not none { @chosen = id }
}

pub fn set_solo(choice: Bool) { @is_solo = choice }

fn change_dinner(deed: Deed, change: fn(edit Dinner)) {
  var next = copy @dinner
  change(edit next)
  take_step(deed, @chosen, next)
}

fn change_tune<E>(deed: Deed, change: fn(edit Tune) fails E) fails E {
  var next = copy @tune
  change(edit next)
  change_dinner(deed, it => it.set(@place, next, @course.times))
}

pub fn fold(next: Crease) { change_tune(:fold, it => _ = it.napkin.fold(next)) }
pub fn unfold() { change_tune(:unfold, it => it.napkin.unfold()) }
pub fn open() { change_tune(:unfold, it => it.napkin.open()) }
pub fn mend(index: Int) { change_tune(:mend, it => it.napkin.mend(index)) }
pub fn set_tuning(choice: Tuning) { change_tune(:tuning, it => it.tuning = choice) }
pub fn set_tempo(choice: Tempo) { change_tune(:tempo, it => it.tempo = choice) }
pub fn set_times(choice: Times) { change_dinner(:times, it => it.set(@place, @tune, choice)) }

// Returns false if the spot can't be punched.
pub fn punch(spot: Cell) -> Bool {
  change_tune(:punch, it => it.napkin.punch(spot, it.napkin.next_dye())) catch _ { return false }
  true
}

// Returns the reason, if the nudge can't be made.
pub fn nudge(index: Int, way: Heading) -> Snag? {
  change_tune(:nudge, it => it.napkin.nudge(index, way)) catch snag { return snag }
  none
}

// Returns false if they don't all fit.
fn insert(deed: Deed, extras: [Course]) -> Bool {
  var next = copy @dinner
  if not next.insert_after(@place, extras) { return false }
  take_step(deed, next.courses[@place + 1].id, next)
  true
}

pub fn add_course() {
  _ = insert(:add_course, [Course { tune: Tune { ..@tune, napkin: Napkin() } }])
}

pub fn copy_course() { _ = insert(:copy_course, [@course]) }
pub fn add_to_dinner(listed: Dinner) -> Bool { insert(:add_to_dinner, listed.courses) }

pub fn move_earlier() { change_dinner(:move_course, it => it.move_later(@place - 1)) }
pub fn move_later() { change_dinner(:move_course, it => it.move_later(@place)) }
pub fn remove_course() { change_dinner(:remove_course, it => it.remove(@place)) }

pub fn start_afresh() {
  take_step(:fresh, @chosen, Dinner(Tune { ..@tune, napkin: Napkin() }))
}

// A special arrives blank. It starts from the top even if that's just what is on show.
pub fn be_served(blank: Tune) {
  next = Dinner(blank)
  if next == @dinner { show_new_dinner() } else { take_step(:special, next.courses[0].id, next) }
}

// Its moves carry on that step, so they're only recorded and saved. They displace nothing, and
// showing each as a new dinner would switch This course off and lose a paused harp's place.
pub fn watch_move(cloth: Napkin) {
  var next = copy @dinner
  next.set(@place, Tune { ..@tune, napkin: cloth }, @course.times)
  @journal.record(:special, @chosen, next)
  save()
}

// Unlike other steps, this one counts even if the dinner is on show, so long as it's only borrowed.
pub fn reclaim(listed: Dinner) {
  next = if listed.is_like(@journal.own()) { @journal.own() } else { listed }
  if next == @dinner and not @journal.is_borrowed() { return show_same_dinner() }
  take_unsaved_step(:reclaim, @chosen, next)
  save()
}

// That may make room for a save that has been held back.
pub fn remove_entry(entry: Text) {
  was_save_held_back = earlier.has_waiting_changes
  earlier.remove(entry)
  if was_save_held_back { save() }
}

// The rest come from outside the page, and aren't saved. A link leaves the guest's own dinner in
// the save, and Back and other tabs only catch up with what's there.

pub fn borrow(gift: Dinner) { take_unsaved_step(:link, @chosen, gift) }
pub fn return_to(own: Dinner) { take_unsaved_step(:reclaim, @chosen, own) }

// Starts again from another tab's work, with this course on the plate.
pub fn adopt(take restarted: Journal, id: CourseId, is_swap: Bool) {
  @journal = restarted
  @chosen = id
  if is_swap { @swaps += 1 }
}
