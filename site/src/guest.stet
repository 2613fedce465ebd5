// What the guest has made, and the ways to change it.
import json
import router
import storage
import widgets/toasts
import ./crease { Crease }
import ./earlier
import ./grid { Cell }
import ./dinner { Tune }
import ./journal { Deed, Journal }
import ./napkin { Napkin }
import ./recipe
import ./tuning { Tempo, Tuning }

live saved =
  storage.slot("napkin", "", from_text: read_recipe, on.outside_change: follow_other_tab())

var steps = Journal(saved_tune())

// How many times a different napkin has been laid on the plate.
pub var swaps = 0

pub live tune = @steps.tune()
pub live current = @tune.napkin
pub live tuning = @tune.tuning
pub live tempo = @tune.tempo
pub live holes = @current.holes()
pub live beat_length = 1m / @tempo
pub live undoable = @steps.undoable()
pub live can_redo = @steps.can_redo()

// The slot keeps a copy of any text that this refuses.
fn read_recipe(stored: Str) -> Text? {
  text = try json.try_decode<Text>(stored)
  if recipe.parse(text) is none { none } else { text }
}

fn saved_tune() -> Tune {
  text = @saved.found else return Tune {}
  recipe.parse(text) else panic("the slot only holds recipes that can be read")
}

task report_damage {
  if @saved.is_unreadable {
    toasts.show("Your saved napkin can't be read, so here's a fresh one.", kind: :warning)
  }
}

task follow_address {
  restart on router.fragment(), router.arrival

  if router.fragment().is_empty() {
    if router.arrival == :back_forward { come_home() }
  } else if recipe.parse(router.fragment()) is some(gift) {
    if gift == @tune { return }
    take_step(:link, gift)
    toasts.show("Someone has passed you a napkin.")
  } else {
    toasts.show("That link is torn, so its napkin can't be opened.", kind: :warning)
  }
}

// The guest's own address shows what a reload of it would.
fn come_home() {
  if @steps.is_borrowed() { take_step(:reclaim, @steps.waiting() else saved_tune()) }
}

fn forget_link() {
  if not router.fragment().is_empty() { router.replace("/") }
}

// The journal starts again, or else Undo here would erase the other tab's change. A friend's napkin
// stays for as long as its link is in the address bar.
fn follow_other_tab() {
  var restarted = Journal(saved_tune())
  is_at_link = @undoable == :link and not router.fragment().is_empty()
  if is_at_link { restarted.record(:link, @tune) } else { forget_link() }

  // Only the result of the other tab's step is known here.
  if not restarted.tune().napkin.families.any(family => @current.families.has(family)) {
    @swaps += 1
  }

  @steps = restarted
}

fn save() {
  // Until the list is stored, the old save may be the only lasting copy of a napkin in it.
  if earlier.store() { @saved.set(recipe.write(@steps.to_save())) }
  forget_link()
}

fn take_step(deed: Deed, next: Tune) {
  if deed.swaps_napkin() and deed != :special { @swaps += 1 }
  if @steps.record(deed, next) is some(replaced) { put_away(replaced) }
}

fn put_away(own: Tune) {
  if own.napkin.families.is_empty() { return }
  earlier.add(own)
  if not earlier.has_failed { toasts.show("Yours is now in Earlier napkins, below.") }
}

fn record(deed: Deed, next: Tune) {
  if next == @tune { return }
  was_only_folded = @steps.waiting() is some(own) and own.napkin.families.is_empty()
  take_step(deed, next)
  save()
  if was_only_folded and @steps.waiting() is none {
    toasts.show("This napkin is now saved in place of yours. Undo brings yours back.")
  }
}

fn change_napkin<E>(deed: Deed, change: fn(edit Napkin) fails E) fails E {
  var next = copy @tune
  change(edit next.napkin)
  record(deed, next)
}

pub fn fold(next: Crease) { change_napkin(:fold, it => _ = it.fold(next)) }
pub fn unfold() { change_napkin(:unfold, it => it.unfold()) }
pub fn open() { change_napkin(:unfold, it => it.open()) }
pub fn mend(index: Int) { change_napkin(:mend, it => it.mend(index)) }

// Returns false if the spot can't be punched.
pub fn punch(spot: Cell) -> Bool {
  change_napkin(:punch, it => it.punch(spot, it.next_dye())) catch _ { return false }
  true
}

pub fn be_served(dish: Tune) {
  // A special arrives blank, and its later moves are made on that same napkin.
  if dish.napkin == Napkin() { @swaps += 1 }
  record(:special, dish)
}

pub fn start_afresh() { record(:napkin, Tune { ..@tune, napkin: Napkin() }) }
pub fn set_tuning(choice: Tuning) { record(:tuning, Tune { ..@tune, tuning: choice }) }
pub fn set_tempo(choice: Tempo) { record(:tempo, Tune { ..@tune, tempo: choice }) }

// Even the napkin that's on show may only be borrowed.
pub fn reclaim(entry: Tune) {
  if entry == @tune and not @steps.is_borrowed() { return }
  take_step(:reclaim, entry)
  save()
}

// That may make room for a save that has been held back.
pub fn discard(entry: Text) {
  was_held_back = earlier.has_failed
  earlier.remove(entry)
  if was_held_back { save() }
}

pub fn undo() {
  deed = @undoable else return
  if deed.swaps_napkin() { @swaps += 1 }

  // A napkin that was chosen from the list may have been removed from it since.
  if @steps.undo() is some(chosen) and not earlier.has(chosen) { put_away(chosen) }
  save()
}

pub fn redo() {
  if not @can_redo { return }
  if @steps.redo() is some(replaced) { put_away(replaced) }
  if @undoable is some(deed) and deed.swaps_napkin() { @swaps += 1 }
  save()
}
