// The list of earlier napkins, which the browser keeps for all its tabs.
import storage
import widgets/toasts
import ./drawer { Change, Drawer }
import ./dinner { Dinner }
import ./recipe

// A slot stops following other tabs once a save of its own has failed. So `stored` only reads.
live stored = storage.slot("earlier", Drawer())
live saved = storage.slot("earlier", Drawer())

// What this tab has done to the list, and hasn't been able to store yet.
var held_back: List<Change> = []

live drawer = @stored.value.after(@held_back)
pub live recipes = @drawer.recipes
pub live has_failed = not @held_back.is_empty()

task report_damage {
  if @stored.is_unreadable {
    toasts.show("Your earlier napkins can't be read.", kind: :warning)
  }
}

// Returns false if the browser still can't store the list.
pub fn store() -> Bool {
  if not @has_failed { return true }
  @stored.read_again()
  @saved.set(@drawer)
  if @saved.has_failed { return false }
  @held_back = []
  @stored.read_again()
  true
}

fn make(change: Change) {
  @held_back.push(change)
  _ = store()
}

pub fn has(dinner: Dinner) -> Bool { @recipes.has(recipe.write_dinner(dinner)) }
pub fn remove(entry: Text) { make(@drawer.removal(entry)) }

// Lists a dinner if it has holes, and tells the guest, calling it by `name`.
pub fn put_away(dinner: Dinner, name: Str) {
  if not dinner.has_holes() { return }
  make(:put(recipe.write_dinner(dinner)))
  if not @has_failed { toasts.show("{name} is now in Earlier napkins, below.") }
}
