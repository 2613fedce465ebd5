// Earlier napkins, the list of entries that the browser keeps for all its tabs. The page calls an
// entry a napkin, though it may hold a whole dinner.
import storage
import widgets/toasts
import ./drawer { Change, Drawer }
import ./dinner { Dinner }
import ./recipe

// These are two slots on one key. A slot stops following other tabs once a save of its own has
// failed, so the one that's read never saves.
live reader = storage.slot("earlier", Drawer())
live writer = storage.slot("earlier", Drawer())

// What this tab has done to the list, and hasn't been able to store yet.
var waiting_changes: List<Change> = []

live drawer = @reader.value.after(@waiting_changes)
pub live entries = @drawer.entries
pub live has_waiting_changes = not @waiting_changes.is_empty()

task report_damage {
  if @reader.is_unreadable {
    toasts.show("Your earlier napkins can't be read.", kind: :warning)
  }
}

// Makes any waiting changes to the newest list. Returns false if they still can't be stored.
pub fn store_changes() -> Bool {
  if not @has_waiting_changes { return true }
  @reader.read_again()
  @writer.set(@drawer)
  if @writer.has_failed { return false }
  @waiting_changes = []
  @reader.read_again()
  true
}

fn make(change: Change) {
  @waiting_changes.push(change)
  _ = store_changes()
}

pub fn has(dinner: Dinner) -> Bool { @entries.has(recipe.write_dinner(dinner)) }
pub fn remove(entry: Text) { make(@drawer.removal(entry)) }

// Lists a dinner if it has holes, and tells the guest, calling it by `name`.
pub fn put_away(dinner: Dinner, name: Str) {
  if not dinner.has_holes() { return }
  make(:put(recipe.write_dinner(dinner)))
  if not @has_waiting_changes { toasts.show("{name} is now in Earlier napkins, below.") }
}
