// The one dinner that the browser keeps, which all its tabs share.
import json
import storage
import widgets/toasts
import ./dinner { Dinner, Tune }
import ./earlier
import ./other_tabs
import ./recipe

live slot =
  storage.slot("napkin", "", from_text: read_recipe, on.outside_change: other_tabs.follow())

// The slot keeps a copy of any text that this refuses.
fn read_recipe(stored: Str) -> Text? {
  text = try json.try_decode<Text>(stored)
  if recipe.parse_save(text) is none { none } else { text }
}

pub fn load() -> Dinner {
  text = @slot.found else return Dinner(Tune {})
  recipe.parse_save(text) else panic("the slot only holds recipes that can be read")
}

pub fn store(dinner: Dinner) {
  // Until Earlier napkins is stored, the old save may be the only lasting copy of a dinner in it.
  if earlier.store_changes() { @slot.set(recipe.write_save(dinner)) }
}

task report_damage {
  if @slot.is_unreadable {
    toasts.show("Your saved napkin can't be read, so here's a fresh one.", kind: :warning)
  }
}
