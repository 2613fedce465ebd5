// The list of earlier napkins, which the browser keeps for all its tabs.
import storage
import widgets/toasts
import ./drawer { Drawer }
import ./dinner { Dinner }
import ./recipe

live saved = storage.slot("earlier", Drawer())

pub live recipes = @saved.value.recipes
pub live has_failed = @saved.has_failed

task report_damage {
  if @saved.is_unreadable {
    toasts.show("Your earlier napkins can't be read.", kind: :warning)
  }
}

// Returns false if the browser still can't store the list.
pub fn store() -> Bool {
  if @has_failed {
    @saved.change(_ => {})
  }

  not @has_failed
}

pub fn has(dinner: Dinner) -> Bool { @recipes.has(recipe.write_dinner(dinner)) }

pub fn add(dinner: Dinner) {
  entry = recipe.write_dinner(dinner)
  @saved.change(it => it.put(entry))
}

pub fn remove(entry: Text) { @saved.change(it => it.remove(entry)) }
