// The list of earlier napkins, which the browser keeps for all its tabs.
import storage
import ./drawer { Drawer }
import ./journal { Tune }
import ./recipe

live saved = storage.slot("earlier", Drawer())

pub live recipes = @saved.value.recipes

pub fn has(tune: Tune) -> Bool { @recipes.has(recipe.write(tune)) }

pub fn add(tune: Tune) {
  entry = recipe.write(tune)
  @saved.change(it => it.put(entry))
}

pub fn remove(entry: Text) { @saved.change(it => it.remove(entry)) }
