// The recipes of the guest's earlier napkins, from the latest to be put away.
import json { Json }

pub type Drawer { pub readonly recipes: List<Text> = [] }
pub Drawer is Json

pub fn Drawer.new() -> Drawer { Drawer {} }

pub fn Drawer.put(edit self, recipe: Text) {
  // It's on top, and isn't listed twice. The others keep their order.
  claim @recipes == [recipe] + (old @recipes).filter(other => other != recipe)

  // Nothing is lost, however many there are.
  claim every kept in old @recipes { @recipes.has(kept) }

  @remove(recipe)
  @recipes.insert(0, recipe)
}

pub fn Drawer.remove(edit self, recipe: Text) {
  claim every other: Text {
    @recipes.has(other) == (other != recipe and (old @recipes).has(other))
  }

  @recipes.retain(other => other != recipe)
}
