// The recipes of the guest's earlier napkins, from the latest to be put away.
import json { Json }

pub type Drawer { pub readonly recipes: List<Text> = [] }
pub Drawer is Json

pub fn Drawer.new() -> Drawer { Drawer {} }

pub fn Drawer.put(edit self, recipe: Text) {
  // It's on top, and isn't listed twice. The others keep their order.
  claim @recipes == [recipe] + (old @recipes).filter(other => other != recipe)

  // Nothing is lost, however many there are.
  claim every kept in old @recipes { @recipes.has(kept) }

  @remove(recipe)
  @recipes.insert(0, recipe)
}

pub fn Drawer.remove(edit self, recipe: Text) {
  claim every other: Text {
    @recipes.has(other) == (other != recipe and (old @recipes).has(other))
  }

  @recipes.retain(other => other != recipe)
}

// A change that may have to wait for room in storage. A removal notes the recipes that were above
// its own.
pub type Change = put(Text) | remove(Text, above: List<Text>)

pub fn Drawer.removal(self, recipe: Text) -> Change {
  :remove(recipe, @recipes[..@recipes.find(recipe) else 0].list())
}

// A recipe that has passed one of those has been put away again since, so it stays.
fn Drawer.has_passed(self, recipe: Text, above: [Text]) -> Bool {
  at = @recipes.find(recipe) else return false
  @recipes[at..].any(other => above.has(other))
}

// The list with these changes made, whatever other tabs have done to it meanwhile.
pub fn Drawer.after(self, changes: [Change]) -> Drawer {
  // Unless one of them removes it, a recipe is there just if it was already, or one of them puts
  // it.
  claim every recipe: Text {
    if not changes.any(change => change is :remove(gone, _) and gone == recipe) {
      result.recipes.has(recipe) == (@recipes.has(recipe) or changes.has(:put(recipe)))
    }
  }

  var drawer = copy self
  for change in changes {
    match change {
      :put(recipe) => drawer.put(recipe)
      :remove(recipe, above) => if not drawer.has_passed(recipe, above) { drawer.remove(recipe) }
    }
  }

  drawer
}
