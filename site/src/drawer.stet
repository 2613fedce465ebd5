// The entries of Earlier napkins, from the latest to be put away. An entry is the text that
// `recipe.write_dinner` gives, so one that can't be read is still kept.
import json { Json }

pub type Drawer { pub readonly entries: List<Text> = [] }

// Lists that are already stored have this name for them.
pub Drawer is Json { entries as "recipes" }

pub fn Drawer.new() -> Drawer { Drawer {} }

pub fn Drawer.put(edit self, entry: Text) {
  // It's on top, and isn't listed twice. The others keep their order.
  claim @entries == [entry] + (old @entries).filter(other => other != entry)

  // Nothing is lost, however many there are.
  claim every kept in old @entries { @entries.has(kept) }

  @remove(entry)
  @entries.insert(0, entry)
}

pub fn Drawer.remove(edit self, entry: Text) {
  claim every other: Text {
    @entries.has(other) == (other != entry and (old @entries).has(other))
  }

  @entries.retain(other => other != entry)
}

// A change that may have to wait for room in storage. A removal notes the entries that were above
// its own.
pub type Change = put(Text) | remove(Text, above: List<Text>)

pub fn Drawer.removal(self, entry: Text) -> Change {
  :remove(entry, @entries[..@entries.find(entry) else 0].list())
}

// An entry that has passed one of those has been put away again since, so it stays.
fn Drawer.has_passed(self, entry: Text, above: [Text]) -> Bool {
  at = @entries.find(entry) else return false
  @entries[at..].any(other => above.has(other))
}

// The list with these changes made, whatever other tabs have done to it meanwhile.
pub fn Drawer.after(self, changes: [Change]) -> Drawer {
  // Unless one of them removes it, an entry is there just if it was already, or one of them puts
  // it.
  claim every entry: Text {
    if not changes.any(change => change is :remove(gone, _) and gone == entry) {
      result.entries.has(entry) == (@entries.has(entry) or changes.has(:put(entry)))
    }
  }

  var drawer = copy self
  for change in changes {
    match change {
      :put(entry) => drawer.put(entry)
      :remove(entry, above) => if not drawer.has_passed(entry, above) { drawer.remove(entry) }
    }
  }

  drawer
}
