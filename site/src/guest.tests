// Which dinner is the guest's own, and which is only borrowed.
import random
import test_tabs { open_tab, wait }
import ./helpers {
  SilentSpeaker, friends_link, notes, open_saved, order_special, own_recipe, type_keys,
}
import ./speaker { Speaker }

with test_tabs, Speaker = SilentSpeaker {}

test "opening a link doesn't lose the guest's own napkin" {
  tab = open_tab("/")
  helpers.punch(tab, 1, 1)
  tab.visit(friends_link)
  expect notes(tab) == ["4 4", "11 4"]
  expect notes(open_tab("/")) == ["1 1"]
  tab.click("Undo napkin")
  expect notes(tab) == ["1 1"]
}

test "a key that changes nothing doesn't save a link's napkin over the guest's" {
  tab = open_tab(friends_link)
  tab.press(each("u", "ctrl+shift+z"))
  expect tab.stored(:local, "napkin") is none
  tab.click("Fold left over right")
  expect tab.stored(:local, "napkin") is not none
}

test "the guest's napkin is still there after a special and a reload" {
  tab = open_saved(own_recipe)
  order_special(tab, "Staircase")
  wait(2200ms)
  expect notes(tab).size == 8
  tab.reload()
  expect notes(tab) == ["1 1"]
}

test "Undo and Redo don't save a link's napkin that the guest never changed" {
  tab = open_saved(own_recipe)
  tab.visit(friends_link)
  tab.click("Undo napkin")
  tab.click("Redo")
  expect notes(tab) == ["4 4", "11 4"] and notes(open_tab("/")) == ["1 1"]
}

// All that a guest can do with a napkin that isn't theirs, short of folding, punching or mending.
type Pastime = link | special | tempo | tuning | unfold | undo | redo | idle | reload

// Pages are slow to draw, so this takes a few long walks and not hundreds of generated ones.
test "only the guest's own handiwork replaces the saved napkin" {
  set_time_limit(120s)
  var dice = random.new(each(1, 2, 3, 4))
  tab = open_saved(own_recipe)
  for _ in 0..30 {
    match Pastime.all[dice.below(Pastime.all.size)] {
      :link => tab.visit("/#lydian_180_e8_p9.{dice.below(3)}.0")
      :special => order_special(tab, "Staircase")
      :tempo => tab.type("Tempo", "120")
      :tuning => tab.type("Tuning", "Bitter (minor)")
      :unfold => type_keys(tab, "u")
      :undo => type_keys(tab, "ctrl+z")
      :redo => type_keys(tab, "ctrl+shift+z")
      :idle => wait(2s)
      :reload => tab.reload()
    }

    expect (tab.stored(:local, "napkin") else "").split('_').list()[2..] == ["p1.1.0\""]
  }

  tab.click("Fold top over bottom")
  shown = notes(tab)
  tab.reload()
  expect notes(tab) == shown and tab.is_enabled("Open it")
}

test "the guest is told when a borrowed napkin takes the place of their own" {
  own = each("punched", "folded", "blank")
  tab = if own == "punched" { open_saved(own_recipe) } else { open_tab("/") }
  if own == "folded" { tab.click("Fold top over bottom") }
  listed = "Yours is now in Earlier napkins, below."
  unlisted = "This napkin is now saved in place of yours. Undo brings yours back."
  tab.visit(friends_link)
  tab.type("Tempo", "120")
  expect not tab.is_visible(listed) and not tab.is_visible(unlisted)
  tab.click("Fold left over right")
  expect tab.is_visible(listed) == (own == "punched")
  expect tab.is_visible(unlisted) == (own == "folded")
}

test "a dinner that takes the place of a napkin with no holes lists nothing, and Undo mends it" {
  tab = open_saved("major_240_s-8")
  tab.visit("/#{helpers.trio}")
  expect tab.is_visible("Someone has passed you a dinner.")
  tab.click("Move course later")
  expect tab.is_visible("This dinner is now saved in place of yours. Undo brings yours back.")
  expect helpers.entries(tab).is_empty()
  tab.click("Undo move")
  tab.reload()
  expect helpers.saved(tab) == "major_240_s-8" and helpers.row(tab) == ["×1 0"]
}
