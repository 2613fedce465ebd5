import random
import test_tabs { css, open_blank_tab, open_tab, wait }
import ./helpers {
  SilentSpeaker, friends_link, notes, open_saved, order_special, press, store_dinner, type_keys,
}
import ./speaker { Speaker }

with test_tabs, Speaker = SilentSpeaker {}

test "a reload keeps the holes, the folds and the tuning" {
  tab = open_tab("/")
  press(tab, "Fold left over right")
  helpers.punch(tab, 9, 2)
  tab.type("Tuning", "Bitter (minor)")
  tab.reload()
  expect notes(tab) == ["6 2", "9 2"] and tab.count(css("#folded .piece")) == 2
  expect tab.value("Tuning") == "minor" and tab.is_enabled("Play")
}

test "a copied link has the napkin as it is now" {
  tab = open_tab(friends_link)
  expect notes(tab) == ["4 4", "11 4"]
  tab.click("Fold top over bottom")
  expect tab.address() == "/"
  tab.click("Copy link")
  expect (tab.copied() else "").ends_with("{friends_link}_s-8")
}

test "opening a link doesn't lose the guest's own napkin" {
  tab = open_tab("/")
  helpers.punch(tab, 1, 1)
  tab.visit(friends_link)
  expect notes(tab) == ["4 4", "11 4"]
  expect notes(open_tab("/")) == ["1 1"]
  tab.click("Undo napkin")
  expect notes(tab) == ["1 1"]
}

test "a torn link or a damaged save gives a fresh napkin" {
  tab = open_blank_tab()
  tab.store(:local, "napkin", each("\"major_240_e99\"", "]["))
  tab.visit("/#major_240_e8_p9.")
  expect tab.is_visible("That link is torn, so its napkin can't be opened.")
  expect tab.is_disabled("Fresh napkin")
}

test "two tabs share one napkin, and neither can undo the other's work" {
  (first, second) = (open_tab("/"), open_tab("/"))
  first.click("Fold left over right")
  second.click("Fold top over bottom")
  wait(2s)
  expect first.count(css("#folded .piece")) == 4 and first.is_disabled("Undo")
}

test "the page still works when nothing can be saved" {
  tab = open_tab("/")
  tab.set_storage_full(true)
  press(tab, "Fold left over right")
  expect tab.count(css("#folded .piece")) == 2
}

test "a key that changes nothing doesn't save a link's napkin over the guest's" {
  tab = open_tab(friends_link)
  tab.press(each("u", "ctrl+shift+z"))
  expect tab.stored(:local, "napkin") is none
  tab.click("Fold left over right")
  expect tab.stored(:local, "napkin") is not none
}

test "a reload keeps what Undo, Redo or mending did" {
  (buttons, left) = each(
    ("Mend punch 1, Cherry", "1 1"),
    ("Mend punch 1, Cherry|Undo mend", "0 0, 1 1"),
    ("Mend punch 1, Cherry|Undo mend|Redo", "1 1"),
  )
  tab = open_tab("/#major_240_p0.0.0_p1.1.1")
  for button in buttons.split('|') { tab.click(button) }
  tab.reload()
  expect notes(tab).join(", ") == left
}

const own_recipe = "major_240_p1.1.0"

test "the guest's napkin is still there after a special and a reload" {
  tab = open_saved(own_recipe)
  order_special(tab, "Staircase")
  wait(2200ms)
  expect notes(tab).size == 8
  tab.reload()
  expect notes(tab) == ["1 1"]
}

test "slowing down a friend's napkin in a new tab leaves the guest's alone" {
  (own, friends) = (open_saved(own_recipe), open_tab(friends_link))
  friends.type("Tempo", "120")
  friends.close()
  wait(1s)
  expect notes(own) == ["1 1"]
}

test "Undo and Redo don't save a link's napkin that the guest never changed" {
  tab = open_saved(own_recipe)
  tab.visit(friends_link)
  tab.click("Undo napkin")
  tab.click("Redo")
  expect notes(tab) == ["4 4", "11 4"] and notes(open_tab("/")) == ["1 1"]
}

// All that a guest can do with a napkin that isn't theirs, short of folding, punching or mending.
type Pastime = link | special | tempo | tuning | unfold | undo | redo | idle | reload

// Pages are slow to draw, so this takes a few long walks and not hundreds of generated ones.
test "only the guest's own handiwork replaces the saved napkin" {
  set_time_limit(120s)
  var dice = random.new(each(1, 2, 3, 4))
  tab = open_saved(own_recipe)
  for _ in 0..30 {
    match Pastime.all[dice.below(Pastime.all.size)] {
      :link => tab.visit("/#lydian_180_e8_p9.{dice.below(3)}.0")
      :special => order_special(tab, "Staircase")
      :tempo => tab.type("Tempo", "120")
      :tuning => tab.type("Tuning", "Bitter (minor)")
      :unfold => type_keys(tab, "u")
      :undo => type_keys(tab, "ctrl+z")
      :redo => type_keys(tab, "ctrl+shift+z")
      :idle => wait(2s)
      :reload => tab.reload()
    }

    expect (tab.stored(:local, "napkin") else "").split('_').list()[2..] == ["p1.1.0\""]
  }

  tab.click("Fold top over bottom")
  shown = notes(tab)
  tab.reload()
  expect notes(tab) == shown and tab.is_enabled("Open it")
}

test "the guest is told when a borrowed napkin takes the place of their own" {
  own = each("punched", "folded", "blank")
  tab = if own == "punched" { open_saved(own_recipe) } else { open_tab("/") }
  if own == "folded" { tab.click("Fold top over bottom") }
  listed = "Yours is now in Earlier napkins, below."
  unlisted = "This napkin is now saved in place of yours. Undo brings yours back."
  tab.visit(friends_link)
  tab.type("Tempo", "120")
  expect not tab.is_visible(listed) and not tab.is_visible(unlisted)
  tab.click("Fold left over right")
  expect tab.is_visible(listed) == (own == "punched")
  expect tab.is_visible(unlisted) == (own == "folded")
}

test "a friend's napkin stays in its tab while the guest works on their own in another" {
  (own, friends) = (open_saved(own_recipe), open_tab(friends_link))
  own.click("Fold left over right")
  wait(1s)
  expect friends.address() == friends_link and notes(friends) == ["4 4", "11 4"]
  friends.click("Undo napkin")
  expect notes(friends) == ["1 1"] and friends.is_enabled("Open it")
}

test "after another tab's change, a tab shows the napkin that its address gives" {
  set_time_limit(120s)
  tab = open_saved(own_recipe)
  tab.visit(each("/", friends_link, "/#{own_recipe}", "/#torn"))
  type_keys(tab, each("", "ctrl+z ctrl+shift+z", "shift+right enter"))
  store_dinner(tab, "major_240_p5.5.0")
  wait(1s)
  shown = notes(tab)
  tab.reload()
  expect notes(tab) == shown
}

test "a save that can't be read is reported, and isn't erased by the next one" {
  damaged = each("\"dorian_240_p1.1.0\"", "\"major_240_p1.1.0_e99\"", "][")
  tab = open_blank_tab()
  tab.store(:local, "napkin", damaged)
  tab.visit("/")
  notice = "Your saved napkin can't be read, so here's a fresh one."
  expect tab.is_visible(notice)
  tab.click("Fold left over right")
  expect tab.stored(:local, "napkin.unread") == damaged
  tab.reload()
  expect not tab.is_visible(notice)
}

test "a copied link has the borrowed napkin, and not the one that's set aside" {
  tab = open_saved(own_recipe)
  tab.visit(friends_link)
  tab.click("Copy link")
  expect (tab.copied() else "").ends_with(friends_link)
}

test "Back from a friend's link shows the guest's napkin, and Forward the friend's" {
  tab = helpers.make_mine()
  tab.visit(friends_link)
  tab.back()
  expect helpers.on_show(tab) == "6 2, 9 2 in major at 240" and tab.address() == "/"
  tab.forward()
  expect helpers.on_show(tab) == "4 4, 11 4 in minor at 180"
}

type Browsing = link | back | forward | reload | tempo | undo | redo

test "wherever the browser goes, the tab shows the napkin that its address gives" {
  set_time_limit(120s)
  var dice = random.new(each(1, 2, 3)), behind = 0, ahead = 0
  tab = open_saved(own_recipe)
  for step in 0..40 {
    browsing = Browsing.all[dice.below(Browsing.all.size)]
    match browsing {
      :link => {
        tab.visit("/#lydian_{200 + step}_p9.{dice.below(3)}.0")
        behind += 1
        ahead = 0
      }
      :back if behind > 0 => {
        tab.back()
        behind -= 1
        ahead += 1
      }
      :forward if ahead > 0 => {
        tab.forward()
        behind += 1
        ahead -= 1
      }
      :back | :forward => continue
      :reload => tab.reload()
      :tempo => tab.type("Tempo", "120")
      :undo => type_keys(tab, "ctrl+z")
      :redo => type_keys(tab, "ctrl+shift+z")
    }

    if browsing is :tempo | :undo | :redo { continue }
    row = tab.address().split('.').list().get(1).map(digit => "9 {digit}")
    expect notes(tab) == [row else "1 1"]
  }
}

test "Back gives a new guest their blank napkin, and Undo the friend's again" {
  tab = open_tab("/")
  tab.visit(friends_link)
  tab.back()
  expect helpers.on_show(tab) == " in major at 240"
  tab.click("Undo napkin")
  expect notes(tab) == ["4 4", "11 4"]
}

test "a dinner that takes the place of a napkin with no holes lists nothing, and Undo mends it" {
  tab = open_saved("major_240_s-8")
  tab.visit("/#{helpers.trio}")
  expect tab.is_visible("Someone has passed you a dinner.")
  tab.click("Move course later")
  expect tab.is_visible("This dinner is now saved in place of yours. Undo brings yours back.")
  expect helpers.entries(tab).is_empty()
  tab.click("Undo move")
  tab.reload()
  expect helpers.saved(tab) == "major_240_s-8" and helpers.row(tab) == ["×1 0"]
}
