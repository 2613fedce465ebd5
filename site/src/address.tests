import random
import test_tabs { css, open_blank_tab, open_tab }
import ./helpers { SilentSpeaker, friends_link, notes, open_saved, own_recipe, type_keys }
import ./speaker { Speaker }

with test_tabs, Speaker = SilentSpeaker {}

test "a page that opens at a link tells of damage first, and then of the link" {
  tab = open_blank_tab()
  for key in ["earlier", "napkin"] { tab.store(:local, key, "][") }
  tab.visit(friends_link)

  // The newest notice is on top.
  expect tab.texts(css(".toast")) == [
    "Someone has passed you a napkin. ×",
    "Your saved napkin can't be read, so here's a fresh one. ×",
    "Your earlier napkins can't be read. ×",
  ]
}

test "a copied link has the napkin as it is now" {
  tab = open_tab(friends_link)
  expect notes(tab) == ["4 4", "11 4"]
  tab.click("Fold top over bottom")
  expect tab.address() == "/"
  tab.click("Copy link")
  expect (tab.copied() else "").ends_with("{friends_link}_s-8")
}

test "a copied link has the borrowed napkin, and not the one that's set aside" {
  tab = open_saved(own_recipe)
  tab.visit(friends_link)
  tab.click("Copy link")
  expect (tab.copied() else "").ends_with(friends_link)
}

test "a torn link or a damaged save gives a fresh napkin" {
  tab = open_blank_tab()
  tab.store(:local, "napkin", each("\"major_240_e99\"", "]["))
  tab.visit("/#major_240_e8_p9.")
  expect tab.is_visible("That link is torn, so its napkin can't be opened.")
  expect tab.is_disabled("Fresh napkin")
}

test "Back from a friend's link shows the guest's napkin, and Forward the friend's" {
  tab = helpers.make_mine()
  tab.visit(friends_link)
  tab.back()
  expect helpers.on_show(tab) == "6 2, 9 2 in major at 240" and tab.address() == "/"
  tab.forward()
  expect helpers.on_show(tab) == "4 4, 11 4 in minor at 180"
}

test "Back gives a new guest their blank napkin, and Undo the friend's again" {
  tab = open_tab("/")
  tab.visit(friends_link)
  tab.back()
  expect helpers.on_show(tab) == " in major at 240"
  tab.click("Undo napkin")
  expect notes(tab) == ["4 4", "11 4"]
}

type Browsing = link | back | forward | reload | tempo | undo | redo

test "wherever the browser goes, the tab shows the napkin that its address gives" {
  set_time_limit(120s)
  var dice = random.new(each(1, 2, 3)), behind = 0, ahead = 0
  tab = open_saved(own_recipe)
  for step in 0..40 {
    browsing = Browsing.all[dice.below(Browsing.all.size)]
    match browsing {
      :link => {
        tab.visit("/#lydian_{200 + step}_p9.{dice.below(3)}.0")
        behind += 1
        ahead = 0
      }
      :back if behind > 0 => {
        tab.back()
        behind -= 1
        ahead += 1
      }
      :forward if ahead > 0 => {
        tab.forward()
        behind += 1
        ahead -= 1
      }
      :back | :forward => continue
      :reload => tab.reload()
      :tempo => tab.type("Tempo", "120")
      :undo => type_keys(tab, "ctrl+z")
      :redo => type_keys(tab, "ctrl+shift+z")
    }

    if browsing is :tempo | :undo | :redo { continue }
    row = tab.address().split('.').list().get(1).map(digit => "9 {digit}")
    expect notes(tab) == [row else "1 1"]
  }
}
