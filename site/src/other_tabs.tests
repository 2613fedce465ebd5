import test_tabs { css, open_tab, wait }
import ./helpers {
  SilentSpeaker, course, friends_link, notes, on_plate, open_saved, own_recipe, punch, saved,
  store_dinner, switch, trio, type_keys,
}
import ./speaker { Speaker }

with test_tabs, Speaker = SilentSpeaker {}

test "a tab that couldn't save stops following the others, and its next step replaces their work" {
  set_time_limit(120s)
  trouble = "Your changes couldn't be saved on this device."
  first = open_saved("major_240_e8_p9.2.0")
  first.set_storage_full(true)
  punch(first, 11, 5)
  expect first.is_visible(trouble)
  first.set_storage_full(false)
  second = open_tab("/")
  second.set_frame_rate(4)
  punch(second, 14, 9)
  wait(1s)
  expect notes(second).has("14 9") and notes(first) == ["4 5", "6 2", "9 2", "11 5"]
  punch(first, 13, 1)
  wait(1s)
  expect not first.is_visible(trouble) and saved(first) == "major_240_e8_p9.2.0_p11.5.1_p13.1.2"
  for tab in [first, second] {
    expect notes(tab) == ["2 1", "4 5", "6 2", "9 2", "11 5", "13 1"]
  }
}

test "two tabs share one napkin, and neither can undo the other's work" {
  (first, second) = (open_tab("/"), open_tab("/"))
  first.click("Fold left over right")
  second.click("Fold top over bottom")
  wait(2s)
  expect first.count(css("#folded .piece")) == 4 and first.is_disabled("Undo")
}

test "slowing down a friend's napkin in a new tab leaves the guest's alone" {
  (own, friends) = (open_saved(own_recipe), open_tab(friends_link))
  friends.type("Tempo", "120")
  friends.close()
  wait(1s)
  expect notes(own) == ["1 1"]
}

test "a friend's napkin stays in its tab while the guest works on their own in another" {
  (own, friends) = (open_saved(own_recipe), open_tab(friends_link))
  own.click("Fold left over right")
  wait(1s)
  expect friends.address() == friends_link and notes(friends) == ["4 4", "11 4"]
  friends.click("Undo napkin")
  expect notes(friends) == ["1 1"] and friends.is_enabled("Open it")
}

test "after another tab's change, a tab shows the napkin that its address gives" {
  set_time_limit(120s)
  tab = open_saved(own_recipe)
  tab.visit(each("/", friends_link, "/#{own_recipe}", "/#torn"))
  type_keys(tab, each("", "ctrl+z ctrl+shift+z", "shift+right enter"))
  store_dinner(tab, "major_240_p5.5.0")
  wait(1s)
  shown = notes(tab)
  tab.reload()
  expect notes(tab) == shown
}

test "each tab keeps its own course and switch while another rearranges the dinner" {
  set_time_limit(120s)
  (tab, other) = (open_saved("major_240_p0.0.0/major_240_p0.0.0/major_240"), open_tab("/"))
  for button in [course(2), "This course"] { tab.click(button) }
  for (button, number) in [
    ("Move course later", "1"),
    ("Move course earlier", "2"),
    ("Copy course", "3"),
    ("Remove course", "2"),
    ("Remove course", "2"),
  ] {
    other.press_in(button, "enter")
    wait(1s)
    expect on_plate(tab) == number and helpers.row(tab) == helpers.row(other)
  }

  expect notes(tab).is_empty() and tab.is_disabled("Undo")
  expect switch(tab) == "This course" and switch(other) == "Whole dinner"
}

test "a tab keeps its course through another's first punch, but not through another dinner" {
  tab = open_saved("major_240/major_240")
  tab.click(course(2))
  for (recipe, number) in [("major_240_p5.5.0/major_240", "2"), (trio, "1")] {
    store_dinner(tab, recipe)
    wait(1s)
    expect on_plate(tab) == number
  }
}
