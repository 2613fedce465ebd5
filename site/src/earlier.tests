// How the list is stored, when storage is full or damaged. Its buttons are in earlier_list.tests.
import random
import test_tabs { BrowserTab, css, open_tab, wait }
import ./helpers { SilentSpeaker, entries, entry, notes, on_show, open_saved, remove_entry, saved }
import ./earlier_list { lydian, mine, minor, notice, open_with_two_entries }
import ./speaker { Speaker }

with test_tabs, Speaker = SilentSpeaker {}

// Each napkin here has one hole, and is known by its tempo.
fn recipe_at(tempo: Int) -> Text { "major_{tempo}_p0.0.0" }

fn tempos(tab: BrowserTab) -> List<Int> {
  entries(tab).map(entry => entry.cut_last(' ').1?.to_int() else panic("it ends in a tempo"))
}

fn is_warning(tab: BrowserTab) -> Bool { tab.count(css("#earlier .alert")) > 0 }

fn discard(tab: BrowserTab, tempo: Int) {
  at = tempos(tab).find(tempo) else panic("it's listed")
  remove_entry(tab, at + 1, by_keyboard: true)
  wait(10ms)
}

// It's listed by being a course that's removed, which leaves the rest of the dinner as it was.
fn add_entry(tab: BrowserTab, tempo: Int) {
  tab.press_in("Copy course", "enter")
  tab.type("Tempo", "{tempo}")
  tab.press_in("Remove course", "enter")
  wait(10ms)
}

fn two_tabs() -> List<BrowserTab> {
  first = open_saved(recipe_at(240), list: [100, 110, 120].map(recipe_at))
  [first, open_tab("/")]
}

test "however two tabs change the list while storage comes and goes, every change is kept" {
  set_time_limit(240s)
  var dice = random.new(each(1, 2, 3, 4)), wanted = Set.of([100, 110, 120])
  tabs = two_tabs()
  for step in 0..12 {
    tab = tabs[dice.below(2)]
    is_full = dice.below(2) == 0
    tab.set_storage_full(is_full)
    shown = tempos(tab)
    if dice.below(3) == 0 and not shown.is_empty() {
      gone = shown[dice.below(shown.size)]
      discard(tab, gone)
      _ = wanted.swap_remove(gone)
    } else {
      add_entry(tab, 250 + 10 * step)
      wanted.add(250 + 10 * step)
    }

    expect is_full or not is_warning(tab)
    tab.set_storage_full(false)
  }

  for i, tab in tabs {
    tab.type("Times", "{i + 2}")
    wait(10ms)
    expect not is_warning(tab) and saved(tab).contains("x{i + 2}")
  }

  for tab in tabs {
    tab.reload()
    expect tempos(tab).sorted() == wanted.keys().sorted()
  }
}

test "a removal that couldn't be stored doesn't take a napkin that another tab has listed since" {
  [first, second] = two_tabs() else panic("there are two")
  first.set_storage_full(true)
  add_entry(first, 300)
  for tempo in [110, 120] { discard(first, tempo) }
  first.set_storage_full(false)
  add_entry(second, 110)
  first.type("Times", "2")
  first.reload()
  expect tempos(first) == [300, 110, 100]
}

test "while the list can't be stored, Undo still lists an entry that another tab has removed" {
  [first, second] = two_tabs() else panic("there are two")
  first.set_storage_full(true)
  add_entry(first, 300)
  first.press_in("Add to dinner: napkin 3", "enter")
  first.set_storage_full(false)
  discard(second, 110)
  expect tempos(first) == [300, 100, 120]
  first.press_in("Undo new course", "enter")
  first.reload()
  expect tempos(first) == [110, 300, 100, 120]
}

test "a list that can't be stored is reported, and the napkin that it lacks stays saved" {
  tab = open_with_two_entries()
  tab.set_storage_full(true)
  tab.click(each("Fresh napkin", entry(1)))
  tab.click("Fold top over bottom")
  expect entries(tab) == [lydian, minor, mine] and not tab.is_visible(notice)
  expect tab.has_text(css("#earlier .alert"), "This browser can't store the list.")
  expect tab.is_visible("Your changes couldn't be saved on this device.")
  tab.reload()
  expect on_show(tab) == "1 1 in lydian at 300" and entries(tab) == [minor, mine]
}

test "once there's room again, the list and the new napkin are both saved" {
  tab = open_with_two_entries()
  tab.set_storage_full(true)
  tab.click("Fresh napkin")
  tab.set_storage_full(false)
  if each(true, false) { tab.click("Fold top over bottom") } else { remove_entry(tab, 3) }
  expect tab.count(css("#earlier .alert")) == 0
  tab.reload()
  expect notes(tab).is_empty() and entries(tab)[..2] == [lydian, minor]
}

test "saving resumes in a tab whose storage was full, though another has changed the list" {
  set_time_limit(120s)
  first = open_saved("major_240_e8_p9.2.0", list: ["minor_180_p5.5.3"])
  first.set_storage_full(true)
  helpers.press(first, "Fresh napkin")
  expect first.count(css("[role=alert]")) == 2
  first.set_storage_full(false)
  second = open_tab("/")
  remove_entry(second, 1)
  wait(1s)
  helpers.punch(first, 3, 4)
  expect first.count(css("[role=alert]")) == 0
  first.reload()
  expect notes(first) == ["3 4"] and entries(first) == [mine] and entries(second) == [mine]
}

test "a list that can't be read is reported, and isn't erased by the next entry" {
  tab = open_with_two_entries()
  tab.store(:local, "earlier", "][")
  tab.reload()
  expect tab.is_visible("Your earlier napkins can't be read.")
  tab.click("Fresh napkin")
  expect entries(tab) == [lydian] and tab.stored(:local, "earlier.unread") == "]["
}
