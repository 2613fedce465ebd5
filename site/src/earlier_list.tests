import random
import test_tabs { BrowserTab, css, open_tab, wait }
import ./helpers {
  SilentSpeaker, entries, entry, friends_link, listed, make_mine, notes, on_show, open_saved,
  order_special, remove_entry, saved, store_dinner, store_list, type_keys,
}
import ./napkin { Dye }
import ./speaker { Speaker }

with test_tabs, Speaker = SilentSpeaker {}

pub const mine = "2 holes, folded once Sweet (major) at 240"
pub const notice = "Yours is now in Earlier napkins, below."

test "Fresh napkin lists the guest's with a picture, and says where it went" {
  tab = make_mine()
  tab.click("Fresh napkin")
  expect entries(tab) == [mine] and tab.is_visible(notice)
  expect tab.stored(:local, "earlier") == `{"recipes":["major_240_e8_p9.2.0"]}`
  expect tab.count(css(".entry .miniature circle")) == 2
  for x in ["6.5", "9.5"] {
    expect tab.attribute(css(".entry [cx='{x}'][cy='-2.5']"), "fill") == Dye.cherry.color
  }
}

test "a napkin with no holes isn't listed" {
  tab = open_tab("/")
  tab.click("Fold left over right")
  tab.click("Fresh napkin")
  expect entries(tab).is_empty() and not tab.is_visible(notice)
}

test "working on a borrowed napkin lists the guest's, and listening to it doesn't" {
  tab = make_mine()
  tab.visit(friends_link)
  tab.back()
  tab.forward()
  tab.type("Tempo", "120")
  tab.click("Fresh napkin")
  tab.click("Undo napkin")
  wait(2s)
  expect entries(tab).is_empty()
  match each("fold", "punch", "mend") {
    "fold" => tab.click("Fold top over bottom")
    "punch" => helpers.punch(tab, 0, 0)
    else => tab.click("Mend punch 1, Cherry")
  }

  expect entries(tab) == [mine] and tab.is_visible(notice)
}

test "a napkin is listed again if it differs in any way, and otherwise moves to the top" {
  tab = open_tab("/")
  first = "major_240_e8_p9.2.0"
  others = "minor_240_e8_p9.2.0 major_250_e8_p9.2.0 major_240_e8_p9.2.1 major_240_e8_p9.2.0_u"
  for own in "{first} {others} major_240_p6.2.0_p9.2.0_e8 {first}".words() {
    store_dinner(tab, own)
    wait(1s)
    tab.click("Fresh napkin")
  }

  expect entries(tab).size == 6 and entries(tab)[5] == "2 holes, folded once Bitter (minor) at 240"
}

test "a napkin can be had back after Fresh napkin and a reload" {
  tab = make_mine()
  for button in ["Fresh napkin", "Undo napkin", "Fresh napkin"] { tab.click(button) }
  tab.reload()
  expect tab.is_disabled("Fresh napkin") and entries(tab) == [mine]
  tab.click(entry(1))
  expect on_show(tab) == "6 2, 9 2 in major at 240" and entries(tab) == [mine]
  expect tab.stored(:local, "napkin") == "\"major_240_e8_p9.2.0\""
}

test "tabs share the list, and an entry stays as it was whatever is done on the plate" {
  set_time_limit(120s)
  (first, second) = (make_mine(), open_tab(friends_link))
  first.click("Pause")
  expect entries(second).is_empty()
  second.click("Fold top over bottom")
  second.reload()
  second.set_frame_rate(10)
  wait(1s)
  expect entries(first) == [mine] and entries(second) == [mine]
  second.click(entry(1))
  both: List<Text> = ["2 holes, folded once Bitter (minor) at 180", mine]
  expect entries(second) == both
  wait(3s)
  helpers.punch(second, 15, 0)
  expect notes(second).size == 4 and entries(second) == both and entries(first) == both
  expect second.count(css(".entry .miniature circle")) == 4
}

// The guest's own napkin is `lydian`, and the entries are `minor` and `mine`.
pub fn open_with_two_entries() -> BrowserTab {
  open_saved("lydian_300_p1.1.0", list: ["minor_180_p5.5.3", "major_240_e8_p9.2.0"])
}

pub const lydian = "1 hole, open Sparkling (Lydian) at 300"
pub const minor = "1 hole, open Bitter (minor) at 180"

test "choosing an entry is one step, by keyboard or by a click" {
  tab = open_with_two_entries()
  if each(true, false) {
    tab.press_in(entry(2), "enter")
    expect tab.is_focused(entry(3))
  } else {
    tab.click(entry(2))
  }

  expect on_show(tab) == "6 2, 9 2 in major at 240" and entries(tab) == [lydian, minor, mine]
  tab.click("Undo napkin")
  expect on_show(tab) == "1 1 in lydian at 300" and entries(tab) == [lydian, minor, mine]
  expect tab.is_disabled("Undo")
}

test "choosing an entry makes it the guest's, even if a link has already put it on show" {
  tab = open_with_two_entries()
  tab.visit("/#minor_180_p5.5.3")
  tab.click(entry(1))
  tab.reload()
  expect tab.address() == "/" and notes(tab) == ["5 5"] and entries(tab) == [lydian, minor, mine]
}

test "an entry is removed by its own button, and only after confirming" {
  tab = open_with_two_entries()
  tab.press_in("Remove napkin 2", "enter")
  if each(true, false) { tab.press("escape") } else { tab.click("Cancel") }
  expect entries(tab) == [minor, mine]
  remove_entry(tab, 2, by_keyboard: true)
  tab.press("tab")
  expect tab.is_focused(entry(1))
  tab.reload()
  expect entries(tab) == [minor] and notes(tab) == ["1 1"]
}

test "the entry that was asked about is removed, whatever another tab lists meanwhile" {
  (tab, other) = (open_with_two_entries(), open_tab("/"))
  tab.click("Remove napkin 1")
  other.click("Fresh napkin")
  wait(1s)
  tab.click("Remove")
  wait(1s)
  expect entries(tab) == [lydian, mine] and entries(other) == [lydian, mine]
}

test "Redo lists a napkin again, if it was removed after Undo" {
  tab = open_with_two_entries()
  for button in ["Fresh napkin", "Undo napkin"] { tab.click(button) }
  remove_entry(tab, 1)
  expect entries(tab) == [minor, mine]
  tab.click("Redo")
  expect entries(tab) == [lydian, minor, mine]
}

test "Undo doesn't lose a chosen napkin whose entry was removed while it lay on the plate" {
  tab = open_with_two_entries()
  tab.click(entry(2))
  remove_entry(tab, 3)
  tab.click("Undo napkin")
  expect entries(tab) == [mine, lydian, minor]
}

test "an entry that can't be read stays in the list" {
  tab = open_with_two_entries()
  store_list(tab, ["dorian_240_p1.1.0"])
  tab.click("Fresh napkin")
  tab.reload()
  expect entries(tab) == [lydian, "Napkin 2 can't be read."]
}

type Activity = punch | fold | fresh | link | back | special | choose | undo | redo | reload

test "whatever two tabs do, no entry goes, and a saved napkin that's replaced is listed" {
  set_time_limit(240s)
  var dice = random.new(each(1, 2, 3)), replaced = 0
  tabs = [open_with_two_entries(), open_tab("/")]
  tabs[1].set_frame_rate(4)
  for step in 0..50 {
    tab = tabs[dice.below(2)]
    (own, kept) = (saved(tab), listed(tab))
    activity = Activity.all[dice.below(Activity.all.size)]
    was_at_link = tab.address() != "/"
    match activity {
      :punch => type_keys(tab, "up up enter")
      :fold => type_keys(tab, "shift+right enter")
      :fresh => if tab.is_enabled("Fresh napkin") { tab.press_in("Fresh napkin", "enter") }
      :link => tab.visit("/#minor_{100 + step}_p9.{dice.below(3)}.0")
      :back => if was_at_link { tab.back() }
      :special => order_special(tab, "Parcel", by_keyboard: true)
      :choose => tab.press_in(entry(1 + dice.below(kept.size)), "enter")
      :undo => type_keys(tab, "ctrl+z")
      :redo => type_keys(tab, "ctrl+shift+z")
      :reload => tab.reload()
    }

    wait(10ms)
    expect kept.all(old_entry => listed(tab).has(old_entry))
      and entries(tabs[0]) == entries(tabs[1])
    may_be_own_work = activity is :undo | :redo or (activity is :punch | :fold and not was_at_link)
    if own.contains("_p") and saved(tab) != own and not may_be_own_work {
      expect listed(tab)[0] == own
      replaced += 1
    }
  }

  expect replaced >= 3
}

const trio_entry =
  "4 holes, 3 courses Sweet (major) at 240 ×2, Bitter (minor) at 120, Bitter (minor) at 240"

test "a whole dinner is listed, with a picture of each course, and can be had back" {
  tab = open_saved(helpers.trio)
  tab.click("Fresh dinner")
  tab.reload()
  expect tab.is_disabled("Fresh napkin") and entries(tab) == [trio_entry]
  for i, holes in [2, 1, 1] {
    expect tab.count(css(".entry .miniature:nth-child({i + 1}) circle")) == holes
  }

  tab.click(entry(1))
  tab.click("Copy link")
  expect saved(tab) == helpers.trio and (tab.copied() else "").ends_with("/#{helpers.trio}")
}

test "a dinner is listed if any of its courses has holes" {
  (last, count) = each(("major_240_e8", 0), ("major_240_p1.1.0", 1))
  tab = open_saved("major_240/{last}")
  tab.click("Fresh dinner")
  expect entries(tab).size == count
}

test "Add to dinner copies an entry's courses in after the plate's, or says why it can't" {
  tab = open_saved(helpers.trio)
  tab.click("Fresh dinner")
  tab.click(entry(1))
  tab.click("Add to dinner: napkin 1")
  (b3, e4, a4) = ("major_240_e8_p9.2.0x2", "minor_120_p0.4.0", "minor_240_p15.7.0")
  too_many = "That would make 9 courses, and a dinner has room for 8."
  expect helpers.link(tab) == [b3, b3, e4, a4, e4, a4].join("/") and helpers.on_plate(tab) == "2"
  expect not tab.is_visible(too_many)
  tab.press_in("Add to dinner: napkin 1", "enter")
  expect helpers.row(tab).size == 6 and tab.is_visible(too_many)
  tab.click("Undo new course")
  expect saved(tab) == helpers.trio and entries(tab) == [trio_entry]
}

test "adding an entry to a borrowed dinner makes it the guest's" {
  tab = open_with_two_entries()
  tab.visit(friends_link)
  tab.click("Add to dinner: napkin 2")
  tab.reload()
  expect helpers.link(tab) == "minor_180_e8_p11.4.0_u/major_240_e8_p9.2.0"
  expect entries(tab) == [lydian, minor, mine]
}

// The plate has a hole on beat 1, E4, and mine is the only entry.
fn after_adding_mine() -> BrowserTab {
  tab = make_mine()
  helpers.press(tab, "Fresh napkin")
  helpers.punch(tab, 0, 4)
  tab.click("Add to dinner: napkin 1")
  wait(6s)
  tab
}

test "undoing Add to dinner lists the entry again if it has been removed, and says so" {
  set_time_limit(120s)
  tab = after_adding_mine()
  remove_entry(tab, 1)
  tab.click("Undo new course")
  expect entries(tab) == [mine] and tab.is_visible("That napkin is now in Earlier napkins, below.")
  tab.reload()
  expect helpers.link(tab) == "major_240_p0.4.0" and entries(tab) == [mine]
}

test "an entry that's removed after undoing Add to dinner stays removed" {
  set_time_limit(120s)
  tab = after_adding_mine()
  tab.click("Undo new course")
  expect entries(tab) == [mine] and tab.count(css(".toast")) == 0
  remove_entry(tab, 1)
  tab.click("Undo punch")
  tab.reload()
  expect entries(tab).is_empty()
}

type Retrieval = choose | add | punch | link

test "however entries are brought back and then removed, undoing it all lists each one whole" {
  set_time_limit(240s)
  var dice = random.new(each(1, 2, 3, 4)), brought = Set<Text>()
  tab = open_saved("lydian_300_p1.1.0", list: [
    "minor_180_p5.5.3x3",
    "major_240/major_240_e8_p9.2.0",
    helpers.trio,
  ])
  for step in 0..6 {
    at = dice.below(listed(tab).size)
    (wanted, courses) = (listed(tab)[at], helpers.row(tab).size)
    match Retrieval.all[dice.below(Retrieval.all.size)] {
      :choose => {
        if wanted != saved(tab).cut('@').0 { brought.add(wanted) }
        tab.press_in(entry(at + 1), "enter")
      }
      :add => {
        tab.press_in("Add to dinner: napkin {at + 1}", "enter")
        if helpers.row(tab).size > courses { brought.add(wanted) }
      }
      :punch => type_keys(tab, "up up enter")
      :link => tab.visit("/#minor_{100 + step}_p9.0.0")
    }
  }

  while not listed(tab).is_empty() { remove_entry(tab, 1, by_keyboard: true) }
  while tab.count(css("[aria-label='Undo']")) == 0 { type_keys(tab, "ctrl+z") }
  expect brought.size > 0 and listed(tab).sorted() == brought.keys().sorted()
}

test "undoing Add to dinner lists a removed dinner again, with its times" {
  tab = open_saved("major_240_p0.5.0", list: [helpers.trio])
  tab.press_in("Add to dinner: napkin 1", "enter")
  remove_entry(tab, 1, by_keyboard: true)
  tab.click("Undo new course")
  expect tab.is_visible("That dinner is now in Earlier napkins, below.")
  expect entries(tab) == [trio_entry] and listed(tab) == [helpers.trio]
}

test "undoing the choice of an entry that has been removed says that it's listed again" {
  tab = open_tab("/")
  store_list(tab, ["major_240_e8_p9.2.0"])
  tab.press_in(entry(1), "enter")
  remove_entry(tab, 1, by_keyboard: true)
  expect entries(tab).is_empty() and not tab.is_visible(notice)
  tab.click("Undo napkin")
  expect entries(tab) == [mine] and tab.is_visible(notice)
}

test "undoing Copy course lists nothing" {
  tab = open_saved("major_240_e8_p9.2.0")
  for button in ["Copy course", "Undo copy"] { tab.click(button) }
  expect entries(tab).is_empty() and tab.count(css(".toast")) == 0
}

test "an entry gives its holes and folds, and so does the question about removing it" {
  tab = open_tab("/")
  store_list(tab, ["major_240_e8_s-8_p11.2.0", "major_240_e8_s-8_e12_p13.2.0x3"])
  expect entries(tab) == [
    "4 holes, folded twice Sweet (major) at 240",
    "8 holes, folded 3 times Sweet (major) at 240 ×3",
  ]
  tab.click("Remove napkin 2")
  expect tab.texts(css("dialog :is(h2, p)"))
    == ["Remove this napkin for good?", "8 holes, folded 3 times. Sweet (major) at 240 ×3."]
}
