import test_tabs { css, open_tab }
import ./dining {
  SilentSpeaker, course, entries, link, notes, on_plate, on_show, open_saved, row, saved, trio,
}
import ./speaker { Speaker }

with test_tabs, Speaker = SilentSpeaker {}

test "the trio is made by adding courses, each in the tuning and tempo of the one before" {
  set_time_limit(120s)
  tab = dining.make_trio()
  expect link(tab) == trio and on_plate(tab) == "3"
  tab.click(course(2))
  tab.click("Add course")
  expect on_plate(tab) == "3" and on_show(tab) == " in minor at 120"
  expect row(tab) == ["×2 2", "×1 1", "×1 0", "×1 1"] and not tab.is_visible("House specials")
}

test "a copy is a course of its own, through Undo and Redo" {
  set_time_limit(120s)
  tab = dining.make_mine()
  tab.click("Copy course")
  dining.punch(tab, 15, 0)
  expect row(tab) == ["×1 2", "×1 4"] and tab.texts(css(".family")) == ["Cherry ×2", "Blueberry ×2"]
  tab.click(course(1))
  tab.click("Undo punch")
  expect on_plate(tab) == "2" and notes(tab).size == 2
  tab.click("Undo copy")
  expect row(tab) == ["×1 2"]
  for _ in 0..2 { tab.click("Redo") }
  expect on_plate(tab) == "2" and notes(tab).size == 4

  tab.click("Add course")
  expect tab.count(css("#folded :is(.sour, .tart)")) == 0
  tab.click(course(1))
  expect dining.cells(tab, "#folded .sour").has("9 3")
  tab.click(course(3))
  dining.punch(tab, 9, 3)
  expect tab.texts(css(".family")) == ["Cherry ×1"]
}

test "a course moves one place, as one step, and no further than the ends" {
  tab = open_saved(trio)
  expect tab.is_disabled("Move course earlier")
  for _ in 0..2 { tab.press_in("Move course later", "enter") }
  expect link(tab) == "minor_120_p0.4.0/minor_240_p15.7.0/major_240_e8_p9.2.0x2"
  expect on_plate(tab) == "3" and tab.is_disabled("Move course later")
  tab.click("Move course earlier")
  expect link(tab) == "minor_120_p0.4.0/major_240_e8_p9.2.0x2/minor_240_p15.7.0"
  tab.click(course(1))
  tab.click("Undo move")
  expect on_plate(tab) == "3" and row(tab) == ["×1 1", "×1 1", "×2 2"]
}

test "each change of times is a step" {
  tab = open_saved(trio)
  for times in ["3", "4"] { tab.type("Times", times) }
  tab.click("Undo times")
  expect tab.value("Times") == "3" and row(tab) == ["×3 2", "×1 1", "×1 1"]
}

test "a removed course is listed by itself, and the next or else the previous takes its place" {
  (number, left, entry) = each(
    (1, "0 4 in minor at 120", "2 holes, folded once Sweet (major) at 240 ×2"),
    (2, "15 7 in minor at 240", "1 hole, open Bitter (minor) at 120"),
    (3, "0 4 in minor at 120", "1 hole, open Bitter (minor) at 240"),
  )
  tab = open_saved(trio)
  tab.click(course(number))
  tab.double_click("Remove course")
  expect row(tab).size == 2 and on_show(tab) == left and entries(tab) == [entry]
  expect tab.is_visible("That course is now in Earlier napkins, below.")
  tab.click("Undo removal")
  expect saved(tab) == trio and on_plate(tab) == "{number}" and entries(tab) == [entry]

  for button in ["Remove napkin 1", "Remove", "Redo"] { tab.click(button) }
  expect on_show(tab) == left
  tab.reload()
  expect row(tab).size == 2 and entries(tab) == [entry]
}

test "a course with no holes isn't listed, and undoing a new one goes back to the one before" {
  tab = open_saved(trio)
  tab.click("Add course")
  tab.click(each("Remove course", "Undo new course"))
  expect saved(tab) == trio and entries(tab).is_empty()
  expect on_plate(tab) == if tab.is_enabled("Redo") { "1" } else { "2" }
}

test "an old link is one course, which can't be removed, and keeps its link" {
  tab = open_tab(dining.friends_link)
  expect row(tab) == ["×1 2"] and tab.is_disabled("Remove course")
  expect link(tab) == "minor_180_e8_p11.4.0_u"
}

test "there's no ninth course" {
  tab = open_saved("major_240_p0.0.0")
  for _ in 0..7 { tab.click("Copy course") }
  expect row(tab).size == 8 and tab.is_disabled("Add course") and tab.is_disabled("Copy course")
}

test "rearranging a borrowed dinner makes it the guest's, and changing its times doesn't" {
  tab = open_saved("major_240_p1.1.0")
  tab.visit("/#{trio}")
  tab.type("Times", "3")
  expect saved(tab) == "major_240_p1.1.0" and entries(tab).is_empty()
  tab.click(each("Add course", "Copy course", "Move course later", "Remove course"))
  shown = row(tab)
  tab.reload()
  expect row(tab) == shown and entries(tab).last() == "1 hole, open Sweet (major) at 240"
}

test "Back and Forward replace the whole dinner, and begin at its first course" {
  tab = open_saved("major_240_e8_p9.2.0")
  tab.visit("/#{trio}")
  tab.click(course(2))
  tab.back()
  expect row(tab) == ["×1 2"] and entries(tab).is_empty()
  tab.forward()
  tab.click("Copy course")
  expect row(tab) == ["×2 2", "×2 2", "×1 1", "×1 1"]
  expect entries(tab) == ["2 holes, folded once Sweet (major) at 240"]
}

test "a special replaces the whole dinner, until Undo" {
  tab = open_saved(trio)
  tab.click(course(3))
  for button in ["Specials", "Serve the Snowflake"] { tab.click(button) }
  expect row(tab) == ["×1 0"] and saved(tab) == trio
  tab.click("Undo special")
  expect row(tab).size == 3 and on_plate(tab) == "1"
}
