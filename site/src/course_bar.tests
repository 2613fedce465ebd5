import random
import test_tabs { css, open_tab, role }
import ./helpers {
  SilentSpeaker, course, entries, link, notes, on_plate, on_show, open_saved, order_special,
  remove_entry, row, saved, trio,
}
import ./speaker { Speaker }

with test_tabs, Speaker = SilentSpeaker {}

test "the trio is made by adding courses, each in the tuning and tempo of the one before" {
  set_time_limit(120s)
  tab = helpers.make_mine()
  tab.type("Times", "2")
  tab.click("Add course")
  tab.type("Tuning", "Bitter (minor)")
  tab.type("Tempo", "120")
  helpers.punch(tab, 0, 4)
  tab.click("Add course")
  tab.type("Tempo", "240")
  helpers.punch(tab, 15, 7)
  expect link(tab) == trio and on_plate(tab) == "3"
  tab.click(course(2))
  tab.click("Add course")
  expect on_plate(tab) == "3" and on_show(tab) == " in minor at 120"
  expect row(tab) == ["×2 2", "×1 1", "×1 0", "×1 1"] and not tab.is_visible("House specials")
}

test "a copy is a course of its own, through Undo and Redo" {
  set_time_limit(120s)
  tab = helpers.make_mine()
  tab.click("Copy course")
  helpers.punch(tab, 15, 0)
  expect row(tab) == ["×1 2", "×1 4"] and tab.texts(css(".family")) == ["Cherry ×2", "Blueberry ×2"]
  tab.click(course(1))
  tab.click("Undo punch")
  expect on_plate(tab) == "2" and notes(tab).size == 2
  tab.click("Undo copy")
  expect row(tab) == ["×1 2"]
  for _ in 0..2 { tab.click("Redo") }
  expect on_plate(tab) == "2" and notes(tab).size == 4

  tab.click("Add course")
  expect tab.count(css("#folded :is(.sour, .tart)")) == 0
  tab.click(course(1))
  expect helpers.cells(tab, "#folded .sour").has("9 3")
  tab.click(course(3))
  helpers.punch(tab, 9, 3)
  expect tab.texts(css(".family")) == ["Cherry ×1"]
}

test "a course moves one place, as one step, and no further than the ends" {
  tab = open_saved(trio)
  expect tab.is_disabled("Move course earlier")
  for _ in 0..2 { tab.press_in("Move course later", "enter") }
  expect link(tab) == "minor_120_p0.4.0/minor_240_p15.7.0/major_240_e8_p9.2.0x2"
  expect on_plate(tab) == "3" and tab.is_disabled("Move course later")
  tab.click("Move course earlier")
  expect link(tab) == "minor_120_p0.4.0/major_240_e8_p9.2.0x2/minor_240_p15.7.0"
  tab.click(course(1))
  tab.click("Undo move")
  expect on_plate(tab) == "3" and row(tab) == ["×1 1", "×1 1", "×2 2"]
}

test "each change of times is a step" {
  tab = open_saved(trio)
  for times in ["3", "4"] { tab.type("Times", times) }
  tab.click("Undo times")
  expect tab.value("Times") == "3" and row(tab) == ["×3 2", "×1 1", "×1 1"]
}

test "a removed course is listed by itself, and the next or else the previous takes its place" {
  (number, left, removed) = each(
    (1, "0 4 in minor at 120", "2 holes, folded once Sweet (major) at 240 ×2"),
    (2, "15 7 in minor at 240", "1 hole, open Bitter (minor) at 120"),
    (3, "0 4 in minor at 120", "1 hole, open Bitter (minor) at 240"),
  )
  tab = open_saved(trio)
  tab.click(course(number))
  tab.click("Remove course")
  expect row(tab).size == 2 and on_show(tab) == left and entries(tab) == [removed]
  expect tab.is_visible("That course is now in Earlier napkins, below.")
  tab.click("Undo removal")
  expect saved(tab) == trio and on_plate(tab) == "{number}" and entries(tab) == [removed]

  remove_entry(tab, 1)
  tab.click("Redo")
  expect on_show(tab) == left
  tab.reload()
  expect row(tab).size == 2 and entries(tab) == [removed]
}

test "a course with no holes isn't listed, and undoing a new one goes back to the one before" {
  tab = open_saved(trio)
  tab.click("Add course")
  tab.click(each("Remove course", "Undo new course"))
  expect saved(tab) == trio and entries(tab).is_empty()
  expect on_plate(tab) == if tab.is_enabled("Redo") { "1" } else { "2" }
}

test "an old link is one course, which can't be removed, and keeps its link" {
  tab = open_tab(helpers.friends_link)
  expect row(tab) == ["×1 2"] and tab.is_disabled("Remove course")
  expect link(tab) == "minor_180_e8_p11.4.0_u"
}

test "there's no ninth course" {
  tab = open_saved("major_240_p0.0.0")
  for _ in 0..7 { tab.click("Copy course") }
  expect row(tab).size == 8 and tab.is_disabled("Add course") and tab.is_disabled("Copy course")
}

test "rearranging a borrowed dinner makes it the guest's, and changing its times doesn't" {
  tab = open_saved("major_240_p1.1.0")
  tab.visit("/#{trio}")
  tab.type("Times", "3")
  expect saved(tab) == "major_240_p1.1.0" and entries(tab).is_empty()
  tab.click(each("Add course", "Copy course", "Move course later", "Remove course"))
  shown = row(tab)
  tab.reload()
  expect row(tab) == shown and entries(tab).last() == "1 hole, open Sweet (major) at 240"
}

test "Back and Forward replace the whole dinner, and begin at its first course" {
  tab = open_saved("major_240_e8_p9.2.0")
  tab.visit("/#{trio}")
  tab.click(course(2))
  tab.back()
  expect row(tab) == ["×1 2"] and entries(tab).is_empty()
  tab.forward()
  tab.click("Copy course")
  expect row(tab) == ["×2 2", "×2 2", "×1 1", "×1 1"]
  expect entries(tab) == ["2 holes, folded once Sweet (major) at 240"]
}

test "a special replaces the whole dinner, until Undo" {
  tab = open_saved(trio)
  tab.click(course(3))
  order_special(tab, "Snowflake")
  expect row(tab) == ["×1 0"] and saved(tab) == trio
  tab.click("Undo special")
  expect row(tab).size == 3 and on_plate(tab) == "1"
}

type Chore = choose | add | repeat | later | remove | tuning | fold | undo | redo

// The model keeps every dinner that there has been, as the recipes of its courses.
test "the dinner agrees with a plain list, through any work, Undo and Redo" {
  set_time_limit(240s)
  var dice = random.new(each(1, 2, 3)), now = 0
  var past: List<List<Text>> = [["major_240_p0.0.0", "major_240_p1.1.0"]]
  tab = open_saved(past[0].join("/"))
  for _ in 0..50 {
    plate = (on_plate(tab).to_int() else panic("a course is chosen")) - 1
    var next = copy past[now]
    (tuning, rest) = past[now][plate].cut('_')
    match Chore.all[dice.below(Chore.all.size)] {
      :choose => {
        tab.click(course(1 + dice.below(next.size)))
        continue
      }
      :add if next.size < 8 => {
        tab.click("Add course")
        next.insert(plate + 1, "{tuning}_240")
      }
      :repeat if next.size < 8 => {
        tab.click("Copy course")
        next.insert(plate + 1, past[now][plate])
      }
      :later if plate < next.size - 1 => {
        tab.click("Move course later")
        next.swap(plate, plate + 1)
      }
      :remove if next.size > 1 => {
        tab.press_in(role(:button, "Remove course"), "enter")
        gone = next.remove(plate)
        expect (tab.stored(:local, "earlier") else "").contains("[\"{gone}\"")
          == gone.contains("_p")
      }
      :tuning => {
        tab.type("Tuning", if tuning == "major" { "Bitter (minor)" } else { "Sweet (major)" })
        next[plate] = "{if tuning == "major" { "minor" } else { "major" }}_{rest else ""}"
      }
      :fold if not next[plate].ends_with("_e8") => {
        tab.click("Fold left over right")
        next[plate] += "_e8"
      }
      :undo if now > 0 => {
        tab.press("ctrl+z")
        now -= 1
        expect saved(tab).cut('@').0 == past[now].join("/")
        continue
      }
      :redo if now < past.size - 1 => {
        tab.press("ctrl+shift+z")
        now += 1
        expect saved(tab).cut('@').0 == past[now].join("/")
        continue
      }
      else => continue
    }

    expect saved(tab).cut('@').0 == next.join("/")
    now += 1
    past.truncate(now)
    past.push(next)
  }
}
