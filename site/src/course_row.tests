import test_tabs { css }
import ./helpers { SilentSpeaker, course, on_plate, on_show, open_saved, row, trio, type_keys }
import ./speaker { Speaker }

with test_tabs, Speaker = SilentSpeaker {}

test "the row shows each course's number, picture and times" {
  tab = open_saved(trio)
  expect tab.texts(css(".tile b")) == ["1", "2", "3"] and row(tab) == ["×2 2", "×1 1", "×1 1"]
  expect tab.name_of(course(1)) == "Course 1, played 2 times"
  expect on_plate(tab) == "1" and on_show(tab) == "6 2, 9 2 in major at 240"
}

test "choosing a course puts it on the plate at once, and isn't a step" {
  tab = open_saved(trio)
  if each(true, false) { tab.click(course(2)) } else { tab.press_in(course(1), "right") }
  expect on_plate(tab) == "2" and on_show(tab) == "0 4 in minor at 120"
  expect tab.count(css("#folded .piece")) == 1 and tab.is_disabled("Undo")
  tab.reload()
  expect on_plate(tab) == "1"
}

test "work on a course concerns it alone, and Undo and Redo show the course that they change" {
  tab = open_saved("major_240_p0.0.0/major_240_p0.0.0")
  tab.type("Tempo", "120")
  tab.click(course(2))
  tab.type("Tempo", "300")
  tab.type("Tuning", "Bitter (minor)")
  tab.click("Mend punch 1, Cherry")
  tab.click("Fold left over right")
  expect tab.stored(:local, "napkin") == `"major_120_p0.0.0/minor_300_e8"`
  for noun in ["fold", "mend", "tuning", "tempo"] {
    tab.click(course(1))
    expect on_show(tab) == "0 0 in major at 120"
    tab.click("Undo {noun}")
    expect on_plate(tab) == "2"
  }

  tab.click("Undo tempo")
  expect on_plate(tab) == "1" and on_show(tab) == "0 0 in major at 240"
  for number in ["1", "2"] {
    tab.click("Redo")
    expect on_plate(tab) == number
  }
}

test "a punch that's aimed at one course isn't left hanging over the next" {
  tab = open_saved("major_240/major_240")
  type_keys(tab, "up")
  expect tab.count(css(".sight")) == 1
  tab.press_in(course(1), "right")
  expect tab.count(css(".sight")) == 0
}
