import test_tabs { BrowserTab, css, open_tab, wait }
import ./dining { notes, press, punch }

with test_tabs

// The second punch goes through the first one's hole, and through one more layer.
fn overlapping_punches() -> BrowserTab {
  tab = open_tab("/")
  punch(tab, 5, 4)
  press(tab, "Fold left over right")
  punch(tab, 10, 4)
  expect tab.texts(css(".family")) == ["Cherry ×1", "Blueberry ×2"]
  tab
}

test "undoing a punch keeps the earlier hole that it went through" {
  tab = overlapping_punches()
  tab.click("Undo punch")
  expect notes(tab) == ["5 4"]
  tab.click("Undo fold")
  tab.click("Undo punch")
  expect notes(tab).is_empty() and tab.is_disabled("Undo") and tab.is_disabled("Play")
  for _ in 0..3 { tab.click("Redo") }
  expect notes(tab) == ["5 4", "10 4"] and tab.is_disabled("Redo")
}

test "mending the earlier punch leaves all of the later one, even on a double click" {
  tab = overlapping_punches()
  tab.hover("Mend punch 1, Cherry")
  expect tab.attribute(css(".note.faded"), "transform") == "translate(10.5 4.5)"
  tab.double_click("Mend punch 1, Cherry")
  expect notes(tab) == ["5 4", "10 4"] and tab.texts(css(".family")) == ["Blueberry ×2"]
  tab.click("Undo mend")
  expect tab.count(css(".family")) == 2 and tab.count(css(".note.faded")) == 0
}

test "a fresh napkin can be undone" {
  tab = overlapping_punches()
  tab.click("Fresh napkin")
  expect notes(tab).is_empty() and tab.is_disabled("Open it")
  tab.click("Undo napkin")
  expect notes(tab) == ["5 4", "10 4"] and tab.is_enabled("Open it")
}

test "sliding the tempo is one step" {
  tab = open_tab("/")
  tab.type("Tempo", "250")
  tab.type("Tempo", "300")
  tab.click("Undo tempo")
  expect tab.value("Tempo") == "240" and tab.is_disabled("Undo")
}

test "each chip mends its own family" {
  tab = open_tab("/#major_240_p0.0.0_p1.1.1_p2.2.2")
  tab.click("Mend punch 2, Blueberry")
  expect notes(tab) == ["0 0", "2 2"]
}

test "a fresh napkin keeps the tuning and the tempo" {
  tab = open_tab("/#minor_180_p0.0.0")
  tab.click("Fresh napkin")
  expect tab.value("Tuning") == "minor" and tab.value("Tempo") == "180"
}

test "three presses on Redo's spot redo three steps" {
  set_time_limit(120s)
  (width, height, by_touch) = each((900, 800, false), (1024, 768, true), (820, 1180, true))
  tab = dining.open_window(width, height, has_touch: by_touch)
  for button in ["Add course", "Fold left over right"] { press(tab, button) }
  punch(tab, 9, 2)
  punch(tab, 12, 6)
  for button in ["Undo punch", "Undo punch", "Undo fold"] { tab.click(button) }
  spot = dining.middle(tab, "Redo")
  for _ in 0..3 {
    dining.press_at(tab, spot, by_touch)
    wait(1s)
  }

  expect dining.on_plate(tab) == "2" and notes(tab) == ["3 6", "6 2", "9 2", "12 6"]
}

test "a double click on a new page punches one hole, and the plate stays put" {
  tab = dining.open_window(each(930, 960), 800)
  plate = tab.bounding_box(css("#folded"))
  dining.aim(tab, 3, 4)
  for _ in 0..2 {
    tab.pointer_down()
    tab.pointer_up()
  }

  expect notes(tab) == ["3 4"] and tab.bounding_box(css("#folded")) == plate
}
