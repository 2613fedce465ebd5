import test_tabs { css, open_blank_tab, open_tab }
import ./helpers { SilentSpeaker, notes, press }
import ./speaker { Speaker }

with test_tabs, Speaker = SilentSpeaker {}

test "a reload keeps the holes, the folds and the tuning" {
  tab = open_tab("/")
  press(tab, "Fold left over right")
  helpers.punch(tab, 9, 2)
  tab.type("Tuning", "Bitter (minor)")
  tab.reload()
  expect notes(tab) == ["6 2", "9 2"] and tab.count(css("#folded .piece")) == 2
  expect tab.value("Tuning") == "minor" and tab.is_enabled("Play")
}

test "a reload keeps what Undo, Redo or mending did" {
  (buttons, left) = each(
    ("Mend punch 1, Cherry", "1 1"),
    ("Mend punch 1, Cherry|Undo mend", "0 0, 1 1"),
    ("Mend punch 1, Cherry|Undo mend|Redo", "1 1"),
  )
  tab = open_tab("/#major_240_p0.0.0_p1.1.1")
  for button in buttons.split('|') { tab.click(button) }
  tab.reload()
  expect notes(tab).join(", ") == left
}

test "the page still works when nothing can be saved" {
  tab = open_tab("/")
  tab.set_storage_full(true)
  press(tab, "Fold left over right")
  expect tab.count(css("#folded .piece")) == 2
}

test "a save that can't be read is reported, and isn't erased by the next one" {
  damaged = each("\"dorian_240_p1.1.0\"", "\"major_240_p1.1.0_e99\"", "][")
  tab = open_blank_tab()
  tab.store(:local, "napkin", damaged)
  tab.visit("/")
  notice = "Your saved napkin can't be read, so here's a fresh one."
  expect tab.is_visible(notice)
  tab.click("Fold left over right")
  expect tab.stored(:local, "napkin.unread") == damaged
  tab.reload()
  expect not tab.is_visible(notice)
}
