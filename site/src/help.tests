import test_tabs { BrowserTab, css, open_tab, role, wait }
import ./helpers { notes, type_keys }

with test_tabs

test "a napkin can be folded, punched, paused, opened and undone by keyboard" {
  tab = open_tab("/")
  type_keys(tab, "shift+right ".repeat(7))
  expect tab.is_visible("This crease mirrors time, so notes come back in reverse.")
  type_keys(tab, "enter")
  wait(2s)

  // The cloth now covers columns 7 to 15, so the punch starts at (11, 7).
  type_keys(tab, "up up left enter")
  expect notes(tab) == ["3 8", "10 8"] and tab.is_visible("Pause")
  type_keys(tab, "p {each("o", "u")}")
  expect tab.is_enabled("Play") and tab.is_disabled("Open it")
  type_keys(tab, "ctrl+z ctrl+z")
  expect notes(tab).is_empty()
  type_keys(tab, "ctrl+shift+z")
  expect notes(tab).size == 2
}

test "two arrows make a diagonal pull, which is dropped if the guest does something else" {
  tab = open_tab("/")
  type_keys(tab, "shift+right shift+up")
  expect tab.has_text(css("#advice"), "trades time for pitch")
  if each(true, false) { tab.press("tab") } else { tab.click("Fold top over bottom") }
  expect not tab.has_text(css("#advice"), "trades time for pitch")
}

test "the help opens and closes" {
  tab = open_tab("/")
  tab.press("?")
  expect tab.is_visible(role(:dialog)) and tab.has_text(role(:dialog), "Nudge a punch")
  tab.click("Back to the table")
  expect not tab.is_visible(role(:dialog))
}

test "a keyboard pull is dropped when the napkin loses the focus" {
  tab = open_tab("/")
  type_keys(tab, "shift+right")
  expect tab.count(css("#folded .piece")) == 2
  tab.focus("Tempo")
  expect tab.count(css("#folded .piece")) == 1
}

test "refolding takes the punch away from where it was aimed" {
  tab = open_tab("/#major_240_e8")
  type_keys(tab, "up")
  expect tab.count(css(".copy")) == 2
  type_keys(tab, "o")
  expect tab.count(css(".copy")) == 0
}

test "tabbing to a chip picks out its family" {
  tab = open_tab("/#major_240_p0.0.0_p1.1.0")
  tab.press_in("Tuning", "tab")
  expect tab.is_focused("Nudge punch 1, Cherry ×1") and tab.count(css(".note.faded")) == 1
  tab.press("tab")
  expect tab.is_focused("Mend punch 1, Cherry") and tab.count(css(".note.faded")) == 1
}

fn faded(tab: BrowserTab) -> List<Bool> {
  List.filled_by(notes(tab).size, i => tab.count(css(".note.faded:nth-child({i + 1})")) == 1)
}

test "each chip picks out the same holes for the keyboard as for the pointer, until it's left" {
  tab = open_tab("/#major_240_p9.0.0_e8_p9.0.0_s-8_p12.3.0")
  chip = each(1, 2, 3)
  tab.hover("Mend punch {chip}, Cherry")
  by_pointer = faded(tab)
  tab.hover("Help")
  tab.focus("Tuning")

  // A chip has two stops, to nudge and to mend.
  for _ in 0..2 * chip - each(1, 0) { tab.press("tab") }
  expect by_pointer.has(true) and faded(tab) == by_pointer
  tab.focus("Tuning")
  expect not faded(tab).has(true)
}

test "a keyboard pull comes straight back, however far it was pushed" {
  tab = open_tab("/")
  type_keys(tab, "{"shift+right ".repeat(20)} shift+left enter")
  expect tab.stored(:local, "napkin") == "\"major_240_e14\""
}
