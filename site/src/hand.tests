import test_tabs { BrowserTab, css, open_tab, wait }
import ./helpers { aim, notes, press, punch, type_keys }

with test_tabs

fn pieces(tab: BrowserTab) -> Int { tab.count(css("#folded .piece")) }

// Holds the left edge six cells to the right, which creases the napkin after its third beat.
fn hold_a_fold(tab: BrowserTab) {
  aim(tab, 0, 8)
  tab.pointer_down()
  aim(tab, 6, 8)
  expect pieces(tab) == 2
}

test "dragging an edge folds the napkin, and doesn't punch it" {
  tab = open_tab("/")
  hold_a_fold(tab)
  tab.pointer_up()
  wait(2s)
  punch(tab, 4, 1)
  expect notes(tab) == ["1 1", "4 1"]
}

test "a fold is abandoned by Escape, or by dragging it back" {
  tab = open_tab("/")
  hold_a_fold(tab)
  if each(true, false) { tab.press("escape") } else { aim(tab, 0, 8) }
  tab.pointer_up()
  expect pieces(tab) == 1 and notes(tab).is_empty() and tab.is_disabled("Open it")
}

test "a finger folds a corner, whatever a second finger does meanwhile" {
  tab = open_tab("/")
  tab.finger_down(css("#folded"), 0.5, -0.5)
  tab.finger_down(css("#folded"), 12.5, -12.5, finger: 2)
  tab.finger_move(css("#folded"), 6.5, -6.5)
  tab.finger_up(finger: 2)
  expect tab.is_disabled("Open it")
  tab.finger_up()
  wait(2s)
  tab.finger_down(css("#folded"), 5.5, -4.5)
  tab.finger_up()
  expect notes(tab) == ["1 0", "5 4"]
}

test "a touch that's interrupted changes nothing" {
  tab = open_tab("/")
  tab.finger_down(css("#folded"), 0.5, -0.5)
  if each(true, false) { tab.finger_move(css("#folded"), 6.5, -6.5) }
  tab.cancel_touch()
  expect pieces(tab) == 1 and notes(tab).is_empty()
}

test "a click on cloth that's still opening flattens it, and doesn't punch" {
  tab = open_tab("/")
  press(tab, "Fold left over right")
  tab.click("Open it")
  punch(tab, 10, 8)
  expect pieces(tab) == 1 and notes(tab).is_empty()
}

test "a right click doesn't punch" {
  tab = open_tab("/")
  tab.right_click(css("#folded"))
  expect notes(tab).is_empty()
}

test "with Ctrl or Alt held, the keys neither move the aim nor punch" {
  tab = helpers.open_saved("major_240_e8_p9.2.0")
  for key in ["up", "ctrl+up", "alt+up", "ctrl+enter"] {
    type_keys(tab, key)
    expect tab.attribute(css("#folded .sight"), "transform") == "translate(12.5 7.5)"
    expect helpers.saved(tab) == "major_240_e8_p9.2.0"
  }

  tab.press("enter")
  expect helpers.saved(tab) == "major_240_e8_p9.2.0_p12.7.1"
}

test "two arrows make a diagonal pull, which is dropped if the guest does something else" {
  tab = open_tab("/")
  type_keys(tab, "shift+right shift+up")
  expect tab.has_text(css("#advice"), "trades time for pitch")
  if each(true, false) { tab.press("tab") } else { tab.click("Fold top over bottom") }
  expect not tab.has_text(css("#advice"), "trades time for pitch")
}

test "a keyboard pull is dropped when the napkin loses the focus" {
  tab = open_tab("/")
  type_keys(tab, "shift+right")
  expect tab.count(css("#folded .piece")) == 2
  tab.focus("Tempo")
  expect tab.count(css("#folded .piece")) == 1
}

test "a keyboard pull comes straight back, however far it was pushed" {
  tab = open_tab("/")
  type_keys(tab, "{"shift+right ".repeat(20)} shift+left enter")
  expect tab.stored(:local, "napkin") == "\"major_240_e14\""
}

test "refolding takes the punch away from where it was aimed" {
  tab = open_tab("/#major_240_e8")
  type_keys(tab, "up")
  expect tab.count(css(".copy")) == 2
  type_keys(tab, "o")
  expect tab.count(css(".copy")) == 0
}
