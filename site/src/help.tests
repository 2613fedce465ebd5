import test_tabs { open_tab, role, wait }
import ./helpers { notes, type_keys }

with test_tabs

test "a napkin can be folded, punched, paused, opened and undone by keyboard" {
  tab = open_tab("/")
  type_keys(tab, "shift+right ".repeat(7))
  expect tab.is_visible("This crease mirrors time, so notes come back in reverse.")
  type_keys(tab, "enter")
  wait(2s)

  // The cloth now covers columns 7 to 15, so the punch starts at (11, 7).
  type_keys(tab, "up up left enter")
  expect notes(tab) == ["3 8", "10 8"] and tab.is_visible("Pause")
  type_keys(tab, "p {each("o", "u")}")
  expect tab.is_enabled("Play") and tab.is_disabled("Open it")
  type_keys(tab, "ctrl+z ctrl+z")
  expect notes(tab).is_empty()
  type_keys(tab, "ctrl+shift+z")
  expect notes(tab).size == 2
}

test "the help opens and closes" {
  tab = open_tab("/")
  tab.press("?")
  expect tab.is_visible(role(:dialog)) and tab.has_text(role(:dialog), "Nudge a punch")
  tab.click("Back to the table")
  expect not tab.is_visible(role(:dialog))
}

test "Escape closes the menu and the help, though it's also a shortcut" {
  tab = open_tab("/")
  for (button, popup) in [("Specials", role(:menu)), ("Help", role(:dialog))] {
    tab.click(button)
    expect tab.is_visible(popup)
    tab.press("escape")
    expect not tab.is_visible(popup)
  }
}
