import test_tabs { css, open_tab, role }

with test_tabs

test "on a phone, everything fits and each bar of buttons is one row" {
  tab = open_tab("/#major_240_e8_p9.2.0")
  tab.resize(360, 740)
  expect not tab.overflows_horizontally(css("html, main"))
  expect tab.bounding_box("Undo napkin").y == tab.bounding_box("Help").y
  expect tab.bounding_box("Fold left over right").y == tab.bounding_box("Open it").y
}

test "on a small laptop, both napkins and their buttons are in view" {
  tab = open_tab("/")
  tab.resize(1366, 660)
  for target in ["Open it", "Play"] {
    box = tab.bounding_box(target)
    expect box.y + box.height <= 660.0
  }
}

test "Escape closes the menu and the help, though it's also a shortcut" {
  tab = open_tab("/")
  for (button, popup) in [("Specials", role(:menu)), ("Help", role(:dialog))] {
    tab.click(button)
    expect tab.is_visible(popup)
    tab.press("escape")
    expect not tab.is_visible(popup)
  }
}

test "a restless guest can't break the page" {
  set_time_limit(120s)
  tab = open_tab("/")
  tab.set_frame_rate(4)
  tab.run_random_steps(40)
}
