import test_tabs { css, open_tab, wait }
import ./helpers { notes, order_special, punch, switch }

test "each special ends open, with no clashes" {
  tune = each(Special.snowflake, :concertina, :staircase, :parcel).tune()
  holes = tune.napkin.holes()
  expect tune.napkin.creases.is_empty() and holes.size >= 16
  expect not holes.any(a => holes.any(b => tune.tuning.clashes(a, b)))
}

test "a special is made a move at a time, and one Undo takes it away" with test_tabs {
  set_time_limit(120s)
  tab = open_tab("/")
  tab.set_frame_rate(4)
  punch(tab, 1, 1)
  order_special(tab, "Staircase")
  wait(2200ms)
  expect notes(tab) == ["0 2", "2 0", "5 7", "7 5", "8 10", "10 8", "13 15", "15 13"]
  wait(5s)
  expect notes(tab).size == 18 and tab.value("Tuning") == "pentatonic"
  tab.click("Undo special")
  expect notes(tab) == ["1 1"] and tab.value("Tuning") == "major"
}

test "a special stops when the guest steps in" with test_tabs {
  tab = open_tab("/")
  tab.set_frame_rate(4)
  tab.click("Snowflake")
  wait(1s)
  tab.click(each("Open it", "Undo special", "Fresh napkin", "Fold left over right", "Copy course"))

  // The first punch would have come a second from now.
  wait(3s)
  expect notes(tab).is_empty()
}

test "ordering a second special replaces the first" with test_tabs {
  set_time_limit(120s)
  tab = open_tab("/")
  tab.set_frame_rate(4)
  tab.click("Snowflake")
  wait(3s)
  order_special(tab, "Parcel")
  wait(10s)
  expect notes(tab).size == 20 and tab.count(css(".family")) == 4
}

test "Undo stops a special, even one that has only got as far as the guest's own fold"
    with test_tabs {
  tab = open_tab("/")
  tab.set_frame_rate(4)
  tab.click("Fold left over right")
  order_special(tab, "Snowflake")
  tab.click("Undo special")
  wait(3s)
  expect notes(tab).is_empty() and tab.is_enabled("Undo fold")
}

test "a special is served though there's a step to redo" with test_tabs {
  tab = open_tab("/")
  tab.set_frame_rate(4)
  tab.click("Fold top over bottom")
  tab.click("Undo fold")
  tab.click("Snowflake")
  wait(2200ms)
  expect notes(tab).size == 8
}

test "a nudge stops a special, even if it's nudged straight back" with test_tabs {
  tab = open_tab("/")
  tab.set_frame_rate(4)
  tab.click("Snowflake")
  wait(2200ms)
  tab.click(helpers.chip(1))
  for key in each("up", "up down").words() { tab.press(key) }
  wait(3s)
  expect notes(tab).size == 8 and tab.is_enabled("Undo nudge")
}

test "a special's moves leave This course switched on" with test_tabs {
  tab = open_tab("/")
  tab.set_frame_rate(4)
  for button in ["Snowflake", "This course"] { tab.click(button) }
  wait(2200ms)
  expect notes(tab).size == 8 and switch(tab) == "This course"
}
