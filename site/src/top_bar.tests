import test_tabs { BoundingBox, BrowserTab, css, open_tab, wait }
import ./helpers { entry, notes, order_special, overlapping_punches, press, punch, type_keys }

with test_tabs

test "undoing a punch keeps the earlier hole that it went through" {
  tab = overlapping_punches()
  tab.click("Undo punch")
  expect notes(tab) == ["5 4"]
  tab.click("Undo fold")
  tab.click("Undo punch")
  expect notes(tab).is_empty() and tab.is_disabled("Undo") and tab.is_disabled("Play")
  for _ in 0..3 { tab.click("Redo") }
  expect notes(tab) == ["5 4", "10 4"] and tab.is_disabled("Redo")
}

test "a fresh napkin can be undone" {
  tab = overlapping_punches()
  tab.click("Fresh napkin")
  expect notes(tab).is_empty() and tab.is_disabled("Open it")
  tab.click("Undo napkin")
  expect notes(tab) == ["5 4", "10 4"] and tab.is_enabled("Open it")
}

test "sliding the tempo is one step" {
  tab = open_tab("/")
  tab.type("Tempo", "250")
  tab.type("Tempo", "300")
  tab.click("Undo tempo")
  expect tab.value("Tempo") == "240" and tab.is_disabled("Undo")
}

test "a fresh napkin keeps the tuning and the tempo" {
  tab = open_tab("/#minor_180_p0.0.0")
  tab.click("Fresh napkin")
  expect tab.value("Tuning") == "minor" and tab.value("Tempo") == "180"
}

test "three presses on Redo's spot redo three steps" {
  set_time_limit(120s)
  (width, height, by_touch) = each((900, 800, false), (1024, 768, true), (820, 1180, true))
  tab = helpers.open_window(width, height, has_touch: by_touch)
  for button in ["Add course", "Fold left over right"] { press(tab, button) }
  punch(tab, 9, 2)
  punch(tab, 12, 6)
  for button in ["Undo punch", "Undo punch", "Undo fold"] { tab.click(button) }
  spot = helpers.middle(tab, "Redo")
  for _ in 0..3 {
    helpers.press_at(tab, spot, by_touch)
    wait(1s)
  }

  expect helpers.on_plate(tab) == "2" and notes(tab) == ["3 6", "6 2", "9 2", "12 6"]
}

// These are made in the order of the table of deeds. They use the keyboard, since a button that has
// just been tapped is drawn a little smaller.
fn make_step(tab: BrowserTab, deed: Deed) {
  match deed {
    :fold => tab.press_in("Fold left over right", "enter")
    :unfold => tab.press_in("Open it", "enter")
    :punch => type_keys(tab, "up enter up enter")
    :nudge => {
      tab.press_in(helpers.chip(1), "enter")
      for key in ["left", "escape"] { tab.press(key) }
    }
    :mend => tab.press_in("Mend punch 1, Cherry", "enter")
    :tuning => tab.type("Tuning", "Bitter (minor)")
    :tempo => tab.type("Tempo", "120")
    :times => tab.type("Times", "2")
    :add_course => tab.press_in("Add course", "enter")
    :copy_course => tab.press_in("Copy course", "enter")
    :move_course => tab.press_in("Move course earlier", "enter")
    :remove_course => tab.press_in("Remove course", "enter")
    :fresh => tab.press_in("Fresh dinner", "enter")
    :link => tab.visit(helpers.friends_link)
    :special => order_special(tab, "Parcel", by_keyboard: true)
    :reclaim => tab.press_in(entry(1), "enter")
    :add_to_dinner => tab.press_in("Add to dinner: napkin 1", "enter")
  }
}

// The bar, its buttons and the plate, in windows of many widths.
fn places(tab: BrowserTab) -> List<(Int, List<BoundingBox>)> {
  var found = List<(Int, List<BoundingBox>)>()
  tab.scroll_by(css("html"), 0.0, -5000.0)
  for width in [320, 390, 600, 770, 850, 930, 990, 1050, 1110, 1280] {
    tab.resize(width, 800)
    found.push((width, tab.bounding_boxes(css("header > .bar, header > .bar > button, #folded"))))
  }

  found
}

test "no step of any kind moves the bar, its buttons or the plate, and Undo names each" {
  set_time_limit(240s)
  tab = helpers.open_window(1280, 800, has_touch: each(false, true))
  at_first = places(tab)
  for deed in Deed.all {
    make_step(tab, deed)
    expect tab.texts(css("header > .bar > :first-child")) == ["Undo {deed.noun}"]
    for i, place in places(tab) { expect place == at_first[i] }
  }
}

test "the bar stays put when Undo shortens a page that's scrolled a little" {
  set_time_limit(120s)
  tab = helpers.open_window(1280, 1000)
  for x in 0..14 { punch(tab, x, 0) }
  tab.resize(1280, tab.bounding_box(css("html")).height.to_int_clamped(0, 2000) - 20)
  helpers.scroll_to_foot(tab)
  spot = helpers.middle(tab, "Undo punch")
  tab.hover("Undo punch")
  for _ in 0..13 {
    tab.pointer_down()
    tab.pointer_up()
    wait(1s)
    expect helpers.middle(tab, "Undo punch") == spot
  }

  expect notes(tab) == ["0 0"]
}

test "on a phone, no notice covers Undo or Redo" {
  set_time_limit(120s)
  tab = helpers.open_window(390, 700, has_touch: each(false, true))
  for x in 0..2 {
    punch(tab, x, 0)
    tab.click("Fresh napkin")
  }

  tab.click("Undo napkin")
  for width in 320..544 by 8 {
    tab.resize(width, 700)
    covers = tab.bounding_boxes(css(".toast"))
    expect covers.size == 2
    for button in ["Undo punch", "Redo"] {
      expect not covers.any(notice => notice.overlaps(tab.bounding_box(button)))
    }
  }
}
