import random
import test_tabs { BrowserTab, css, wait }
import ./helpers {
  SilentSpeaker, Spot, chip, course, entry, listed, notes, on_show, open_saved, overlapping_punches,
  row, saved, store_list, trio,
}
import ./speaker { Speaker }

with test_tabs, Speaker = SilentSpeaker {}

test "whatever an entry's button scrolls under the pointer, the second half does nothing to it" {
  set_time_limit(240s)
  (width, height, by_touch) = each((1280, 720, false), (700, 900, false), (390, 700, true))
  var dice = random.new(width)
  tab = helpers.open_window(width, height, has_touch: by_touch)
  stock = List.filled_by(30, i => "major_240_p{i % 16}.{i / 16}.0")
  store_list(tab, stock)
  for _ in 0..8 {
    helpers.scroll_to_foot(tab)
    tab.scroll_by(css("html"), 0.0, -F64(dice.below(100)))
    buttons = tab.bounding_boxes(css(".entry :is(.napkin, .add)"))
    in_view =
      List.filled_by(buttons.size, i => i).filter(i => 0.0 < buttons[i].y < F64(height - 70))
    at = in_view[dice.below(in_view.size)]
    box = buttons[at]
    spot = Spot { x: box.x + 4.0 + dice.float() * (box.width - 24.0), y: box.y + box.height / 2.0 }
    helpers.press_twice(tab, spot, by_touch)
    expect saved(tab) == if at % 2 == 0 { stock[at / 2] } else { "major_240/{stock[at / 2]}" }
    tab.press("ctrl+z")
    expect saved(tab) == "major_240" and tab.is_disabled("Undo")
  }
}

fn has_punched(tab: BrowserTab) -> Bool { tab.count(css("[aria-label='Undo punch']")) == 1 }

test "a double press on any button that gives way to the cloth punches nothing" {
  set_time_limit(120s)
  (opener, button) = each(
    ("Specials", "Serve the Parcel"),
    ("Help", "Back to the table"),
    ("Remove napkin 1", "Cancel"),
    ("", css(".menu-card button:first-of-type")),
  )
  by_touch = each(false, true)
  tab = helpers.open_window(700, 700, has_touch: true)
  tab.set_reduced_motion(true)
  store_list(tab, ["major_240_p0.0.0"])
  if opener.is_empty() {
    // The card is left where the middle of the plate will come.
    tab.scroll_by(css("html"), 0.0, helpers.middle(tab, button).y - 430.0)
  } else {
    tab.click(opener)
  }

  // That scrolls the page behind the dialog back to the plate.
  if opener == "Remove napkin 1" {
    for height in [3000, 700] { tab.resize(700, height) }
  }

  tab.hover(button)
  wait(1s)
  spot = helpers.middle(tab, button)
  if by_touch { tab.tap(button) } else { tab.click(button) }
  wait(200ms)
  helpers.press_at(tab, spot, by_touch)
  expect not has_punched(tab)

  // The cloth really is there, and takes a press that's meant for it.
  wait(510ms)
  helpers.press_at(tab, spot, by_touch)
  expect has_punched(tab)
}

test "a double click on Remove leaves alone the tempo that's behind the question" {
  tab = helpers.open_window(1280, 800)
  store_list(tab, ["major_240_p0.0.0"])
  tab.resize(1280, 1400)
  tab.click("Remove napkin 1")
  wait(1s)
  (remove, slider) = (helpers.middle(tab, "Remove"), helpers.middle(tab, "Tempo"))
  tab.resize(1280, 1400 + (2.0 * (slider.y - remove.y)).to_int_clamped(-400, 400))
  expect tab.bounding_box("Remove").overlaps(tab.bounding_box("Tempo"))
  spot = helpers.middle(tab, "Remove")
  tab.click("Remove")
  helpers.press_at(tab, spot, false)
  expect helpers.entries(tab).is_empty() and tab.value("Tempo") == "240"
}

// The plate has G3 on beat 6, and the entries have it on beats 5 to 1.
fn at_foot_of_five(width: Int, height: Int, has_touch: Bool) -> BrowserTab {
  tab = helpers.open_window(width, height, has_touch: has_touch)
  store_list(tab, List.filled_by(5, i => "major_240_p{4 - i}.0.0"))
  helpers.punch(tab, 5, 0)
  helpers.scroll_to_foot(tab)
  tab
}

test "a double click or tap on an entry, or on its Add to dinner, does just what one does" {
  set_time_limit(120s)
  (width, height, by_touch) = each((1280, 800, false), (1280, 1400, false), (1024, 768, true))
  (button, result) = each(
    (entry(1), "major_240_p4.0.0"),
    ("Add to dinner: napkin 1", "major_240_p5.0.0/major_240_p4.0.0"),
  )
  tab = at_foot_of_five(width, height, by_touch)
  helpers.press_twice(tab, helpers.middle(tab, button), by_touch)
  expect saved(tab) == result and tab.bounding_box(css("#folded")).y >= 0.0
  tab.press("ctrl+z")
  expect saved(tab) == "major_240_p5.0.0"
}

test "after choosing an entry, a separate click punches, whether it's later or elsewhere" {
  set_time_limit(120s)
  tab = at_foot_of_five(1280, 800, false)
  spot = helpers.middle(tab, entry(1))
  helpers.press_at(tab, spot, false)
  if each(true, false) {
    wait(600ms)
    helpers.press_at(tab, spot, false)
  } else {
    helpers.punch(tab, 12, 12)
  }

  expect notes(tab).size == 2 and notes(tab).has("4 0")
}

test "a double click on an entry is one step, though it moves another entry under the pointer" {
  tab = open_saved("lydian_300_p1.1.0", list: ["minor_180_p5.5.3", "major_240_e8_p9.2.0"])
  tab.resize(1280, 1200)
  tab.double_click(entry(2))
  all_three: List<Text> = ["lydian_300_p1.1.0", "minor_180_p5.5.3", "major_240_e8_p9.2.0"]
  expect on_show(tab) == "6 2, 9 2 in major at 240" and listed(tab) == all_three
  tab.click("Undo napkin")
  expect on_show(tab) == "1 1 in lydian at 300" and listed(tab) == all_three
  expect tab.is_disabled("Undo")
}

test "a double click on a new page punches one hole, and the plate stays put" {
  tab = helpers.open_window(each(930, 960), 800)
  plate = tab.bounding_box(css("#folded"))
  helpers.aim(tab, 3, 4)
  for _ in 0..2 {
    tab.pointer_down()
    tab.pointer_up()
  }

  expect notes(tab) == ["3 4"] and tab.bounding_box(css("#folded")) == plate
}

test "a double click on a chip's × mends one punch" {
  tab = overlapping_punches()
  tab.double_click("Mend punch 1, Cherry")
  expect notes(tab) == ["5 4", "10 4"] and tab.texts(css(".family")) == ["Blueberry ×2"]
  tab.click("Undo mend")
  expect tab.count(css(".family")) == 2 and tab.count(css(".note.faded")) == 0
}

test "a double click on Remove course removes one course" {
  number = each(1, 2, 3)
  tab = open_saved(trio)
  tab.click(course(number))
  tab.double_click("Remove course")
  expect row(tab).size == 2 and listed(tab) == [trio.split('/').list()[number - 1]]
  tab.click("Undo removal")
  expect saved(tab) == trio and tab.is_disabled("Undo")
}

test "both halves of a double click nudge, and no holes are faded meanwhile" {
  tab = open_saved("major_240_p0.0.0_p5.5.1")
  tab.hover(chip(1))
  expect tab.count(css(".note.faded")) == 1
  tab.click(chip(1))
  tab.double_click("Nudge up")
  expect notes(tab) == ["0 2", "5 5"] and tab.count(css(".note.faded")) == 0
}
