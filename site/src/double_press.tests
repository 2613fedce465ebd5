import random
import test_tabs { BrowserTab, css, wait }
import ./helpers { SilentSpeaker, Spot, saved }
import ./speaker { Speaker }

with test_tabs, Speaker = SilentSpeaker {}

test "whatever an entry's button scrolls under the pointer, the second half does nothing to it" {
  set_time_limit(240s)
  (width, height, by_touch) = each((1280, 720, false), (700, 900, false), (390, 700, true))
  var dice = random.new(width)
  tab = helpers.open_window(width, height, has_touch: by_touch)
  stock = List.filled_by(30, i => "major_240_p{i % 16}.{i / 16}.0")
  helpers.store_list(tab, stock)
  for _ in 0..8 {
    helpers.scroll_to_foot(tab)
    tab.scroll_by(css("html"), 0.0, -F64(dice.below(100)))
    buttons = tab.bounding_boxes(css(".entry :is(.napkin, .add)"))
    in_view =
      List.filled_by(buttons.size, i => i).filter(i => 0.0 < buttons[i].y < F64(height - 70))
    at = in_view[dice.below(in_view.size)]
    box = buttons[at]
    spot = Spot { x: box.x + 4.0 + dice.float() * (box.width - 24.0), y: box.y + box.height / 2.0 }
    helpers.press_twice(tab, spot, by_touch)
    expect saved(tab) == if at % 2 == 0 { stock[at / 2] } else { "major_240/{stock[at / 2]}" }
    tab.press("ctrl+z")
    expect saved(tab) == "major_240" and tab.is_disabled("Undo")
  }
}

fn has_punched(tab: BrowserTab) -> Bool { tab.count(css("[aria-label='Undo punch']")) == 1 }

test "a double press on any button that gives way to the cloth punches nothing" {
  set_time_limit(120s)
  (opener, button) = each(
    ("Specials", "Serve the Parcel"),
    ("Help", "Back to the table"),
    ("Remove napkin 1", "Cancel"),
    ("", css(".menu-card button:first-of-type")),
  )
  by_touch = each(false, true)
  tab = helpers.open_window(700, 700, has_touch: true)
  tab.set_reduced_motion(true)
  helpers.store_list(tab, ["major_240_p0.0.0"])
  if opener.is_empty() {
    // The card is left where the middle of the plate will come.
    tab.scroll_by(css("html"), 0.0, helpers.middle(tab, button).y - 430.0)
  } else {
    tab.click(opener)
  }

  // That scrolls the page behind the dialog back to the plate.
  if opener == "Remove napkin 1" {
    for height in [3000, 700] { tab.resize(700, height) }
  }

  tab.hover(button)
  wait(1s)
  spot = helpers.middle(tab, button)
  if by_touch { tab.tap(button) } else { tab.click(button) }
  wait(200ms)
  helpers.press_at(tab, spot, by_touch)
  expect not has_punched(tab)

  // The cloth really is there, and takes a press that's meant for it.
  wait(510ms)
  helpers.press_at(tab, spot, by_touch)
  expect has_punched(tab)
}

test "a double click on Remove leaves alone the tempo that's behind the question" {
  tab = helpers.open_window(1280, 800)
  helpers.store_list(tab, ["major_240_p0.0.0"])
  tab.resize(1280, 1400)
  tab.click("Remove napkin 1")
  wait(1s)
  (remove, slider) = (helpers.middle(tab, "Remove"), helpers.middle(tab, "Tempo"))
  tab.resize(1280, 1400 + (2.0 * (slider.y - remove.y)).to_int_clamped(-400, 400))
  expect tab.bounding_box("Remove").overlaps(tab.bounding_box("Tempo"))
  spot = helpers.middle(tab, "Remove")
  tab.click("Remove")
  helpers.press_at(tab, spot, false)
  expect helpers.entries(tab).is_empty() and tab.value("Tempo") == "240"
}
