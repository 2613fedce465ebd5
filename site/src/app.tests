import test_tabs { BrowserTab, css, open_tab, wait }
import ./helpers { open_window, type_keys }

with test_tabs

test "on a phone, everything fits and each bar of buttons is one row or one column" {
  tab = open_tab("/#major_240_e8_p9.2.0")
  tab.resize(360, 740)
  expect not tab.overflows_horizontally(css("html, main"))
  expect tab.bounding_box("Undo napkin").y == tab.bounding_box("Help").y
  expect tab.bounding_box("Fold left over right").x == tab.bounding_box("Open it").x
}

test "on a small laptop, both napkins and their buttons are in view" {
  tab = open_tab("/")
  tab.resize(1366, 660)
  for target in ["Open it", "Play"] {
    box = tab.bounding_box(target)
    expect box.y + box.height <= 660.0
  }
}

test "a restless guest can't break the page" {
  set_time_limit(120s)
  tab = open_tab("/")
  tab.set_frame_rate(4)
  tab.run_random_steps(40)
}

// It returns once the link's napkin has folded itself, and the camera has come to rest.
fn settled_phone(address: Str, has_touch: Bool) -> BrowserTab {
  tab = open_window(390, 700, has_touch: has_touch, address: address)
  tab.set_frame_rate(10)
  wait(4s)
  tab
}

// Each match is wholly on the phone's screen, with no notice over it.
fn is_in_view(tab: BrowserTab, target: Str) -> Bool {
  notices = if tab.count(css(".toast")) == 0 { [] } else { tab.bounding_boxes(css(".toast")) }
  tab.bounding_boxes(target).all(box => {
    0.0 <= box.x <= 390.0 - box.width
      and 0.0 <= box.y <= 700.0 - box.height
      and not notices.any(notice => notice.overlaps(box))
  })
}

test "on a phone, a punch's new holes and Pause are in view" {
  tab = settled_phone("/#major_240_e8_s-8_p11.2.0_p13.4.1", true)
  tab.finger_down(css("#folded"), 9.5, -5.5)
  tab.finger_up()
  expect is_in_view(tab, "Pause")
  for place in ["6.5 5.5", "9.5 5.5", "6.5 10.5", "9.5 10.5"] {
    expect is_in_view(tab, css("#score .note[transform='translate({place})']"))
  }
}

test "a phone shows both napkins and their buttons at once, however the cloth is folded" {
  set_time_limit(120s)
  (moves, least_cell) = each(
    ("", 18.0),
    ("_e8_s-8_p11.2.0", 24.0),
    ("_ne20_p15.15.0", 14.0),
    ("_e8_s-8_e12_s-4_e14_s-2_e15_p15.1.0", 24.0),
  )
  tab = settled_phone("/#major_240{moves}", each(true, false))

  // Aiming gives the longest sentences.
  type_keys(tab, "up")
  for target in [css("#folded"), css("#score"), css("#advice"), "Play", "Open it"] {
    expect is_in_view(tab, target)
  }

  view_box = (tab.attribute(css("#folded"), "viewBox") else "").words().list()
  cells_across = view_box[2].to_float() else panic("it's a number")
  expect tab.bounding_box(css("#folded")).width / cells_across >= least_cell
  expect tab.bounding_box(css("#score .cloth")).width / 16.0 >= 13.5
}

const thick = "/#major_420_e8_s-8_e12_s-4_e14_s-2_e15_p15.0.0"

test "on a laptop, eight courses are in view with both napkins and Pause" {
  set_time_limit(120s)
  tab = open_tab(thick)
  tab.resize(1366, 768)
  tab.set_frame_rate(4)
  for _ in 0..7 { tab.click("Copy course") }
  tab.click("Play")
  boxes =
    [css("[role=tab], #folded, #score"), "Pause"].flat_map(target => tab.bounding_boxes(target))
  expect boxes.size == 11 and boxes.all(box => {
    0.0 <= box.x <= 1366.0 - box.width and 0.0 <= box.y <= 768.0 - box.height
  })
}

test "on a phone, courses are arranged by touch, and the plate's number is in view with Pause" {
  set_time_limit(120s)
  tab = settled_phone(thick, true)
  for _ in 0..7 { tab.tap("Copy course") }
  for target in [helpers.course(6), "Move course earlier", "This course", "Play"] {
    tab.tap(target)
  }

  expect not tab.overflows_horizontally(css("html, main"))
  tab.scroll_by(css("html"), 0.0, -2000.0)
  wait(1s)
  expect tab.texts(css("#place-card")) == ["Course 5 of 8"]
  for target in [css("#place-card"), css("#folded"), css("#score"), "Pause"] {
    expect is_in_view(tab, target)
  }

  expect not tab.bounding_box(css("#place-card")).overlaps(tab.bounding_box("Pause"))
}

// A pressed button is drawn a little smaller, and Chromium keeps a tapped one pressed for a moment.
// That's real time, which `wait` doesn't pass, so this asks until it's over or the test times out.
fn await_release(tab: BrowserTab) {
  while tab.count(css("button:active")) > 0 {}
}

test "on a phone, each further nudge is one tap, with the opened napkin in view" {
  set_time_limit(120s)

  // The last of many chips is more than a screen below the opened napkin.
  others = each(0, 32)
  crowd = List.filled_by(others, i => "_p{i % 16}.{14 + i / 16}.1").join("")
  tab = settled_phone("/#major_240{crowd}_e8_p9.2.0", true)
  tab.tap(helpers.chip(others + 1))
  wait(1s)
  arrow = tab.bounding_box("Nudge up")
  expect arrow.width >= 44.0 and arrow.height >= 44.0
  for _ in 0..3 {
    tab.tap("Nudge up")
    await_release(tab)
    expect is_in_view(tab, css("#score")) and is_in_view(tab, css(".pad"))
    expect not tab.bounding_box(css("#score")).overlaps(tab.bounding_box(css(".pad")))
    expect tab.bounding_box("Nudge up") == arrow and tab.count(css(".note.faded")) == 0
  }

  expect helpers.saved(tab) == "major_240{crowd}_e8_p9.5.0"
}

test "on a laptop, the arrows leave the opened napkin and Play clear, and stay put through a refusal" {
  tab = helpers.open_saved("major_240_e8_p8.2.0")
  tab.resize(1366, 768)
  expect tab.bounding_box(css(".family")).width < 150.0
  tab.click(helpers.chip(1))
  wait(1s)
  arrow = tab.bounding_box("Nudge left")
  tab.click("Nudge left")
  expect tab.count(css(".pad .refused")) == 1 and tab.bounding_box("Nudge left") == arrow
  for target in [css("#score"), "Play"] {
    expect not tab.bounding_box(css(".nudging")).overlaps(tab.bounding_box(target))
  }
}

test "the first tune in README.md gives the holes and the link that it says" {
  set_time_limit(120s)
  tab = open_tab("/")
  for button in ["Fold left over right", "Fold top over bottom"] { helpers.press(tab, button) }
  for (x, y) in [(9.5, -2.5), (12.5, -4.5)] {
    tab.point_at(css("#score"), x, y)
    tab.pointer_down()
    tab.pointer_up()
  }

  strings = tab.texts(css("#score .pitch"))
  expect [2, 4, 11, 13].map(row => strings[row]) == ["B3", "D4", "D5", "F♯5"]
  expect helpers.notes(tab) == ["3 4", "3 11", "6 2", "6 13", "9 2", "9 13", "12 4", "12 11"]
  expect tab.texts(css(".family")) == ["Cherry ×4", "Blueberry ×4"] and tab.is_visible("Pause")
  helpers.press(tab, "Open it")
  expect tab.count(css("#folded .eyelet")) == 8
  expect helpers.link(tab) == "major_240_e8_s-8_p9.2.0_p12.4.1_u_u"
}
