import test_tabs { BrowserTab, css, open_tab, wait }
import ./helpers {
  SilentSpeaker, chip, clock, make_mine, notes, open_saved, press, saved, store_dinner,
}
import ./speaker { Speaker }

with test_tabs, Speaker = SilentSpeaker {}

fn chips(tab: BrowserTab) -> List<Text> { tab.texts(css(".face")) }
fn caption(tab: BrowserTab) -> Text { tab.texts(css(".pad p")).join("") }

fn nudge(tab: BrowserTab, number: Int, ways: Str) {
  tab.click(chip(number))
  for way in ways.words() { tab.click("Nudge {way}") }
}

test "each nudge moves the copies in mirror image, and is one step" {
  set_time_limit(120s)
  tab = make_mine()
  nudge(tab, 1, "right")
  expect notes(tab) == ["5 2", "10 2"]
  tab.click("Nudge up")
  expect notes(tab) == ["5 3", "10 3"] and chips(tab) == ["Cherry ×2"]
  for _ in 0..2 { tab.click("Undo nudge") }
  expect saved(tab) == "major_240_e8_p9.2.0" and tab.is_enabled("Undo punch")
  for _ in 0..2 { tab.click("Redo") }
  expect notes(tab) == ["5 3", "10 3"]
}

test "each family moves on its own folds, and the plate stays folded as it is" {
  set_time_limit(120s)
  tab = make_mine()
  for button in ["Open it", "Fold top over bottom"] { press(tab, button) }
  helpers.punch(tab, 0, 0)
  nudge(tab, 1, "up")
  expect notes(tab) == ["0 0", "0 15", "6 3", "9 3"]
  nudge(tab, 2, "up")
  expect notes(tab) == ["0 1", "0 14", "6 3", "9 3"] and chips(tab) == ["Cherry ×2", "Blueberry ×2"]
  expect saved(tab) == "major_240_e8_p9.3.0_u_s-8_p0.1.1"
}

test "a nudged punch may meet fewer layers, or more" {
  tab = open_tab("/#major_240_e4_p7.2.0")
  nudge(tab, 1, "right")
  expect notes(tab) == ["8 2"] and chips(tab) == ["Cherry ×1"]
  tab.click("Nudge left")
  expect notes(tab) == ["0 2", "7 2"] and chips(tab) == ["Cherry ×2"]
}

test "a nudge off the cloth is no step, and the page says why until the napkin changes" {
  tab = make_mine()
  nudge(tab, 1, "left")
  expect notes(tab) == ["7 2", "8 2"]
  tab.click("Nudge left")
  expect notes(tab) == ["7 2", "8 2"] and caption(tab).starts_with("There's no cloth there")
  tab.press("ctrl+z")
  expect saved(tab) == "major_240_e8_p9.2.0" and caption(tab).starts_with("Nudge Cherry")
}

test "any refusal is explained, and leaves a borrowed napkin borrowed" {
  (moves, number, reason) = each(
    ("se0_p3.2.0_u", 1, "A diagonal crease cuts that spot. The punch needs whole cells."),
    ("p1.1.0_p2.1.1", 2, "Every layer there has a hole already."),
    ("p2.1.0_p1.1.1", 1, "That would leave Blueberry with no hole of its own."),
  )
  tab = open_saved("major_240_p5.5.0")
  tab.visit("/#major_240_{moves}")
  before = notes(tab)
  nudge(tab, number, "left")
  expect caption(tab) == reason and notes(tab) == before
  expect tab.is_enabled("Undo napkin") and saved(tab) == "major_240_p5.5.0"
}

test "a nudge changes just its own copy of a course, and the harp keeps its place" {
  set_time_limit(120s)
  tab = make_mine()
  for button in ["Pause", "Copy course"] { tab.click(button) }
  tab.reload()
  tab.set_frame_rate(4)
  start = clock()
  for button in [helpers.course(2), "Play"] { tab.click(button) }
  wait(1850ms)
  nudge(tab, 1, "up")
  wait(8s)
  strums = Speaker.strums.filter(strum => strum.due > start)[..5].list()
  expect strums.map(strum => (strum.pitches[0], (strum.due - strums[0].due).ms()))
    == [(59, 0), (59, 750), (60, 4000), (60, 4750), (59, 8000)]
}

test "a nudge is heard on the very next beat, though that had been sent ahead" {
  tab = open_saved("major_240_e8_p8.2.0")
  tab.click("Play")
  wait(2100ms)
  nudge(tab, 1, "up")
  wait(300ms)
  expect Speaker.strums.map(strum => strum.pitches[0]) == [59, 60]
}

test "a nudge doesn't start the harp" {
  tab = open_saved("major_240_p0.0.0")
  if each(true, false) {
    for button in ["Play", "Pause"] { tab.click(button) }
  }

  nudge(tab, 1, "up")
  wait(5s)
  expect notes(tab) == ["0 1"] and Speaker.strums.is_empty() and tab.is_enabled("Play")
}

test "a nudge makes a borrowed napkin the guest's own" {
  tab = make_mine()
  tab.visit(helpers.friends_link)
  nudge(tab, 1, "down")
  expect helpers.entries(tab) == ["2 holes, folded once Sweet (major) at 240"]
  tab.reload()
  expect helpers.on_show(tab) == "4 3, 11 3 in minor at 180"
}

test "the plate, the shading and the course's picture follow a nudge" {
  tab = open_saved("major_240_p3.0.0")
  nudge(tab, 1, "right")
  shades = helpers.cells(tab, "#folded .sour")
  expect shades.has("4 1") and shades.all(cell => cell.starts_with("4 "))
  expect tab.count(css("#folded [transform='translate(4.5 0.5)'] .eyelet")) == 1
  expect tab.attribute(css(".tile circle"), "cx") == "4.5"
}

test "by keyboard, each further nudge is one key, and Escape goes back to the chip" {
  tab = make_mine()
  tab.press_in("Tuning", "tab")
  for key in ["enter", "up", "up", "up"] { tab.press(key) }
  expect notes(tab) == ["6 5", "9 5"]
  for key in ["right", "right", "down", "left", "alt+up"] { tab.press(key) }
  expect notes(tab) == ["5 4", "10 4"]
  tab.press("escape")
  expect tab.is_focused(chip(1)) and not tab.is_visible("Nudge up")
}

test "the arrows close when Undo gives their chip to another family" {
  tab = open_saved("major_240_p0.0.0_p5.5.1/major_240_p9.9.1")
  tab.click("Mend punch 1, Cherry")
  if each(true, false) { tab.click(helpers.course(2)) }
  tab.click(chip(1))
  expect tab.is_visible("Nudge up")
  tab.press("ctrl+z")
  tab.press("up")
  expect notes(tab) == ["0 0", "5 5"] and not tab.is_visible("Nudge up")
}

test "a tab keeps its course and its place while another nudges the dinner's only punch" {
  tab = open_saved("major_240_p0.0.0/major_240")
  for button in [helpers.course(2), "Play"] { tab.click(button) }
  wait(1s)

  // Beat 4 is 50 ms away, which is too near to be recalled.
  is_paused = each(false, true)
  if is_paused { tab.click("Pause") }

  // A tab that has been asleep hears of several nudges at once.
  if each(false, true) {
    store_dinner(tab, "major_240_p0.3.0/major_240")
  } else {
    nudge(open_tab("/"), 1, "up")
  }

  wait(1s)
  if is_paused { tab.click("Play") }
  wait(400ms)
  expect tab.attribute(css(".needle"), "data-beat") == if is_paused { "5" } else { "9" }
  expect helpers.on_plate(tab) == "2" and tab.attribute(css(".tile circle"), "cy") != "-0.5"
}

test "two tabs take turns at nudging one punch, with both sets of arrows open" {
  (first, second) = (open_saved("major_240_p0.0.0"), open_tab("/"))
  for tab in [first, second] { tab.click(chip(1)) }
  for _ in 0..2 {
    first.click("Nudge up")
    wait(1s)
    second.click("Nudge right")
    wait(1s)
  }

  expect notes(first) == ["2 2"] and notes(second) == ["2 2"]
}

fn click_a_second_apart(tab: BrowserTab, arrow: Str) {
  wait(1s)
  spot = helpers.middle(tab, arrow)
  for _ in 0..2 {
    helpers.press_at(tab, spot, false)
    wait(1s)
  }
}

test "a second click on an arrow nudges again, though the chip's count has gained a digit" {
  tab = helpers.open_window(1280, 720)
  tab.visit("/#major_240_p0.0.0_p1.0.1_n8_n12_e8_w-14_p13.15.2_p11.13.3")
  tab.click("Dismiss")
  tab.click("Nudge punch 4, Basil ×8")
  click_a_second_apart(tab, "Nudge right")
  expect tab.value("Tempo") == "240" and helpers.link(tab).ends_with("_p13.15.2_p13.13.3")
}

test "a second click on an arrow nudges again, though the chip's count has lost a digit" {
  tab = open_saved("major_240_p0.0.0_p1.0.1_p2.0.2_e8_s-8_e12_s-6_p13.4.3")
  tab.resize(1366, 714)
  tab.click("Nudge punch 4, Basil ×16")
  click_a_second_apart(tab, "Nudge down")
  expect chips(tab)[3] == "Basil ×8" and helpers.link(tab).ends_with("_p13.2.3")
}

// Nudging these sideways takes their counts from 1 to 2, 8 to 16, or 64 to 128.
const growers = ["e4_p8.2.3", "n8_n12_e8_w-14_p11.13.3", "e8_s-8_e12_s-4_s-2_s-1_w-15_p13.0.3"]

test "no nudge moves the arrows or any chip, and nothing that it brings up covers them" {
  set_time_limit(240s)
  (width, height, by_touch) = each((1280, 720, false), (700, 900, false), (390, 700, true))
  tab = helpers.open_window(width, height, has_touch: by_touch)
  helpers.punch(tab, 5, 5)
  for i, moves in growers {
    // The first nudge of each brings up a notice, which for the second is that it can't be saved.
    tab.visit("/#major_240_p0.15.0_p1.15.1_{moves}")
    wait(6s)
    tab.set_storage_full(i == 1)
    helpers.scroll_to_foot(tab)
    tab.press_in(chip(3), "enter")
    wait(1s)
    places = tab.bounding_boxes(css(".pad, .family"))
    var counts = Set.of([chips(tab)[2]])
    for way in ["right", "right", "left", "left", "left", "left", "left"] {
      if by_touch { tab.tap("Nudge {way}") } else { tab.click("Nudge {way}") }
      wait(1s)
      expect tab.bounding_boxes(css(".pad, .family")) == places
      counts.add(chips(tab)[2])
    }

    expect counts.size > 1
    tab.press("escape")
  }
}
