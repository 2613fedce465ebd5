import random
import test_tabs { BrowserTab, css, open_tab, wait }
import ./helpers {
  SilentSpeaker, Strum, clock, order_special, press, punch, store_dinner, type_keys,
}
import ./tuning { Tuning }

with test_tabs, Speaker = SilentSpeaker {}

fn sounded() -> List<Strum> { Speaker.strums.filter(strum => strum.due <= clock()) }
fn heard() -> List<List<Int>> { sounded().map(strum => strum.pitches) }

// It has B3 and F♯5 on beats 3 and 14. At the first tempo a beat is 250 ms, and a loop 4 seconds.
fn two_chords() -> BrowserTab {
  tab = open_tab("/")
  press(tab, "Fold left over right")
  press(tab, "Fold top over bottom")
  punch(tab, 13, 2)
  tab
}

test "the first punch starts a loop that plays every copy on its beat" {
  tab = two_chords()
  expect Speaker.knock.calls.size == 1 and Speaker.wake.calls.size == 1

  // These waits end in the middle of beats 2, 3, 13 and 14, and then of 2 and 3 again.
  for (time, chords) in [(620ms, 0), (250ms, 1), (2500ms, 1), (250ms, 2), (1s, 2), (250ms, 3)] {
    wait(time)
    expect heard().size == chords
  }

  expect heard().all(pitches => pitches == [59, 78])
  expect tab.attribute(css(".playhead"), "x") == "2"
}

test "a pause lasts through later punches, until Play" {
  tab = two_chords()
  tab.click("Pause")
  punch(tab, 15, 4)
  wait(5s)
  expect heard().is_empty() and tab.count(css(".playhead")) == 0
  tab.click("Play")
  wait(4100ms)
  expect heard().size == 4
}

test "the tuning and the tempo change what's played" {
  tab = two_chords()
  tab.type("Tuning", "Bitter (minor)")
  tab.type("Tempo", "120")
  wait(6s)
  expect heard().size == 1 and heard()[0] == [60, 79]
}

test "the strings that are played quiver in their family's color" {
  tab = two_chords()
  wait(900ms)
  expect tab.count(css(".blur")) == 2 and tab.count(css("#score .ripple")) == 2
  expect tab.attribute(css("#blur-2"), "fill") == Dye.cherry.color
  expect tab.attribute(css("#blur-13"), "fill") == Dye.cherry.color
}

test "a string can be plucked by hand" {
  tab = open_tab("/")
  tab.point_at(css("#score"), -3.0, -7.5)
  tab.pointer_down()
  tab.pointer_up()
  wait(100ms)
  expect heard()[0] == [67] and tab.is_disabled("Play")
}

test "a loop plays every hole once, from a full first beat to a shared hole on the last" {
  tab = open_tab("/#major_240_n8_n12_n14_n15_p0.15.0_u_u_u_u_p15.3.1_s-8_p15.3.2_u")
  tab.set_frame_rate(4)
  tab.click("Play")
  wait(400ms)
  expect tab.count(css(".blur")) == 16 and tab.count(css("#score .ripple")) == 16
  wait(3750ms)
  expect heard() == [[55, 57, 59, 60, 62, 64, 66, 67, 69, 71, 72, 74, 76, 78, 79, 81], [60, 76]]
}

test "a punch that's undone falls silent, and the earlier one plays on" {
  tab = two_chords()
  punch(tab, 13, 4)
  wait(1s)
  tab.click("Undo punch")
  wait(3s)
  expect heard() == [[59, 62, 74, 78], [59, 78]]
}

test "a string can be plucked by keyboard" {
  tab = open_tab("/#major_240_e8")
  tab.press_in("Open it", "tab")
  tab.press("enter")
  wait(100ms)
  expect heard() == [[55]]
}

test "the keyboard plucks every string that the pointer does, and stops at the harp's ends" {
  set_time_limit(120s)
  tab = open_tab("/#major_240_e8")
  for row in List.filled_by(16, i => i) + [15, 14] {
    tab.point_at(css("#score"), -2.5, -F64(row) - 0.5)
    tab.pointer_down()
    tab.pointer_up()
  }

  tab.press_in("Open it", "tab")
  for key in "down {"up ".repeat(16)} down".words() { tab.press(key) }
  wait(100ms)
  expect heard().size == 36 and heard()[18..] == heard()[..18]
}

test "the loop keeps its place whatever the guest does to the napkin" {
  tab = open_tab("/#major_240_p0.0.0")
  tab.set_frame_rate(4)
  tab.click("Play")
  wait(400ms)
  for beat, keys in ["shift+right enter", "up enter", "u", "ctrl+z", "ctrl+z", "ctrl+shift+z"] {
    type_keys(tab, keys)
    wait(250ms)
    expect tab.attribute(css(".playhead"), "x") == "{beat + 1}"
  }

  expect tab.count(css(".family")) == 2
}

test "Pause, a punch and Undo reach every beat that's due a quarter of a second later" {
  set_time_limit(120s)
  tempo = each(100, 420)

  // Each punch through this strip sounds on every beat.
  tab = open_tab("/#major_{tempo}_e8_e12_e14_e15_p15.0.0")
  tab.set_frame_rate(4)
  tab.click("Play")
  wait(1s)
  for (keys, strings) in [("up enter", 2), ("ctrl+z", 1), ("ctrl+shift+z", 2), ("p", 0)] {
    type_keys(tab, keys)
    reached = clock() + 250ms
    wait(1500ms)
    later = sounded().filter(strum => strum.due >= reached)
    expect later.is_empty() == (strings == 0) and later.all(strum => strum.pitches.size == strings)
  }

  beats = sounded()
  for i in 1..beats.size { expect beats[i].due - beats[i - 1].due == 1m / tempo }
}

fn playhead(tab: BrowserTab) -> Text? { tab.attribute(css(".playhead"), "x") }

fn paused_after_beat_nine() -> BrowserTab {
  tab = open_tab("/#major_240_e8_e12_e14_e15_p15.0.0_u_u_u_u")
  tab.set_frame_rate(4)
  tab.click("Play")
  wait(2320ms)
  expect playhead(tab) == "8"
  tab.click("Pause")
  wait(1s)
  expect heard().size == 9
  tab
}

test "Play goes on from where Pause stopped" {
  tab = paused_after_beat_nine()
  tab.click("Play")
  wait(400ms)
  expect heard().size == 10 and playhead(tab) == "9"
}

test "every beat sounds once a loop, in order, through any pauses and changes of tempo" {
  set_time_limit(120s)
  var dice = random.new(each(1, 2, 3))

  // Each beat has a string of its own.
  tab = open_tab("/#major_420{List.filled_by(16, i => "_p{i}.{i}.0").join("")}")
  tab.set_frame_rate(4)
  for _ in 0..80 {
    if dice.below(4) == 0 { tab.type("Tempo", "{100 + 80 * dice.below(5)}") }
    type_keys(tab, "p")
    wait(dice.below(if dice.below(3) == 0 { 70 } else { 1500 }) * 1ms)
  }

  expect heard().size > 32
  expect heard() == List.filled_by(heard().size, i => [Tuning.major.pitch(i % 16)].list())
  beats = sounded()
  for i in 1..beats.size { expect beats[i].due - beats[i - 1].due >= 1m / 420 }
}

test "a paused harp keeps its place through changes to the same napkin" {
  tab = paused_after_beat_nine()
  match each("punch", "fold", "retune", "mend") {
    "punch" => type_keys(tab, "up enter")
    "fold" => tab.click("Fold top over bottom")
    "retune" => tab.type("Tuning", "Bitter (minor)")
    else => for button in ["Mend punch 1, Cherry", "Undo mend"] { tab.click(button) }
  }

  tab.click("Play")
  wait(400ms)
  expect playhead(tab) == "9"
}

test "a paused harp starts an earlier napkin from its first beat" {
  other = helpers.make_mine()
  other.click("Fresh napkin")
  other.close()
  tab = paused_after_beat_nine()
  tab.click(css(".entry .napkin"))
  tab.click("Play")
  wait(400ms)
  expect playhead(tab) == "0"
}

test "a paused harp starts another napkin from its first beat" {
  tab = paused_after_beat_nine()
  match each("fresh", "link", "undo", "other tab", "mended", "special") {
    "fresh" => {
      tab.click("Fresh napkin")
      type_keys(tab, "up enter")
    }
    "link" => tab.visit(helpers.friends_link)
    "undo" => for button in ["Undo napkin", "Redo"] { tab.click(button) }
    "other tab" => {
      tab.click("Fold top over bottom")
      store_dinner(tab, "major_240_p5.5.0")
      wait(1s)
    }
    "mended" => for button in ["Mend punch 1, Cherry", "Snowflake"] { tab.click(button) }
    else => order_special(tab, "Concertina")
  }

  if tab.is_enabled("Play") { tab.click("Play") }
  expect test_tabs.becomes_true(5s, () => tab.count(css(".playhead")) == 1)
  expect playhead(tab) == "0"
}
