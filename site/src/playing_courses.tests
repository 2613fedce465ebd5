// How the page plays a dinner of several courses.
import random
import test_tabs { BrowserTab, css, role, wait }
import ./helpers {
  SilentSpeaker, clock, course, entries, on_plate, open_saved, order_special, saved, switch, trio,
  type_keys,
}
import ./speaker { Speaker }
import ./tuning { Tuning }

with test_tabs, Speaker = SilentSpeaker {}

table note_name(pitch: Int) -> Str {
  55   => "G3"
  59   => "B3"
  64   => "E4"
  69   => "A4"
  else => "another"
}

// Each note that has sounded since `start`, and its milliseconds from the first of them.
fn heard(start: Duration = 0s) -> Text {
  strums = Speaker.strums.filter(strum => start <= strum.due <= clock())
  strums.map(strum => "{note_name(strum.pitches[0])} {(strum.due - strums[0].due).ms()}").join(", ")
}

// It returns just after the trio's first B3, which is 1.8 seconds after Play.
fn playing_trio() -> BrowserTab {
  tab = open_saved(trio)
  tab.click("Play")
  wait(1850ms)
  tab
}

// The course and the beat that the row shows as sounding.
fn needle(tab: BrowserTab) -> Text {
  beat = tab.attribute(css(".needle"), "data-beat") else "none"
  "{tab.texts(css(".tile:has(.needle) b")).join(" ")}:{beat}"
}

const one_dinner = "B3 0, B3 750, B3 4000, B3 4750, E4 6500, A4 18250, B3 20000"

test "the courses play in order, each its times and at its tempo, and a blank one is skipped" {
  set_time_limit(120s)
  tab = playing_trio()
  has_blank = each(false, true)
  if has_blank { tab.click("Add course") }
  wait(20100ms)
  expect heard() == one_dinner and on_plate(tab) == if has_blank { "2" } else { "1" }
}

test "the row shows what's sounding, and the opened napkin lights up only for its own course" {
  tab = playing_trio()
  lights = css("#score .playhead, #score .ripple, #folded .ripple")
  expect needle(tab) == "1:7" and tab.count(lights) == 3
  wait(6500ms)
  expect needle(tab) == "2:1" and on_plate(tab) == "1" and tab.count(lights) == 0
  tab.click(course(2))
  expect tab.attribute(css(".playhead"), "x") == "0" and tab.count(lights) == 3
}

test "the sounding course keeps its place as it's moved, and through Pause" {
  set_time_limit(120s)
  tab = playing_trio()
  tab.click("Move course later")
  wait(24s)
  expect heard()
    == "B3 0, B3 750, B3 4000, B3 4750, A4 10250, E4 10500, B3 20000, B3 20750, B3 24000"
  tab.click("Pause")
  paused = clock()
  wait(3s)
  tab.click("Play")
  wait(7s)
  expect heard(start: paused) == "B3 0, A4 5500, E4 5750"
}

test "when the sounding course is removed or loses its last hole, the next one's first beat follows" {
  set_time_limit(120s)
  tab = playing_trio()
  tab.click(course(2))
  wait(7500ms)
  is_removed = each(true, false)
  tab.click(if is_removed { "Remove course" } else { "Mend punch 1, Cherry" })
  wait(500ms)
  expect needle(tab) == if is_removed { "2:1" } else { "3:1" }
  if is_removed {
    expect helpers.on_show(tab) == "15 7 in minor at 240"
    expect entries(tab) == ["1 hole, open Bitter (minor) at 120"]
  }

  tab.press("ctrl+z")
  wait(4s)
  expect saved(tab) == trio and on_plate(tab) == "2"
  expect entries(tab).size == if is_removed { 1 } else { 0 }
  expect heard() == "B3 0, B3 750, B3 4000, B3 4750, E4 6500, A4 11750"
}

test "a new course doesn't inherit the place of one that was removed while paused" {
  tab = playing_trio()
  for button in ["Pause", "Remove course", "Copy course", "Play"] { tab.click(button) }
  wait(400ms)
  expect needle(tab) == "1:1"
}

test "a course whose times are lowered finishes its round" {
  tab = playing_trio()
  wait(3s)
  tab.type("Times", "1")
  wait(4s)
  expect heard() == "B3 0, B3 750, B3 4000, B3 4750, E4 6500"
}

test "a dinner that hasn't begun starts with whichever course is first" {
  tab = open_saved(trio)
  for button in ["Move course later", "Play"] { tab.click(button) }
  wait(400ms)
  expect heard() == "E4 0"
}

test "a dinner from a link plays from the top, though the harp was in the middle of a loop" {
  set_time_limit(120s)
  tab = open_saved("major_240_e8_p9.2.0")
  tab.click("Play")
  wait(2100ms)
  arrived = clock()
  tab.visit("/#{trio}")
  wait(22s)
  expect heard(start: arrived) == one_dinner
}

test "a single napkin from a link keeps the place in the loop, whichever course was sounding" {
  tab = playing_trio()
  wait(7500ms)
  expect needle(tab) == "2:3"
  tab.visit(helpers.friends_link)
  wait(500ms)
  expect needle(tab) == "1:4"
}

test "This course loops the one on the plate, and the beat goes on without a gap" {
  set_time_limit(120s)
  tab = playing_trio()
  tab.click(course(2))
  tab.click("This course")
  wait(17s)
  expect heard() == "B3 0, E4 250, E4 8250, E4 16250" and switch(tab) == "This course"
}

test "switching, or another course under This course, starts on beat 1, even after Pause" {
  set_time_limit(120s)
  (button, next) = each(
    ("Whole dinner", "1:1"),
    (course(1), "1:1"),
    ("Copy course", "4:1"),
    (course(3), "3:5"),
    ("This course", "3:5"),
  )
  tab = open_saved(trio)
  for step in [course(3), "This course", "Play"] { tab.click(step) }
  wait(1100ms)
  expect needle(tab) == "3:4"
  if each(true, false) {
    for step in ["Pause", button, "Play"] { tab.click(step) }
    wait(400ms)
  } else {
    tab.click(button)
    wait(250ms)
  }

  expect needle(tab) == next
}

test "a blank course is silent under This course, until it's punched" {
  tab = playing_trio()
  for button in ["This course", "Add course"] { tab.click(button) }
  wait(1s)
  expect tab.is_disabled("Play") and heard() == "B3 0"
  type_keys(tab, "up enter")
  wait(400ms)
  expect needle(tab) == "2:1"
}

test "whatever replaces the dinner begins at course 1, on Whole dinner" {
  set_time_limit(120s)
  tab = open_saved(trio)
  for button in ["Fresh dinner", "Undo napkin", course(2), "This course"] { tab.click(button) }
  match each("link", "same link", "special", "same entry", "fresh", "reload") {
    "link" => tab.visit("/#{trio}/major_240")
    "same link" => tab.visit("/#{trio}")
    "special" => order_special(tab, "Parcel")
    "same entry" => tab.click(css(".entry .napkin"))
    "fresh" => tab.click("Fresh dinner")
    else => tab.reload()
  }

  expect on_plate(tab) == "1" and switch(tab) == "Whole dinner"
}

test "the sounding course keeps its place while another tab moves it" {
  set_time_limit(120s)
  tab = playing_trio()
  test_tabs.open_tab("/").click("Move course later")
  wait(11s)
  expect heard() == "B3 0, B3 750, B3 4000, B3 4750, A4 10250, E4 10500" and on_plate(tab) == "2"
}

// A slow model, from the ticket's words. The harp's place travels with the dish that has it.
data Dish { tempo: Int, times: Int, beats_played: Int? = none }

type Fuss = choose | earlier | later | repeat | remove | times | pause

// Moves the model on by a beat, and returns the dish's place and the beat's column.
fn model_beat(edit dishes: List<Dish>) -> (Int, Int) {
  var at = dishes.find_where(dish => dish.beats_played is not none) else panic("one has the harp")
  var played = dishes[at].beats_played else 0
  if played % 16 == 0 and played >= 16 * dishes[at].times {
    dishes[at].beats_played = none
    at = (at + 1) % dishes.size
    played = 0
  }

  dishes[at].beats_played = played + 1
  (at, played % 16)
}

test "each beat sounds in its turn and on time, through any pauses and rearranging" {
  set_time_limit(240s)
  var dice = random.new(each(1, 2, 3)), plate = 0
  var gap: Duration? = none
  var dishes: List<Dish> = [
    Dish { tempo: 400, times: 2, beats_played: 0 },
    Dish { tempo: 200, times: 1 },
    Dish { tempo: 300, times: 1 },
  ]

  // Each beat has a string of its own.
  scale = List.filled_by(16, i => "_p{i}.{i}.0").join("")
  tab = open_saved(dishes.map(dish => "major_{dish.tempo}{scale}x{dish.times}").join("/"))
  tab.click("Play")
  var due = clock() + 300ms, count = 0
  for _ in 0..40 {
    for _ in 0..=dice.below(9) {
      wait(due + 10ms - clock())
      (at, column) = model_beat(edit dishes)
      count += 1
      strums = Speaker.strums.filter(strum => strum.due <= clock())
      expect strums.size == count and strums[count - 1].pitches == [Tuning.major.pitch(column)]
      expect needle(tab) == "{at + 1}:{column + 1}"
      expect gap is none or strums[count - 1].due - strums[count - 2].due == gap
      gap = 1m / dishes[at].tempo
      due = strums[count - 1].due + 1m / dishes[at].tempo
    }

    match Fuss.all[dice.below(Fuss.all.size)] {
      :choose => {
        plate = dice.below(dishes.size)
        tab.click(course(plate + 1))
      }
      :earlier => if plate > 0 {
        tab.click("Move course earlier")
        dishes.swap(plate, plate - 1)
        plate -= 1
      }
      :later => if plate < dishes.size - 1 {
        tab.click("Move course later")
        dishes.swap(plate, plate + 1)
        plate += 1
      }
      :repeat => if dishes.size < 8 {
        tab.click("Copy course")
        dishes.insert(plate + 1, Dish { ..dishes[plate], beats_played: none })
        plate += 1
      }
      :remove => if dishes.size > 1 {
        tab.press_in(role(:button, "Remove course"), "enter")
        gone = dishes.remove(plate)
        if gone.beats_played is not none { dishes[plate % dishes.size].beats_played = 0 }
        plate = min(plate, dishes.size - 1)
      }
      :times => {
        dishes[plate].times = 1 + dice.below(3)
        tab.type("Times", "{dishes[plate].times}")
      }
      :pause => {
        tab.click("Pause")
        wait(dice.below(2000) * 1ms)
        tab.click("Play")
        due = max(due, clock() + 300ms)
        gap = none
      }
    }

    expect on_plate(tab) == "{plate + 1}"
  }
}
