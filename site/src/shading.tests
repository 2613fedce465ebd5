import test_tabs { BrowserTab, css, open_tab, wait }
import ./helpers { aim, cells, notes, press, punch, type_keys }

with test_tabs

fn advice(tab: BrowserTab) -> Text { tab.texts(css("#advice")).join("") }

// It has a G3 on the first beat, and is folded in quarters.
fn buried_note() -> BrowserTab {
  tab = open_tab("/")
  punch(tab, 0, 0)
  press(tab, "Fold left over right")
  press(tab, "Fold top over bottom")
  tab
}

test "spots are shaded for clashes in any layer" {
  tab = buried_note()
  expect cells(tab, "#folded .sour") == ["15 0", "15 1", "15 2", "15 6", "15 7"]

  // Rows 0, 1 and 7 clash with their own mirror images, in each of the other 7 columns.
  expect tab.count(css("#folded .tart")) == 21
}

test "aiming shows every copy, and names the one that clashes" {
  tab = buried_note()
  aim(tab, 15, 2)
  expect cells(tab, "#score .copy") == ["0 2", "0 13", "15 2", "15 13"]
  expect advice(tab) == "4 layers here. F♯5 would clash with G3 on beat 1."
  expect tab.attribute(css("#score .link"), "d") == "M 0.5 13.5 C 1.5 13.5 1.5 0.5 0.5 0.5"
  aim(tab, 12, 7)
  expect advice(tab) == "4 layers here. G4 would clash with A4 on beat 4, and so would 1 more pair."
  aim(tab, 15, 4)
  expect advice(tab) == "4 layers here, and nothing clashes."
  expect tab.count(css("#score .link")) == 0
}

test "the page says why a spot can't be punched" {
  tab = open_tab("/")
  press(tab, "Fold the top left corner down")
  punch(tab, 9, 2)
  expect advice(tab) == "Punched right through. This spot opens into 2 holes."
  aim(tab, 6, 6)
  expect advice(tab).starts_with("A diagonal crease") and cells(tab, "#score .copy").is_empty()
}

test "a click on the opened napkin punches through the folded one" {
  tab = open_tab("/")
  press(tab, "Fold left over right")
  tab.point_at(css("#score"), 2.5, -11.5)
  expect tab.attribute(css("#folded .sight"), "transform") == "translate(13.5 11.5)"
  tab.pointer_down()
  tab.pointer_up()
  expect notes(tab) == ["2 11", "13 11"]
}

test "a finger's first tap on the opened napkin aims, and its second punches" {
  tab = open_tab("/")
  for holes in [0, 1] {
    tab.finger_down(css("#score"), 2.5, -11.5)
    tab.finger_up()
    expect notes(tab).size == holes
  }
}

test "a finger is told why its punch was refused" {
  tab = open_tab("/")
  press(tab, "Fold the top left corner down")
  tab.finger_down(css("#folded"), 6.7, -6.3)
  tab.finger_up()
  expect advice(tab).starts_with("A diagonal crease")
}

test "shading follows the tuning, and leaves out spots that can't be punched" {
  tab = open_tab("/#major_240_p1.0.0")
  tab.type("Tuning", "Mellow (pentatonic)")
  expect cells(tab, "#folded .sour") == ["1 1", "1 6", "1 11"]
  press(tab, "Fold the top left corner down")
  expect cells(tab, "#folded .sour") == ["6 1", "11 1"]
}

test "a flap that hangs past the open napkin's edge is shaded too" {
  // C4 on the second beat comes down on column 22, and E5 on the third on column 21.
  tab = open_tab("/#major_240_p1.3.0_p2.12.1_e12_ne20")
  wait(2s)
  expect cells(tab, "#folded .sour")
    == [2, 4, 6, 9, 11, 13].map(y => "22 {y}") + [4, 6, 11, 13].map(y => "21 {y}")
  aim(tab, 22, 4)
  expect cells(tab, "#score .copy") == ["1 4"]
  expect advice(tab) == "1 layer here. D4 would clash with C4 on beat 2."
}

test "all eight layers of a thick stack count, in the shades, the lines and the sentence" {
  tab = open_tab("/#major_240_p15.0.0_e8_e12_s-8")
  wait(2s)
  expect cells(tab, "#folded .sour") == ["15 0", "15 1", "15 2", "15 6", "15 7"]
  expect cells(tab, "#folded .tart")
    == ["14 0", "14 1", "14 7", "13 0", "13 1", "13 7", "12 0", "12 1", "12 7"]

  // Only the last of this spot's copies clashes.
  aim(tab, 15, 2)
  expect cells(tab, "#score .copy")
    == ["0 2", "0 13", "7 2", "7 13", "8 2", "8 13", "15 2", "15 13"]
  expect advice(tab) == "8 layers here. F♯5 would clash with G3 on beat 16."
  expect tab.attribute(css("#score .link.old"), "d") == "M 15.5 13.5 C 16.5 13.5 16.5 0.5 15.5 0.5"
  aim(tab, 12, 7)
  expect advice(tab)
    == "8 layers here. G4 would clash with A4 on beat 4, and so would 3 more pairs."
  expect tab.count(css("#score .link.own")) == 4 and tab.count(css("#score .link.old")) == 0
}

test "a pair of notes counts once, though a copy goes through one of them or both" {
  (moves, x, sentence, lines) = each(
    ("p0.0.0_s-8", 0, "2 layers here. A5 would clash with G3 on beat 1.", 1),
    (
      "s-8_p0.0.0_e8",
      15,
      "4 layers here. G3 would clash with A5 on beat 1, and so would 1 more pair.",
      2,
    ),
  )
  tab = open_tab("/#major_240_{moves}")
  wait(2s)
  aim(tab, x, 0)
  expect advice(tab) == sentence
  expect tab.count(css("#score .link")) == lines and tab.count(css("#score .link.old")) == 1
}

test "copies that clash with each other are shaded past the open napkin's edge too" {
  tab = open_tab("/#major_240_e12_s-8")
  wait(2s)
  expect cells(tab, "#folded .tart")
    == List.filled_by(12, i => 23 - i).flat_map(x => [0, 1, 7].map(y => "{x} {y}"))
}

test "each old note that a punch would clash with gets a line" {
  tab = open_tab("/#major_240_e8_e12_e14_p15.0.0_s-8")
  wait(3s)
  aim(tab, 15, 2)
  expect tab.count(css("#score .copy")) == 16 and tab.count(css("#score .link.old")) == 8
}

test "the sentence doesn't suggest a move that can't be made, or mistake what a crease mirrors" {
  (moves, pulls, sentence) = each(
    ("e8_e12_e14_e15", 3, "The napkin is too narrow to fold that way."),
    ("e1_e2_e3_e4_e5_e6_e7", 0, "Now click or tap the cloth to punch through every layer."),
    (
      "e8_e12_e14_n8_n12_n14_se0_p15.14.0",
      0,
      "There's nowhere left to punch. Open the napkin, or mend some holes.",
    ),
    ("ne30", 8, "This crease mirrors time, or pitch in layers that a diagonal has turned."),
  )
  tab = open_tab("/#major_240_{moves}")
  for _ in 0..pulls { type_keys(tab, "shift+right") }
  expect advice(tab) == sentence
}

test "when every spot is shaded, the sentence says so and what to try" {
  tab = open_tab("/#major_240_s-8_s-4")
  tab.set_frame_rate(4)
  wait(2s)
  all_clash = "The spots that are left all clash. Try another fold or tuning."
  expect tab.count(css("#folded .tart")) == 64 and tab.texts(css("#advice")) == [all_clash]
  tab.type("Tuning", "Mellow (pentatonic)")
  expect tab.count(css("#folded :is(.tart, .sour)")) == 16 and not tab.is_visible(all_clash)
}
