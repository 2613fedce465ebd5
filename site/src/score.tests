import test_tabs { BrowserTab, css, open_tab }
import ./helpers { notes, press, punch }
import ./napkin { Dye }

with test_tabs

fn count_dyed(tab: BrowserTab, dye: Dye) -> Int {
  tab.count(css("#score .eyelet[stroke='{dye.color}']"))
}

test "a punch through a napkin in quarters is mirrored in time and pitch" {
  tab = open_tab("/")
  expect notes(tab).is_empty()
  press(tab, "Fold left over right")
  press(tab, "Fold top over bottom")
  punch(tab, 9, 2)
  expect notes(tab) == ["6 2", "6 13", "9 2", "9 13"]
  press(tab, "Open it")
  expect tab.count(css("#folded .eyelet")) == 4
}

test "each punch has its own color, and a shared hole has both" {
  tab = open_tab("/")
  press(tab, "Fold left over right")
  punch(tab, 12, 5)
  press(tab, "Open it")
  press(tab, "Fold the top left corner down")
  punch(tab, 12, 5)
  expect notes(tab) == ["3 5", "5 12", "12 5"]
  expect count_dyed(tab, :cherry) == 2 and count_dyed(tab, :blueberry) == 2
}

test "nothing comes of punching the plate, a diagonal crease, or the same spot twice" {
  tab = open_tab("/")
  press(tab, "Fold the top left corner down")
  punch(tab, 3, 10)
  punch(tab, 6, 6)
  expect notes(tab).is_empty()
  punch(tab, 7, 6)
  punch(tab, 7, 6)
  expect notes(tab) == ["6 7", "7 6"] and count_dyed(tab, :blueberry) == 0
}

test "the score names each string in the chosen tuning, from the bottom up" {
  tab = open_tab("/#pentatonic_240")
  expect tab.texts(css("#score .pitch.strong")) == ["C3", "C4", "C5", "C6"]
  expect tab.attribute(css("#score .pitch", text: "E3"), "y") == "-2.5"
}

test "the score shows the present crease, and faintly the one that was punched through" {
  tab = open_tab("/#major_240_e3_p4.0.0_u_n5")
  expect (tab.attribute(css(".crease.faint"), "d") else "").contains("3,0 3,16")
  expect (tab.attribute(css(".crease:not(.faint)"), "d") else "").contains("16,5 0,5")
}

test "on the plate, a hole is drawn in its own layer, and is turned over with it" {
  tab = open_tab("/#major_240_p2.5.0")
  press(tab, "Fold left over right")
  expect tab.count(css("#folded .eyelet")) == 1 and tab.count(css(".wrong-side .eyelet")) == 1
  expect tab.attribute(css(".wrong-side"), "transform") == "matrix(-1,0 0,1 16,0)"
}

test "on the plate, a hole is cut and stitched on its own cell" {
  tab = open_tab("/#major_240_p2.5.0")
  expect tab.count(css("#folded [transform='translate(2.5 5.5)'] > .eyelet")) == 1
  expect (tab.attribute(css("#folded .cloth"), "d") else "").contains("M 2.5 5.5 m")
}

test "two punches through 128 layers put a note on every cell" {
  tab = open_tab("/#major_240_e8_e12_e14_e15_n8_n12_n14_p15.14.0_p15.15.1{"_u".repeat(7)}")
  expect notes(tab) == grid.cloth().map(cell => "{cell.x} {cell.y}")
  expect count_dyed(tab, :cherry) == 128 and tab.count(css("#folded .eyelet")) == 256
}
