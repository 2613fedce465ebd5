import test_tabs { BrowserTab, css, open_tab }
import ./helpers { notes, overlapping_punches, punch }
import ./napkin { Dye }

with test_tabs

test "an eleventh family reuses the first color, and a mended family's is the next to be used" {
  set_time_limit(120s)
  tab = open_tab("/")
  for x in 0..11 { punch(tab, x, 0) }
  expect tab.texts(css(".family"))[9..] == ["Cocoa ×1", "Cherry ×1"]
  tab.click("Mend punch 3, Saffron")
  punch(tab, 11, 0)
  expect tab.texts(css(".family"))[9..] == ["Cherry ×1", "Saffron ×1"]
}

test "mending the earlier punch leaves all of the later one" {
  tab = overlapping_punches()
  tab.hover("Mend punch 1, Cherry")
  expect tab.attribute(css(".note.faded"), "transform") == "translate(10.5 4.5)"
  tab.click("Mend punch 1, Cherry")
  expect notes(tab) == ["5 4", "10 4"] and tab.texts(css(".family")) == ["Blueberry ×2"]
  tab.click("Undo mend")
  expect tab.count(css(".family")) == 2 and tab.count(css(".note.faded")) == 0
}

test "each chip mends its own family" {
  tab = open_tab("/#major_240_p0.0.0_p1.1.1_p2.2.2")
  tab.click("Mend punch 2, Blueberry")
  expect notes(tab) == ["0 0", "2 2"]
}

test "each chip has its family's color, and no color hides another on a shared hole" {
  tab = open_tab("/#major_240_p9.2.3_e8_p9.2.4")
  for i, (dye, rgb) in [(Dye.basil, "47, 160, 79"), (Dye.plum, "155, 79, 214")] {
    swatch = tab.attribute(css(".family:nth-child({i + 1}) .swatch"), "style") else ""
    expect swatch.contains(rgb)
    arc = css("#score .note:nth-child(2) [stroke='{dye.color}']")
    expect tab.attribute(arc, "stroke-dasharray") == "1 1"
    expect tab.attribute(arc, "stroke-dashoffset") == "{i}"
  }
}

test "tabbing to a chip picks out its family" {
  tab = open_tab("/#major_240_p0.0.0_p1.1.0")
  tab.press_in("Tuning", "tab")
  expect tab.is_focused("Nudge punch 1, Cherry ×1") and tab.count(css(".note.faded")) == 1
  tab.press("tab")
  expect tab.is_focused("Mend punch 1, Cherry") and tab.count(css(".note.faded")) == 1
}

fn faded(tab: BrowserTab) -> List<Bool> {
  List.filled_by(notes(tab).size, i => tab.count(css(".note.faded:nth-child({i + 1})")) == 1)
}

test "each chip picks out the same holes for the keyboard as for the pointer, until it's left" {
  tab = open_tab("/#major_240_p9.0.0_e8_p9.0.0_s-8_p12.3.0")
  chip = each(1, 2, 3)
  tab.hover("Mend punch {chip}, Cherry")
  by_pointer = faded(tab)
  tab.hover("Help")
  tab.focus("Tuning")

  // A chip has two stops, to nudge and to mend.
  for _ in 0..2 * chip - each(1, 0) { tab.press("tab") }
  expect by_pointer.has(true) and faded(tab) == by_pointer
  tab.focus("Tuning")
  expect not faded(tab).has(true)
}
