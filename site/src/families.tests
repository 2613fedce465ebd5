import test_tabs { css, open_tab }
import ./helpers { punch }

with test_tabs

test "an eleventh family reuses the first color, and a mended family's is the next to be used" {
  set_time_limit(120s)
  tab = open_tab("/")
  for x in 0..11 { punch(tab, x, 0) }
  expect tab.texts(css(".family"))[9..] == ["Cocoa ×1", "Cherry ×1"]
  tab.click("Mend punch 3, Saffron")
  punch(tab, 11, 0)
  expect tab.texts(css(".family"))[9..] == ["Cherry ×1", "Saffron ×1"]
}
