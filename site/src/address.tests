import test_tabs { css, open_blank_tab }
import ./helpers { SilentSpeaker }
import ./speaker { Speaker }

with test_tabs, Speaker = SilentSpeaker {}

test "a page that opens at a link tells of damage first, and then of the link" {
  tab = open_blank_tab()
  for key in ["earlier", "napkin"] { tab.store(:local, key, "][") }
  tab.visit(helpers.friends_link)

  // The newest notice is on top.
  expect tab.texts(css(".toast")) == [
    "Someone has passed you a napkin. ×",
    "Your saved napkin can't be read, so here's a fresh one. ×",
    "Your earlier napkins can't be read. ×",
  ]
}
