import test_tabs { BrowserTab, css, open_tab, wait }
import ./dining { SilentSpeaker, friends_link, make_mine }
import ./napkin { Dye }
import ./speaker { Speaker }

with test_tabs, Speaker = SilentSpeaker {}

const mine = "2 holes, folded once Sweet (major) at 240"
const notice = "Yours is now in Earlier napkins, below."

fn entries(tab: BrowserTab) -> List<Text> { tab.texts(css(".entry")) }

test "Fresh napkin lists the guest's with a picture, and says where it went" {
  tab = make_mine()
  tab.click("Fresh napkin")
  expect entries(tab) == [mine] and tab.is_visible(notice)
  expect tab.count(css(".entry .miniature circle")) == 2
  for x in ["6.5", "9.5"] {
    expect tab.attribute(css(".entry [cx='{x}'][cy='-2.5']"), "fill") == Dye.cherry.color
  }
}

test "a napkin with no holes isn't listed" {
  tab = open_tab("/")
  tab.click("Fold left over right")
  tab.click("Fresh napkin")
  expect entries(tab).is_empty() and not tab.is_visible(notice)
}

test "working on a borrowed napkin lists the guest's, and listening to it doesn't" {
  tab = make_mine()
  tab.visit(friends_link)
  tab.back()
  tab.forward()
  tab.type("Tempo", "120")
  tab.click("Fresh napkin")
  tab.click("Undo napkin")
  wait(2s)
  expect entries(tab).is_empty()
  match each("fold", "punch", "mend") {
    "fold" => tab.click("Fold top over bottom")
    "punch" => dining.punch(tab, 0, 0)
    else => tab.click("Mend punch 1, Cherry")
  }

  expect entries(tab) == [mine] and tab.is_visible(notice)
}

test "a napkin is listed again if it differs in any way, and otherwise moves to the top" {
  tab = open_tab("/")
  first = "major_240_e8_p9.2.0"
  others = "minor_240_e8_p9.2.0 major_250_e8_p9.2.0 major_240_e8_p9.2.1 major_240_e8_p9.2.0_u"
  for own in "{first} {others} major_240_p6.2.0_p9.2.0_e8 {first}".words() {
    tab.store(:local, "napkin", "\"{own}\"")
    wait(1s)
    tab.click("Fresh napkin")
  }

  expect entries(tab).size == 6 and entries(tab)[5] == "2 holes, folded once Bitter (minor) at 240"
}
