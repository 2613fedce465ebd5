// Steps and questions that the page's tests share. Cells are counted from 0, as in the code. Chips,
// courses and entries are counted from 1, as on the page.
import json
import test_tabs { BrowserTab, css, open_blank_tab, open_tab, wait }
import ./drawer { Drawer }
import ./speaker { Speaker }

// Sound

pub data Strum { pitches: List<Int>, due: Duration }

// It lists the chords that have been sent, and not recalled.
pub shared type SilentSpeaker { pub strums: List<Strum> = [] }

pub SilentSpeaker is Speaker {
  fn wake(self) {}
  fn time(self) -> Duration? { none }
  fn prepare(self, _pitches: List<Int>) {}
  fn strum(edit self, pitches: List<Int>, due: Duration) { @strums.push(Strum { pitches, due }) }
  fn recall(edit self, after: Duration) { @strums.retain(strum => strum.due <= after) }
  fn knock(self) {}
}

// It's the clock that a silent speaker's chords are due by.
pub fn clock() -> Duration { Clock.monotonic_micros() * 1us }

// Opening the page

// It has holes on E4 at beats 5 and 12.
pub const friends_link = "/#minor_180_e8_p11.4.0_u"

// It has a hole on A3 at beat 2.
pub const own_recipe = "major_240_p1.1.0"

// It's mine twice, then E4 on beat 1 in minor at 120, and then A4 on beat 16 in minor at 240.
pub const trio = "major_240_e8_p9.2.0x2/minor_120_p0.4.0/minor_240_p15.7.0"

// It has holes on B3 at beats 7 and 10, and is still folded.
pub fn make_mine() -> BrowserTab {
  tab = open_tab("/")
  press(tab, "Fold left over right")
  punch(tab, 9, 2)
  tab
}

// The second punch goes through the first one's hole, and through one more layer.
pub fn overlapping_punches() -> BrowserTab {
  tab = open_tab("/")
  punch(tab, 5, 4)
  press(tab, "Fold left over right")
  punch(tab, 10, 4)
  expect tab.texts(css(".family")) == ["Cherry ×1", "Blueberry ×2"]
  tab
}

// Opens the page for a guest who has this dinner saved, and these in Earlier napkins.
pub fn open_saved(recipe: Str, list: List<Text> = []) -> BrowserTab {
  tab = open_blank_tab()
  store_dinner(tab, recipe)
  if not list.is_empty() { store_list(tab, list) }
  tab.visit("/")
  tab.set_frame_rate(4)
  tab
}

// Opens the page for a new guest, in a window of this size.
pub fn open_window(
  width: Int,
  height: Int,
  has_touch: Bool = false,
  address: Str = "/",
) -> BrowserTab {
  tab = open_blank_tab()
  if has_touch { tab.add_touch_screen() }
  tab.resize(width, height)
  tab.visit(address)
  tab.set_frame_rate(4)
  tab
}

// The browser's storage. An open page hears of a write as it would of another tab's.

pub fn store_dinner(tab: BrowserTab, recipe: Str) { tab.store(:local, "napkin", "\"{recipe}\"") }

pub fn store_list(tab: BrowserTab, recipes: List<Text>) {
  tab.store(:local, "earlier", "\{\"recipes\":{json.encode(recipes)}}")
}

pub fn saved(tab: BrowserTab) -> Text { (tab.stored(:local, "napkin") else "").replace(`"`, "") }

pub fn listed(tab: BrowserTab) -> List<Text> {
  json.decode<Drawer>(tab.stored(:local, "earlier") else "").entries
}

// Targets

// Pressing one opens its arrows.
pub fn chip(number: Int) -> Text { css(".family:nth-child({number}) .face") }

pub fn course(number: Int) -> Text { css("[role=tab]:nth-of-type({number})") }
pub fn entry(number: Int) -> Text { css(".entry:nth-child({number}) .napkin") }

// Steps

// Presses a button, and waits for the cloth to stop moving.
pub fn press(tab: BrowserTab, button: Str) {
  tab.set_frame_rate(10)
  tab.click(button)
  wait(2s)
}

pub fn aim(tab: BrowserTab, x: Int, y: Int) {
  tab.point_at(css("#folded"), F64(x) + 0.5, -F64(y) - 0.5)
}

pub fn punch(tab: BrowserTab, x: Int, y: Int) {
  aim(tab, x, y)
  tab.pointer_down()
  tab.pointer_up()
}

// Presses each key, as in "up enter", with the focus on the plate.
pub fn type_keys(tab: BrowserTab, keys: Str) {
  for key in keys.words() { tab.press_in(css("#folded"), key) }
}

fn use_buttons(tab: BrowserTab, buttons: List<Text>, by_keyboard: Bool) {
  for button in buttons {
    if by_keyboard { tab.press_in(button, "enter") } else { tab.click(button) }
  }
}

pub fn order_special(tab: BrowserTab, name: Str, by_keyboard: Bool = false) {
  use_buttons(tab, ["Specials", "Serve the {name}"], by_keyboard)
}

// It confirms, too.
pub fn remove_entry(tab: BrowserTab, number: Int, by_keyboard: Bool = false) {
  use_buttons(tab, ["Remove napkin {number}", "Remove"], by_keyboard)
}

// Presses Copy link, and returns the recipe in it.
pub fn link(tab: BrowserTab) -> Text {
  tab.click("Copy link")
  (tab.copied() else "").cut('#').1 else ""
}

pub fn scroll_to_foot(tab: BrowserTab) {
  tab.scroll_by(css("html"), 0.0, 5000.0)
  wait(1s)
}

// A place in the window, which stays where it is whatever the page does.
pub data Spot { x: F64, y: F64 }

pub fn middle(tab: BrowserTab, target: Str) -> Spot {
  box = tab.bounding_box(target)
  Spot { x: box.x + box.width / 2.0, y: box.y + box.height / 2.0 }
}

// Presses whatever is there.
pub fn press_at(tab: BrowserTab, spot: Spot, by_touch: Bool) {
  page = tab.bounding_box(css("html"))
  if by_touch {
    tab.finger_down(css("html"), spot.x - page.x, spot.y - page.y)
    tab.finger_up()
  } else {
    tab.point_at(css("html"), spot.x - page.x, spot.y - page.y)
    tab.pointer_down()
    tab.pointer_up()
  }
}

// The second half is a little off, as a hand's is.
pub fn press_twice(tab: BrowserTab, spot: Spot, by_touch: Bool) {
  press_at(tab, spot, by_touch)
  wait(200ms)
  press_at(tab, Spot { ..spot, x: spot.x + if by_touch { 15.0 } else { 2.0 } }, by_touch)
  wait(1s)
}

// What the page shows

// The cells, such as "3 12", of the marks that match. They have to be all the children of one
// group.
pub fn cells(tab: BrowserTab, selector: Str) -> List<Text> {
  List.filled_by(tab.count(css(selector)), i => {
    place = tab.attribute(css("{selector}:nth-child({i + 1})"), "transform") else "nowhere"
    place.replace("translate(", "").replace(")", "").replace(".5", "")
  })
}

pub fn notes(tab: BrowserTab) -> List<Text> { cells(tab, "#score .note") }

pub fn on_show(tab: BrowserTab) -> Text {
  "{notes(tab).join(", ")} in {tab.value("Tuning")} at {tab.value("Tempo")}"
}

pub fn on_plate(tab: BrowserTab) -> Text { tab.texts(css("[aria-selected=true] b")).join(" ") }

// Each course's times and number of holes, such as "×2 4".
pub fn row(tab: BrowserTab) -> List<Text> {
  times = tab.texts(css(".tile small"))
  List.filled_by(times.size, i => {
    "{times[i]} {tab.count(css("[role=tab]:nth-of-type({i + 1}) circle"))}"
  })
}

// Which of Whole dinner and This course is on.
pub fn switch(tab: BrowserTab) -> Text { tab.texts(css("[aria-pressed=true]")).join(", ") }

pub fn entries(tab: BrowserTab) -> List<Text> { tab.texts(css(".entry > :first-child")) }
