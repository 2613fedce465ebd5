// Keeps the second half of a double click or tap from doing what the guest never meant.
//
// A new button needs nothing if a second press should do the same again, as on Undo or an arrow.
// Nor does one that's just redrawn as another control, since Stet drops that press by itself.
// Otherwise, go by what the first press leaves under the pointer:
//
// - The same button, now for something else, as with Mend. Test `is_second_click`. A shield would
//   do more than that needs, and take the pointer off the chip that slides under it.
// - Another part of the page, as when an entry scrolls it. That part can't know to refuse, so call
//   `shield_after`. If the buttons are a widget's, as in a dialog, put it inside `ShieldAfter`.
// - Only the cloth, as when a special's card goes. The button needs nothing, since the plate asks
//   `began_elsewhere`. It has to, since it acts on a bare press, which has no count of clicks.
//
// The page calls `note_release` for every press that reaches it, and draws the `Shield`.

// The second half comes this soon after the first.
const gap_ms = 500

// `reach` is how many pixels away the second half may land.
data Release { x: F64, y: F64, reach: F64, time_stamp: F64 }

// Where the latest press ended, unless the plate took it.
var latest: Release? = none
var shielded: Release? = none

pub fn note_release(event: PointerEvent) {
  @latest = Release {
    x: event.client_x,
    y: event.client_y,
    reach: if event.touch or event.pen { 40.0 } else { 12.0 },
    time_stamp: event.time_stamp,
  }
}

// This goes by the browser's own count, and not by `gap_ms` and `reach`.
pub fn is_second_click(click: PointerEvent) -> Bool { click.click_count > 1 }

// Keeps the second half of a button's click from reaching anything at all. A click that comes from
// a key has no second half.
pub fn shield_after(click: PointerEvent) {
  if click.click_count > 0 { raise_shield() }
}

// A dialog keeps its clicks to itself, so this goes by the release. The dialog is above the shield
// while it's open.
pub view ShieldAfter(children: view()) {
  <div
    class="around"
    role="presentation"
    on.pointerup={
      note_release(event)
      raise_shield()
    }
  >
    children()
  </div>
}

fn raise_shield() {
  @shielded = @latest
  lower_shield()
}

action lower_shield() {
  restart if running

  // A large dinner may take longer than the gap to draw.
  await next_draw()
  await sleep(Duration.from_ms(gap_ms))
  @shielded = none
}

pub view Shield() {
  spot = @shielded else return

  <div
    class="shield"
    role="presentation"
    style.left="{spot.x}px"
    style.top="{spot.y}px"
    style.padding="{spot.reach}px"
    on.pointerdown={lower_shield()}
    // That leaves the focus where it is, and selects no text.
    on.mousedown={event.prevent_default()}
  ></div>
}

// Whether a press on the plate is the second half of one that didn't begin there.
pub fn began_elsewhere(press: PointerEvent) -> Bool {
  first = @latest else return false
  distance = max((press.client_x - first.x).abs(), (press.client_y - first.y).abs())
  distance <= first.reach and press.time_stamp - first.time_stamp < F64(gap_ms)
}

// The plate calls this as it takes a press. A second half would be meant for the cloth too, so the
// release is kept from reaching the page and `note_release`.
pub fn leave_unnoted(release: PointerEvent) { release.stop_propagation() }
