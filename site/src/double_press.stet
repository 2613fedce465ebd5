// The first half of a double click or tap may scroll the page, or close what was pressed. The
// second then lands on something that the guest never aimed at.

// The second half comes this soon after the first.
const gap_ms = 500

// `reach` is how many pixels away the second half may land.
data Release { x: F64, y: F64, reach: F64, time_stamp: F64 }

// Where the latest press ended, unless the plate took it.
var latest: Release? = none
var shielded: Release? = none

pub fn note_release(event: PointerEvent) {
  @latest = Release {
    x: event.client_x,
    y: event.client_y,
    reach: if event.touch or event.pen { 40.0 } else { 12.0 },
    time_stamp: event.time_stamp,
  }
}

// Whether this is the second half of a double press that didn't begin on the plate.
pub fn began_elsewhere(event: PointerEvent) -> Bool {
  first = @latest else return false
  distance = max((event.client_x - first.x).abs(), (event.client_y - first.y).abs())
  distance <= first.reach and event.time_stamp - first.time_stamp < F64(gap_ms)
}

// Keeps the second half of the latest press from reaching anything at all.
fn raise_shield() {
  @shielded = @latest
  lower_shield()
}

// It's for a button's click. One that comes from a key has no second half.
pub fn drop_rest(click: PointerEvent) {
  if click.click_count > 0 { raise_shield() }
}

// It's for a dialog, which keeps its clicks to itself, and is above the shield while it's open.
pub view OnePress(children: view()) {
  <div
    class="around"
    role="presentation"
    on.pointerup={
      note_release(event)
      raise_shield()
    }
  >
    children()
  </div>
}

action lower_shield() {
  restart if running

  // A large dinner may take longer than the gap to draw.
  await next_draw()
  await sleep(Duration.from_ms(gap_ms))
  @shielded = none
}

pub view Shield() {
  spot = @shielded else return

  <div
    class="shield"
    role="presentation"
    style.left="{spot.x}px"
    style.top="{spot.y}px"
    style.padding="{spot.reach}px"
    on.pointerdown={lower_shield()}
    // That leaves the focus where it is, and selects no text.
    on.mousedown={event.prevent_default()}
  ></div>
}
