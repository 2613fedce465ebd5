// Makes the drawing follow the napkin. The napkin itself changes at once, and never waits for this.
import ./camera { Camera }
import ./facets
import ./guest
import ./pose { Pose }

const fold_ms = 420.0
const camera_lag_ms = 110.0

pub var shown = Pose { creases: guest.napkin.creases }
pub var lens = Camera.framing(facets.stack(guest.napkin.creases))

// Whether the cloth is drawn where it really is.
pub live is_settled = @shown == Pose { creases: guest.napkin.creases }

// The camera pulls back as a fold starts to open, so that the flap has room.
live is_opening = not guest.napkin.creases.starts_with(@shown.creases)
live next_rest = @shown.creases[..@shown.creases.size - if @is_opening { 1 } else { 0 }].list()
live framing = Camera.framing(facets.stack(@next_rest))

// Skips the rest of the cloth's movement.
pub fn settle() { @shown = Pose { creases: guest.napkin.creases } }

// Another course comes to the plate as it is, already folded.
task change_course {
  restart on guest.chosen

  settle()
  @lens = @framing
}

task follow {
  run while not @is_settled or @lens != @framing

  if Window.matches_media("(prefers-reduced-motion: reduce)") {
    settle()
    @lens = @framing
    return
  }

  var last_frame = await Window.next_frame()
  loop {
    now = await Window.next_frame()
    elapsed = now - last_frame
    last_frame = now
    @shown.advance(guest.napkin.creases, elapsed / fold_ms)
    @lens = @lens.toward(@framing, 1.0 - (-elapsed / camera_lag_ms).exp())
  }
}
