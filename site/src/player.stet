// Plays the opened napkin from left to right, over and over.
import ./grid
import ./guest
import ./speaker { Speaker }

// Each beat is sent to the speaker this early, so that a busy page doesn't make it late.
const lead = 100ms

// The pause before the first beat, in which the speaker wakes up.
const breath = 300ms

// The first punch starts the music, unless the guest has asked for quiet.
type Wish = undecided | music | quiet

var wish = Wish.undecided

// The column that's sounding.
pub var beat: Int? = none

pub live is_playing = @wish == :music and not guest.holes.is_empty()

pub fn play() {
  @wish = :music
  Speaker.wake()
}

pub fn pause() { @wish = :quiet }

pub fn hear_punch() {
  if @wish == :quiet { return }
  play()
  Speaker.knock()
}

fn time_until(due: MonotonicTime) -> Duration { max(due - Clock.monotonic(), 0s) }

task perform {
  restart on @is_playing

  @beat = none
  if not @is_playing { return }
  var due = Clock.monotonic() + breath
  loop {
    for column in 0..grid.side {
      await sleep(time_until(due - lead))
      pitches = guest.holes.filter(hole => hole.x == column).map(hole => guest.tuning.pitch(hole.y))
      if not pitches.is_empty() { Speaker.strum(pitches, time_until(due)) }
      await sleep(time_until(due))
      @beat = column

      // After a stall it carries on from now, and doesn't rush to catch up.
      due = max(due + guest.beat_length, Clock.monotonic() + lead)
    }
  }
}
