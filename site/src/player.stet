// Plays the opened napkin from left to right, over and over.
import ./chord { Chord }
import ./grid
import ./guest
import ./napkin { Dye }
import ./speaker { Speaker }

// Each beat is sent to the speaker this early, so that a busy page doesn't make it late.
const lead = 100ms

// The pause before the first beat, in which the speaker wakes up.
const breath = 300ms

// The first punch starts the music, unless the guest has asked for quiet.
type Wish = undecided | music | quiet

var wish = Wish.undecided

// The column that's sounding.
pub var beat: Int? = none

// The latest pluck of each row's string. One that's made by hand has no dye.
pub data Pluck { number: Int, dye: Dye? }

pub var plucks = Map<Int, Pluck>()

pub live is_playing = @wish == :music and not guest.holes.is_empty()

pub fn play() {
  @wish = :music
  Speaker.wake()
}

pub fn toggle() {
  if @is_playing { @wish = :quiet } else { play() }
}

pub fn hear_punch() {
  if @wish == :quiet { return }
  play()
  Speaker.knock()
}

pub fn pluck_by_hand(row: Int) {
  Speaker.wake()
  show_pluck(row, none)
  sound_soon(guest.tuning.pitch(row))
}

// The speaker may need a moment to wake.
action sound_soon(pitch: Int) {
  overlap if running

  await sleep(40ms)
  Speaker.strum([pitch], 0s)
}

fn show_pluck(row: Int, dye: Dye?) {
  @plucks[row] = Pluck { number: (@plucks.get(row)?.number else 0) + 1, dye }
}

fn time_until(due: MonotonicTime) -> Duration { max(due - Clock.monotonic(), 0s) }

fn play_beat(column: Int, due: MonotonicTime) {
  // What it strums is the whole chord of its own beat.
  claim before Speaker.strum(sent, _) {
    last chord.on_beat(_, _, column) returned found and sent == found.pitches
  }

  await sleep(time_until(due - lead))
  Chord { notes, pitches } = chord.on_beat(guest.holes, guest.tuning, column)
  if not pitches.is_empty() { Speaker.strum(pitches, time_until(due)) }

  await sleep(time_until(due))
  @beat = column
  for note in notes { show_pluck(note.y, guest.current.dyes_at(note).last()) }
}

task perform {
  restart on @is_playing

  @beat = none
  if not @is_playing { return }
  var due = Clock.monotonic() + breath
  loop {
    for column in 0..grid.side {
      await play_beat(column, due)

      // After a stall it carries on from now, and doesn't rush to catch up.
      due = max(due + guest.beat_length, Clock.monotonic() + lead)
    }
  }
}
