// Plays the opened napkin from left to right, over and over.
import ./chord
import ./grid
import ./guest
import ./napkin { Dye }
import ./schedule { Cue, Schedule }
import ./speaker { Speaker }

// Each beat is sent to the speaker at least this early, so that a busy page doesn't make it late.
const lead = 1s

// The speaker needs this much notice. The second is longer, so that a beat that's recalled can be
// sent again for the same time.
const time_to_send = 25ms
const time_to_recall = 60ms

// The speaker's clock moves in jumps, so there's no use in reading it more often.
const tick = 5ms

// The pause before the first beat.
const breath = 300ms

// The first punch starts the music, unless the guest has asked for quiet.
type Wish = undecided | music | quiet

var wish = Wish.undecided

var schedule = Schedule()

// When the first beat since Play is due.
var opening: Duration? = none

// The column that's sounding.
pub var beat: Int? = none

// The latest pluck of each row's string. One that's made by hand has no dye.
pub data Pluck { number: Int, dye: Dye? }

pub var plucks = Map<Int, Pluck>()

pub live is_playing = @wish == :music and not guest.holes.is_empty()

pub fn play() {
  @wish = :music
  Speaker.wake()
}

pub fn toggle() {
  if @is_playing { @wish = :quiet } else { play() }
}

pub fn hear_punch() {
  if @wish == :quiet { return }
  play()
  Speaker.knock()
}

pub fn pluck_by_hand(row: Int) {
  Speaker.wake()
  show_pluck(row, none)
  sound_soon(guest.tuning.pitch(row))
}

// The speaker may need a moment to wake.
action sound_soon(pitch: Int) {
  overlap if running

  await sleep(40ms)
  Speaker.strum([pitch], now())
}

fn show_pluck(row: Int, dye: Dye?) {
  @plucks[row] = Pluck { number: (@plucks.get(row)?.number else 0) + 1, dye }
}

// A browser with no sound still shows the beats going by.
fn now() -> Duration { Speaker.time() else (Clock.monotonic_micros() * 1us) }

fn send(cue: Cue) {
  // What it strums is the whole chord of its own beat, at that beat's time.
  claim before Speaker.strum(sent, due) {
    last chord.on_beat(_, _, cue.column) returned found and sent == found.pitches and due == cue.due
  }

  pitches = chord.on_beat(guest.holes, guest.tuning, cue.column).pitches
  if not pitches.is_empty() { Speaker.strum(pitches, cue.due) }
}

fn show_beats(until: Duration) {
  while @schedule.advance(until) is some(cue) {
    @beat = cue.column
    for note in chord.on_beat(guest.holes, guest.tuning, cue.column).notes {
      show_pluck(note.y, guest.current.dyes_at(note).last())
    }
  }
}

// Whenever the music changes, the beats that were sent ahead are recalled and sent again.
task perform {
  restart on @is_playing, guest.holes, guest.tuning, guest.tempo

  if @is_playing {
    Speaker.prepare(guest.holes.map(hole => guest.tuning.pitch(hole.y)))
  }

  cutoff = now() + time_to_recall
  Speaker.recall(cutoff)
  @schedule.recall(cutoff)
  if not @is_playing {
    show_beats(cutoff)

    // Only a pause keeps its place, and not a napkin that has run out of holes.
    if @wish != :quiet { @schedule = Schedule() }
    @beat = none
    @opening = none
    return
  }

  start = @opening else now() + breath
  @opening = start
  loop {
    time = now()
    show_beats(time)
    while @schedule.last().due <= time + lead {
      send(@schedule.add(guest.beat_length, max(start, now() + time_to_send)))
    }

    await sleep(max(@schedule.cues[1].due - now(), tick))
  }
}

task rewind {
  restart on guest.swaps

  if not @is_playing { @schedule = Schedule() }
}

// The other strings are made in the background, so that a punch needn't wait for them.
task string_the_harp {
  run while @is_playing
  restart on guest.tuning

  for row in 0..grid.side {
    await sleep(5ms)
    Speaker.prepare([guest.tuning.pitch(row)])
  }
}
