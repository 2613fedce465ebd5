// Plays each course's opened napkin from left to right, round and round.
import ./chord
import ./dinner { CourseId }
import ./grid
import ./guest
import ./napkin { Dye }
import ./schedule { Cue, Schedule }
import ./speaker { Speaker }
import ./turns { Beat, Part }

// Each beat is sent to the speaker at least this early, so that a busy page doesn't make it late.
const lead = 1s

// The speaker needs this much notice. The second is longer, so that a beat that's recalled can be
// sent again for the same time.
const time_to_send = 25ms
const time_to_recall = 60ms

// The speaker's clock moves in jumps, so there's no use in reading it more often.
const tick = 5ms

// The pause before the first beat.
const breath = 300ms

// The first punch starts the music, unless the guest has asked for quiet.
type Wish = undecided | music | quiet

var wish = Wish.undecided

var schedule = Schedule()

// When the first beat since Play is due.
var opening: Duration? = none

// What the player knew of the dinner when it last found its place.
data Followed { swaps: Int = 0, solo: CourseId? = none, order: List<CourseId> = [] }

var followed = Followed {}

pub var sounding: Beat? = none

// The column that's sounding, if it's on the plate's course.
pub live column: Int? = if @sounding is some(heard) and heard.course == guest.chosen {
  heard.column
} else {
  none
}

// The latest pluck of each row's string. One that's made by hand has no dye.
pub data Pluck { number: Int, dye: Dye? }

pub var plucks = Map<Int, Pluck>()

live solo: CourseId? = if guest.is_solo { guest.chosen } else { none }
live whole_dinner = guest.dinner.courses.map(course => Part(course))
live parts = @whole_dinner.filter(part => @solo is none or part.id == @solo)

pub live has_music = @parts.any(part => part.has_holes())
pub live is_playing = @wish == :music and @has_music

pub fn play() {
  @wish = :music
  Speaker.wake()
}

pub fn toggle() {
  if @is_playing { @wish = :quiet } else { play() }
}

pub fn hear_punch() {
  if @wish == :quiet { return }
  play()
  Speaker.knock()
}

pub fn pluck_by_hand(row: Int) {
  Speaker.wake()
  show_pluck(row, none)
  sound_soon(guest.tuning.pitch(row))
}

// The speaker may need a moment to wake.
action sound_soon(pitch: Int) {
  overlap if running

  await sleep(40ms)
  Speaker.strum([pitch], now())
}

fn show_pluck(row: Int, dye: Dye?) {
  @plucks[row] = Pluck { number: (@plucks.get(row)?.number else 0) + 1, dye }
}

// A browser with no sound still shows the beats going by.
fn now() -> Duration { Speaker.time() else (Clock.monotonic_micros() * 1us) }

fn send(cue: Cue, part: Part) {
  // What it strums is the whole chord of its own beat, at that beat's time.
  claim before Speaker.strum(sent, due) {
    last chord.on_beat(part.holes, part.tuning, cue.beat.column) returned found
      and sent == found.pitches
      and due == cue.due
  }

  pitches = chord.on_beat(part.holes, part.tuning, cue.beat.column).pitches
  if not pitches.is_empty() { Speaker.strum(pitches, cue.due) }
}

fn show_beats(until: Duration) {
  while @schedule.advance(until) is some(cue) {
    @sounding = cue.beat

    // Its course may just have been removed.
    part = turns.part_of(@parts, cue.beat.course) else continue
    at = guest.dinner.find(part.id) else continue
    for note in chord.on_beat(part.holes, part.tuning, cue.beat.column).notes {
      show_pluck(note.y, guest.dinner.courses[at].tune.napkin.dyes_at(note).last())
    }
  }
}

// Decides where the music goes on from, now that the dinner may have changed.
fn find_place() {
  known =
    replace(edit @followed, Followed { swaps: guest.swaps, solo: @solo, order: guest.dinner.ids() })
  latest = @schedule.last().onward else return
  if guest.swaps != known.swaps {
    // While the harp plays, a single napkin takes over in the middle of the loop.
    is_seamless = @is_playing and @parts.size == 1 and latest.column < grid.side - 1
    @schedule.divert(
      if is_seamless { Beat { ..latest, course: @parts[0].id, round: 1 } } else { none }
    )
  } else if @solo != known.solo {
    @schedule.divert(none)
  } else if guest.dinner.find(latest.course) is none {
    @schedule.divert(
      guest.dinner.survivor(known.order, latest.course).map(heir => Beat.before(heir))
    )
  }
}

// Whenever the music changes, the beats that were sent ahead are recalled and sent again.
task perform {
  restart on @is_playing, @parts, @solo, guest.swaps

  if @is_playing {
    for part in @parts {
      Speaker.prepare(part.holes.map(hole => part.tuning.pitch(hole.y)))
    }
  }

  cutoff = now() + time_to_recall
  Speaker.recall(cutoff)
  @schedule.recall(cutoff)
  find_place()
  if not @is_playing {
    show_beats(cutoff)

    // Only a pause keeps its place, and not a dinner that has run out of holes.
    if @wish != :quiet { @schedule = Schedule() }
    @sounding = none
    @opening = none
    return
  }

  start = @opening else now() + breath
  @opening = start
  loop {
    time = now()
    show_beats(time)
    while @schedule.last().due <= time + lead {
      cue = @schedule.add(@parts, max(start, now() + time_to_send))
      send(cue, turns.part_of(@parts, cue.beat.course) else panic("a new cue is for one of them"))
    }

    await sleep(max(@schedule.cues[1].due - now(), tick))
  }
}

// The other strings are made in the background, so that a punch needn't wait for them.
task string_the_harp {
  run while @is_playing
  restart on guest.tuning

  for row in 0..grid.side {
    await sleep(5ms)
    Speaker.prepare([guest.tuning.pitch(row)])
  }
}
