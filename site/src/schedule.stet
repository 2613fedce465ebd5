// The beats that have been sent to the speaker ahead of their time. Times are by its clock.
import ./grid
import ./turns { Beat, Part }

// The music goes on as if this cue had been the beat `onward`, or from the top if that's none. It's
// the cue's own beat, unless the music has been diverted.
pub data Cue { beat: Beat, due: Duration, length: Duration, onward: Beat? }

// The first cue is the latest beat that has sounded, and the others are still to come.
pub type Schedule { pub readonly cues: List<Cue> }
  claim @cues.size > 0
  claim every cue in @cues { cue.length > 0s }
  claim every cue in @cues {
    if cue.onward is some(from) { from.column == cue.beat.column or from.column == 15 }
  }
  // No beat is skipped, repeated or out of order, and a round is only ever begun at its first.
  claim every i in 1..@cues.size {
    (@cues[i].beat.column == @cues[i - 1].beat.column + 1 or @cues[i].beat.column == 0)
      and @cues[i - 1].due <= @cues[i].due
  }

// It's as if a dinner had ended long ago.
pub fn Schedule.new() -> Schedule {
  Schedule { cues: [Cue { beat: Beat.before(0), due: -1m, length: 1s, onward: none }] }
}

pub fn Schedule.last(self) -> Cue { @cues[@cues.size - 1] }

// Adds the beat that follows the last.
pub fn Schedule.add(edit self, parts: [Part], earliest: Duration) -> Cue {
  spec before = old @last()
  claim @cues == old @cues + [result]
  claim result.beat == turns.next_beat(parts, before.onward) and result.onward == result.beat
  claim turns.part_of(parts, result.beat.course) is some(part) and result.length == 1m / part.tempo

  // It's never early, even to catch up after a stall, and it's only as late as it has to be. The
  // beat before it lasts as its own course's tempo now says, or as it said when it was left.
  spec on_time = before.due
    + if before.onward == before.beat and turns.part_of(parts, before.beat.course) is some(own) {
      1m / own.tempo
    } else {
      before.length
    }

  claim result.due >= on_time and result.due >= earliest
  claim result.due == on_time or result.due == earliest

  latest = @last()
  gap = if latest.onward == latest.beat {
    length_of(parts, latest.beat) else latest.length
  } else {
    latest.length
  }

  beat = turns.next_beat(parts, latest.onward)
  length = length_of(parts, beat) else panic("the next beat is one of these parts'")
  next = Cue { beat, due: max(latest.due + gap, earliest), length, onward: beat }
  @cues.push(next)
  next
}

fn length_of(parts: [Part], beat: Beat) -> Duration? {
  turns.part_of(parts, beat.course).map(part => 1m / part.tempo)
}

// Has the music go on from another beat, and changes nothing that has been sent.
pub fn Schedule.divert(edit self, onward: Beat?) {
  require if onward is some(from) {
    from.column == @last().beat.column or from.column == grid.side - 1
  }

  claim @cues == (old @cues)[..old @cues.size - 1] + [Cue { ..old @last(), onward }]

  @cues[@cues.size - 1].onward = onward
}

// Forgets the beats that are due after this time, so that they're the next to be added.
pub fn Schedule.recall(edit self, after: Duration) {
  claim @cues.size <= old @cues.size and @cues == (old @cues)[..@cues.size]
  claim every i in 1..old @cues.size { (i < @cues.size) == (old @cues[i].due <= after) }

  while @cues.size > 1 and @last().due > after { _ = @cues.pop() }
}

// Moves on to the next beat, if that has sounded.
pub fn Schedule.advance(edit self, now: Duration) -> Cue? {
  claim (result is not none) == (old @cues.size > 1 and old @cues[1].due <= now)
  claim if result is some(cue) {
    @cues == old @cues[1..] and cue == @cues[0]
  } else {
    @cues == old @cues
  }

  next = try @cues.get(1)
  if next.due > now { return none }
  _ = @cues.remove(0)
  next
}
