// The beats that have been sent to the speaker ahead of their time. Times are by its clock.
import ./grid

pub data Cue { column: Int, due: Duration }

// The first cue is the latest beat that has sounded, and the others are still to come.
pub type Schedule { pub readonly cues: List<Cue> }
  claim @cues.size > 0
  claim every cue in @cues { 0 <= cue.column < 16 }
  // No beat is skipped, repeated or out of order.
  claim every i in 1..@cues.size {
    @cues[i].column == (@cues[i - 1].column + 1) % 16 and @cues[i - 1].due <= @cues[i].due
  }

// It's as if a loop had ended long ago.
pub fn Schedule.new() -> Schedule { Schedule { cues: [Cue { column: grid.side - 1, due: -1m }] } }

pub fn Schedule.last(self) -> Cue { @cues[@cues.size - 1] }

// Adds the beat that follows the last.
pub fn Schedule.add(edit self, beat_length: Duration, earliest: Duration) -> Cue {
  require beat_length > 0s
  claim @cues == old @cues + [result]

  // It's never early, even to catch up after a stall, and it's only as late as it has to be.
  spec on_time = old @last().due + beat_length
  claim result.due >= on_time and result.due >= earliest
  claim result.due == on_time or result.due == earliest

  Cue { column, due } = @last()
  next = Cue { column: (column + 1) % grid.side, due: max(due + beat_length, earliest) }
  @cues.push(next)
  next
}

// Forgets the beats that are due after this time, so that they're the next to be added.
pub fn Schedule.recall(edit self, after: Duration) {
  claim @cues.size <= old @cues.size and @cues == (old @cues)[..@cues.size]
  claim every i in 1..old @cues.size { (i < @cues.size) == (old @cues[i].due <= after) }

  while @cues.size > 1 and @last().due > after { _ = @cues.pop() }
}

// Moves on to the next beat, if that has sounded.
pub fn Schedule.advance(edit self, now: Duration) -> Cue? {
  claim (result is not none) == (old @cues.size > 1 and old @cues[1].due <= now)
  claim if result is some(cue) {
    @cues == old @cues[1..] and cue == @cues[0]
  } else {
    @cues == old @cues
  }

  next = try @cues.get(1)
  if next.due > now { return none }
  _ = @cues.remove(0)
  next
}
