// The order in which a dinner's beats are played.
import ./dinner { Course, CourseId, Times }
import ./grid { Cell }
import ./tuning { Tempo, Tuning }

// All that can be heard of a course.
pub data Part { id: CourseId, holes: List<Cell>, tuning: Tuning, tempo: Tempo, times: Times }

pub fn Part.new(course: Course) -> Part {
  tune = course.tune
  Part {
    id: course.id,
    holes: tune.napkin.holes(),
    tuning: tune.tuning,
    tempo: tune.tempo,
    times: course.times,
  }
}

pub fn Part.has_holes(self) -> Bool { not @holes.is_empty() }

pub fn part_of(parts: [Part], id: CourseId) -> read Part? {
  parts.first_where(part => part.id == id)
}

pub type Column = Int where 0 <= it < grid.side

// Rounds are counted from 1.
pub data Beat { course: CourseId, round: Int, column: Column }

// It's as if the course had just ended a round before its first.
pub fn Beat.before(course: CourseId) -> Beat { Beat { course, round: 0, column: grid.side - 1 } }

// The beat that follows `latest`, or the dinner's first if that's none.
pub fn next_beat(parts: [Part], latest: Beat?) -> Beat {
  spec at = parts.find_where(part => part.id == latest?.course)

  // A course with holes plays every beat of its round, even one too many, and then its other
  // rounds.
  claim if latest is some(beat) and at is some(i) {
    if parts[i].has_holes() and beat.column < 15 {
      result.course == beat.course
        and result.round == beat.round
        and result.column == beat.column + 1
    } else if parts[i].has_holes() and beat.round < parts[i].times {
      result.course == beat.course and result.round == beat.round + 1 and result.column == 0
    } else {
      opens_next(parts, i + 1, result)
    }
  } else {
    opens_next(parts, 0, result)
  }

  // No time is spent on a silent course, or on one that has gone.
  claim any part in parts { part.id == result.course and part.has_holes() }

  beat = latest else return opening(parts, 0)
  place = parts.find_where(part => part.id == beat.course) else return opening(parts, 0)
  if parts[place].has_holes() {
    if beat.column < grid.side - 1 { return Beat { ..beat, column: beat.column + 1 } }
    if beat.round < parts[place].times { return Beat { ..beat, round: beat.round + 1, column: 0 } }
  }

  opening(parts, place + 1)
}

// It's beat 1 of a course with holes, and no other was passed on the way round from `from`.
pub spec fn opens_next(parts: [Part], from: Int, beat: Beat) -> Bool {
  beat.round == 1 and beat.column == 0 and any to, part in parts {
    part.id == beat.course and part.has_holes() and every i, other in parts {
      is_passed = if from <= to { from <= i < to } else { from <= i or i < to }
      not (is_passed and other.has_holes())
    }
  }
}

fn opening(parts: [Part], from: Int) -> Beat {
  require 0 <= from <= parts.size
  claim opens_next(parts, from, result)

  for i in from..parts.size {
    if parts[i].has_holes() { return Beat { course: parts[i].id, round: 1, column: 0 } }
  }

  for i in 0..from {
    if parts[i].has_holes() { return Beat { course: parts[i].id, round: 1, column: 0 } }
  }

  panic("the harp only plays when some course has holes")
}
