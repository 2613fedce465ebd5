fn part(id: CourseId, times: Times, has_holes: Bool) -> Part {
  Part { id, holes: if has_holes { [Cell(0, 0)] } else { [] }, tuning: :major, tempo: 240, times }
}

type Helpings = List<(Times, Bool)> where it.size <= 8

test "a dinner is each course with holes, its times over, round and round" (helpings: Helpings) {
  parts = List.filled_by(helpings.size, i => part(7 - i, helpings[i].0, helpings[i].1))
  var written_out = List<Beat>()
  for each_part in parts.filter(it => not it.holes.is_empty()) {
    for round in 1..=each_part.times {
      for column in 0..16 {
        written_out.push(Beat { course: each_part.id, round, column })
      }
    }
  }

  var latest: Beat? = none
  for beat in written_out + written_out {
    latest = next_beat(parts, latest)
    expect latest == beat
  }
}

test "a round is finished though the times have dropped below it" {
  parts = [part(0, 1, true), part(1, 1, true)]
  expect next_beat(parts, Beat { course: 0, round: 3, column: 14 })
    == Beat { course: 0, round: 3, column: 15 }
  expect next_beat(parts, Beat { course: 0, round: 3, column: 15 })
    == Beat { course: 1, round: 1, column: 0 }
}

test "a course that loses its last hole gives way at once" {
  parts = [part(0, 1, false), part(1, 1, true), part(2, 4, false)]
  latest = each(Beat { course: 2, round: 1, column: 5 }, Beat.before(0), Beat.before(1))
  expect next_beat(parts, latest) == Beat { course: 1, round: 1, column: 0 }
}
