import ./napkin { Napkin }
import ./whims { Whim, indulge }

test "the crease is half as far in as the edge was pulled" {
  expect crease_for([], Point(16.0, 0.0)) == Crease(:east, 8)
  expect crease_for([], Point(0.9, -6.2)) == Crease(:south, -13)
  expect crease_for([], Point(5.0, 5.0)) == Crease(:north_east, 5)
  expect crease_for([Crease(:east, 8)], Point(4.0, 0.0)) == Crease(:east, 10)
}

test "a short pull folds nothing, and a long one stops at the last grid line" {
  expect crease_for([], Point(each(0.0, 0.8), 0.0)) is none
  expect crease_for([], Point(500.0, 0.0)) == Crease(:east, 15)
  expect crease_for([], Point(500.0, 500.0)) == Crease(:north_east, 30)
}

const arrows: List<Heading> = [:east, :north, :west, :south]

fn agreement(a: Heading, b: Heading) -> Int { a.dx * b.dx + a.dy * b.dy }

test "any crease that a drag makes can be pulled by the arrows, two cells at a time" (
  whims: List<Whim>,
  x: i8,
  y: i8,
) {
  var cloth = Napkin()
  for whim in whims { indulge(edit cloth, whim) }
  dragged = crease_for(cloth.creases, Point(F64(x), F64(y)) / 3.0) else return
  keys = arrows.filter(arrow => agreement(arrow, dragged.heading) > 0)
  var pull = Point {}
  for i in 0..64 {
    if crease_for(cloth.creases, pull) == dragged { break }
    pull = tugged(cloth.creases, pull, keys[i % keys.size])
  }

  expect crease_for(cloth.creases, pull) == dragged
}

type Arrow = Int where 0 <= it < 4
type Presses = Int where 1 <= it <= 40

test "after any keys, one press against the pull moves its crease" (
  whims: List<Whim>,
  runs: List<(Arrow, Presses)>,
) {
  set_time_limit(120s)
  var cloth = Napkin(), pull = Point {}
  for whim in whims { indulge(edit cloth, whim) }
  for (arrow, presses) in runs {
    for _ in 0..presses { pull = tugged(cloth.creases, pull, arrows[arrow]) }
    held = crease_for(cloth.creases, pull) else continue
    for back in arrows.filter(other => agreement(other, held.heading) < 0) {
      expect crease_for(cloth.creases, tugged(cloth.creases, pull, back)) != held
    }
  }
}
