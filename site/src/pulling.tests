import ./napkin { Napkin }
import ./whims { Whim, indulge }

test "the crease is half as far in as the edge was pulled" {
  expect crease_for([], Point(16.0, 0.0)) == Crease(:east, 8)
  expect crease_for([], Point(0.9, -6.2)) == Crease(:south, -13)
  expect crease_for([], Point(5.0, 5.0)) == Crease(:north_east, 5)
  expect crease_for([Crease(:east, 8)], Point(4.0, 0.0)) == Crease(:east, 10)
}

test "a short pull folds nothing, and a long one stops at the last grid line" {
  expect crease_for([], Point(each(0.0, 0.8), 0.0)) is none
  expect crease_for([], Point(500.0, 0.0)) == Crease(:east, 15)
  expect crease_for([], Point(500.0, 500.0)) == Crease(:north_east, 30)
}

test "any crease that a drag makes can be pulled by the arrows, two cells at a time" (
  whims: List<Whim>,
  x: i8,
  y: i8,
) {
  var cloth = Napkin()
  for whim in whims { indulge(edit cloth, whim) }
  dragged = crease_for(cloth.creases, Point(F64(x), F64(y)) / 3.0) else return
  way = facets.direction(dragged.heading)
  pulls = List.filled_by(64, i => Point(way.x * F64((i + 1) / 2), way.y * F64(i / 2)) * 2.0)
  expect pulls.any(pull => crease_for(cloth.creases, pull) == dragged)
}
