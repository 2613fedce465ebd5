test "the crease is half as far in as the edge was pulled" {
  expect crease_for([], Point(16.0, 0.0)) == Crease(:east, 8)
  expect crease_for([], Point(0.9, -6.2)) == Crease(:south, -13)
  expect crease_for([], Point(5.0, 5.0)) == Crease(:north_east, 5)
  expect crease_for([Crease(:east, 8)], Point(4.0, 0.0)) == Crease(:east, 10)
}

test "a short pull folds nothing, and a long one stops at the last grid line" {
  expect crease_for([], Point(each(0.0, 0.8), 0.0)) is none
  expect crease_for([], Point(500.0, 0.0)) == Crease(:east, 15)
  expect crease_for([], Point(500.0, 500.0)) == Crease(:north_east, 30)
}
