test "a pose reaches any goal, and stays there" (start: List<Crease>, goal: List<Crease>) {
  var pose = Pose { creases: start }
  for _ in 0..5 * (start.size + goal.size + 1) { pose.advance(goal, 0.3) }
  expect pose == Pose { creases: goal }
}

test "folds that the goal shares stay shut" {
  var pose = Pose { creases: [Crease(:east, 8), Crease(:north, 8)] }
  goal = [Crease(:east, 8), Crease(:north, 4)]
  pose.advance(goal, 1.0)
  expect pose == Pose { creases: [Crease(:east, 8)] }
  pose.advance(goal, 1.0)
  expect pose == Pose { creases: goal.list(), turn: 0.0 }
}
