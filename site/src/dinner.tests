import ./recipe

// Each course is known by its tempo.
fn courses_at(tempos: [Tempo]) -> List<Course> {
  tempos.map(tempo => Course { tune: Tune { tempo } })
}

fn tempos_of(dinner: Dinner) -> List<Int> { dinner.courses.map(course => course.tune.tempo) }

fn three_courses() -> Dinner {
  var dinner = Dinner(Tune { tempo: 100 })
  expect dinner.insert_after(0, courses_at([200, 300]))
  dinner
}

test "courses are put in together, or not at all" {
  var dinner = three_courses()
  expect not dinner.insert_after(0, courses_at([110, 120, 130, 140, 150, 160]))
  expect dinner == three_courses()
  expect dinner.insert_after(1, courses_at([210, 220, 230, 240, 250]))
  expect tempos_of(dinner) == [100, 200, 210, 220, 230, 240, 250, 300]
  expect Set.of(dinner.ids()).size == 8 and not dinner.has_room_for(1)
}

test "a course keeps its id as it's moved, and its copy gets another" {
  var dinner = three_courses()
  dinner.move_later(0)
  dinner.remove(0)
  expect dinner.insert_after(0, courses_at([100]))
  expect tempos_of(dinner) == [100, 100, 300] and dinner.ids() == [0, 1, 2]

  before = copy dinner
  dinner.move_later(0)
  expect dinner != before and dinner.is_like(before)
  dinner.set(0, Tune { tempo: 100 }, 2)
  expect dinner.courses.map(course => course.times) == [2, 1, 1] and not dinner.is_like(before)
}

test "the survivor of a course that has gone is the next that's left" {
  var dinner = three_courses()
  dinner.remove(1)
  expect dinner.survivor([0, 1, 5, 2], 1) == 2 and dinner.survivor([0, 1, 2], 0) == 0
  expect dinner.survivor([0, 2, 1], 1) is none
}

test "a dinner needs a course, and an id for each" {
  expect Dinner.of([]) is none and Dinner.of(courses_at([100, 200])) is none
  expect Dinner.of(three_courses().courses) == three_courses()
}

test "a dinner is only taken for a nudged one if nothing but its punches' spots has changed" {
  (text, is_nudged) = each(
    ("major_240_e8_p11.4.0_u/major_240", true),
    ("major_240_e8_p11.4.1_u/major_240", false),
    ("major_240_e7_p11.4.0_u/major_240", false),
    ("major_240_e8_p11.4.0/major_240", false),
    ("minor_240_e8_p11.4.0_u/major_240", false),
    ("major_240_e8_p11.4.0_u/major_240x2", false),
    ("major_240_e8_p11.4.0_u", false),
  )
  before = recipe.parse_dinner("major_240_e8_p9.2.0_u/major_240") else panic("it's a recipe")
  expect recipe.parse_dinner(text)?.is_nudged_from(before) == is_nudged
}
