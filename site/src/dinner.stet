// A dinner: one to eight napkins, which are played one after another.
import ./napkin { Napkin }
import ./tuning { Tempo, Tuning }

pub const max_courses = 8
pub const max_times = 4

pub type Times = Int where 1 <= it <= max_times

// It tells a course from its copies, wherever it's moved. A new course may get a removed one's.
pub type CourseId = Int where 0 <= it < max_courses

pub data Tune { napkin: Napkin = Napkin(), tuning: Tuning = :major, tempo: Tempo = 240 }
pub data Course { key id: CourseId = 0, tune: Tune, times: Times = 1 }

pub fn Course.has_holes(self) -> Bool { not @tune.napkin.families.is_empty() }
pub fn Course.is_like(self, other: Course) -> Bool { @tune == other.tune and @times == other.times }

pub type Dinner { pub readonly courses: List<Course> }
  claim 1 <= @courses.size <= 8
  claim every j, later in @courses {
    every earlier in @courses[..j] { earlier.id != later.id }
  }

// A dinner of one course.
pub fn Dinner.new(take tune: Tune, times: Times = 1) -> Dinner {
  Dinner { courses: [Course { tune, times }] }
}

// It's none if there are too few or too many courses, or two have the same id.
pub fn Dinner.of(take courses: List<Course>) -> Dinner? {
  claim if result is some(made) { made.courses == courses }

  if not (1 <= courses.size <= max_courses) { return none }
  for j, later in courses {
    if courses[..j].any(earlier => earlier.id == later.id) { return none }
  }

  Dinner { courses }
}

pub fn Dinner.ids(self) -> List<CourseId> { @courses.map(course => course.id) }
pub fn Dinner.find(self, id: CourseId) -> Int? { @courses.find_where(course => course.id == id) }
pub fn Dinner.has_holes(self) -> Bool { @courses.any(course => course.has_holes()) }
pub fn Dinner.is_blank(self) -> Bool { @courses.size == 1 and @courses[0].tune.napkin == Napkin() }
pub fn Dinner.has_room_for(self, count: Size) -> Bool { @courses.size + count <= max_courses }

pub fn Dinner.noun(self) -> Str {
  if @courses.size == 1 { "napkin" } else { "dinner" }
}

// Whether they differ only by their ids, which the guest never sees.
pub fn Dinner.is_like(self, other: Dinner) -> Bool {
  @courses.size == other.courses.size
    and every i in 0..@courses.size { @courses[i].is_like(other.courses[i]) }
}

pub fn Dinner.shares_family(self, other: Dinner) -> Bool {
  families = other.courses.flat_map(course => course.tune.napkin.families)
  @courses.any(course => course.tune.napkin.families.any(family => families.has(family)))
}

// Whether it has holes, and differs from the other by no more than where its punches are.
pub fn Dinner.is_nudged_from(self, other: Dinner) -> Bool {
  if not @has_holes() or @courses.size != other.courses.size { return false }
  every i, course in @courses {
    was = other.courses[i]
    course.tune.napkin.is_nudged_from(was.tune.napkin)
      and Course { ..course, tune: Tune { ..course.tune, napkin: was.tune.napkin } } == was
  }
}

pub fn Dinner.set(edit self, at: Int, take tune: Tune, times: Times) {
  require 0 <= at < @courses.size
  claim @courses[at] == Course { id: old @courses[at].id, tune, times }

  // No other course changes, even a copy of this one.
  claim @courses.size == old @courses.size
  claim every i, other in old @courses { i == at or @courses[i] == other }

  @courses[at].tune = tune
  @courses[at].times = times
}

// Copies these courses in after the one at `at`. If they don't all fit, it returns false.
pub fn Dinner.insert_after(edit self, at: Int, extras: [Course]) -> Bool {
  require 0 <= at < @courses.size
  spec before = old @courses
  claim result == (before.size + extras.size <= 8)
  claim if not result { @courses == before }
  claim if result {
    @courses.size == before.size + extras.size
      and (every i, extra in extras { @courses[at + 1 + i].is_like(extra) })
      and (every i, other in before {
        @courses[if i <= at { i } else { i + extras.size }] == other
      })
  }

  if not @has_room_for(extras.size) { return false }
  for i, extra in extras {
    id = @spare_id()
    @courses.insert(at + 1 + i, Course { ..extra, id })
  }

  true
}

// The courses that the other doesn't have, if there are any.
pub fn Dinner.without(self, other: Dinner) -> Dinner? {
  Dinner.of(@courses.filter(course => other.find(course.id) is none))
}

// Courses that were put in together are just what `without` finds.
pub proof fn without_finds_inserted(next: Dinner, before: Dinner, at: Size, count: Size) {
  require count > 0 and at <= before.courses.size
  require next.courses.size == before.courses.size + count
  require every i, other in before.courses {
    next.courses[if i < at { i } else { i + count }] == other
  }

  claim next.without(before) is some(found) and found.courses == next.courses[at..at + count]

  (head, middle, tail) =
    (next.courses[..at], next.courses[at..at + count], next.courses[at + count..])
  prove every i, course in tail { course == before.courses[at + i] }

  // Ids are distinct, so the filter drops the head and the tail, and keeps all of the middle.
  proof filter_none(head, course => before.find(course.id) is none)
  proof filter_all(middle, course => before.find(course.id) is none)
  proof filter_none(tail, course => before.find(course.id) is none)
  proof filter_join(head + middle, tail, course => before.find(course.id) is none)
  prove next.courses.filter(course => before.find(course.id) is none) == middle
}

fn Dinner.spare_id(self) -> CourseId {
  claim every course in @courses { course.id != result }

  for id in 0..max_courses {
    if @find(id) is none { return id }
  }

  panic("a dinner with room for a course has an id for it")
}

// Swaps the course at `at` with the next.
pub fn Dinner.move_later(edit self, at: Int) {
  require 0 <= at < @courses.size - 1
  claim @courses[at] == old @courses[at + 1] and @courses[at + 1] == old @courses[at]
  claim @courses.size == old @courses.size
  claim every i, other in old @courses { i == at or i == at + 1 or @courses[i] == other }

  @courses.swap(at, at + 1)
}

pub fn Dinner.remove(edit self, at: Int) {
  require 0 <= at < @courses.size and @courses.size > 1
  claim @courses == old @courses[..at] + old @courses[at + 1..]

  _ = @courses.remove(at)
}

// The first course that's still here, of those from `id` onward in an earlier order.
pub fn Dinner.survivor(self, order: [CourseId], id: CourseId) -> CourseId? {
  claim if result is some(found) { @find(found) is not none }
  claim if order.has(id) and @find(id) is not none { result == id }

  at = try order.find(id)
  order[at..].first_where(other => @find(other) is not none)
}

// The course itself if it's still here, or else the next in the earlier order, or else the
// previous.
pub fn Dinner.stand_in(self, order: [CourseId], id: CourseId) -> CourseId {
  claim @find(result) is not none

  @survivor(order, id) else @survivor(order.reversed(), id) else @courses[0].id
}
