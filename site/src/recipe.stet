// A tune as a short text, for links and for saving. It lists the moves that make the napkin, and
// they're made again when it's read, so no text can give a napkin that breaks the rules.
//
// In "major_240_e8_p9.2.0_u", the tuning and the tempo come first. Then there's a fold with its
// heading and offset, a punch with its spot and dye, and an unfold.
//
// A dinner is its courses' tunes with "/" between them. One that's played twice ends in "x2".
import ./crease { Crease, Heading }
import ./folding
import ./grid { Cell }
import ./dinner { Course, CourseId, Dinner, Times, Tune, max_courses }
import ./napkin { Dye, Family, Napkin }
import ./tuning { Tempo, Tuning }

// Each punch makes at least one new hole, and needs at most one complete refolding.
const max_moves = (grid.side * grid.side + 1) * (2 * folding.max_folds + 1)

// No series of folds takes the cloth anywhere near this far, and it keeps sums from overflowing.
const farthest = 10_000

pub type Move = fold(Crease) | unfold | punch(spot: Cell, dye: Dye)

table abbreviation(heading: Heading) -> Str {
  :east       => "e"
  :north_east => "ne"
  :north      => "n"
  :north_west => "nw"
  :west       => "w"
  :south_west => "sw"
  :south      => "s"
  :south_east => "se"
}

// What some moves mean: the creases that they leave, and the punches that they make.
pub spec data Plan { creases: [Crease], punches: [Punch] }
pub spec data Punch { dye: Dye, creases: [Crease], spot: Cell }

pub spec fn plan_of(steps: [Move]) -> Plan {
  last = steps.last() else return Plan { creases: [], punches: [] }
  Plan { creases, punches } = plan_of(steps[..steps.size - 1])
  match last {
    :fold(next) => Plan { creases: creases + [next], punches }
    :unfold => Plan { creases: creases[..max(creases.size - 1, 0)], punches }
    :punch(spot, dye) => Plan { creases, punches: punches + [Punch { dye, creases, spot }] }
  }
}

pub spec fn punches_of(families: [Family]) -> [Punch] {
  families.map(family => Punch { dye: family.dye, creases: family.creases, spot: family.spot })
}

// The moves that make this napkin from a fresh one.
pub fn moves(goal: Napkin) -> List<Move> {
  claim plan_of(result).creases == goal.creases
  claim plan_of(result).punches == punches_of(goal.families)

  var steps = List<Move>(), creases = List<Crease>()
  for family in goal.families {
    refold(edit steps, creases, family.creases)
    steps.push(:punch(family.spot, family.dye))
    creases = family.creases
  }

  refold(edit steps, creases, goal.creases)
  steps
}

fn refold(edit steps: List<Move>, from: [Crease], to: [Crease]) {
  proved require plan_of(steps).creases == from
  claim plan_of(steps).creases == to and plan_of(steps).punches == plan_of(old steps).punches

  var shared = from.size
  while not to.starts_with(from[..shared]) {
    invariant 0 <= shared <= from.size and plan_of(steps).creases == from[..shared]
    invariant plan_of(steps).punches == plan_of(old steps).punches

    steps.push(:unfold)
    shared -= 1
  }

  for at in shared..to.size { steps.push(:fold(to[at])) }
}

// Returns false if the napkin refuses the move.
pub fn Move.make(self, edit cloth: Napkin) -> Bool {
  match self {
    :fold(next) => return cloth.fold(next)
    :unfold => cloth.unfold()
    :punch(spot, dye) => cloth.punch(spot, dye) catch _ { return false }
  }

  true
}

// The napkin that these moves make from a fresh one, unless it refuses one of them.
fn follow(steps: [Move]) -> Napkin? {
  claim if result is some(made) {
    made.creases == plan_of(steps).creases and punches_of(made.families) == plan_of(steps).punches
  }

  var cloth = Napkin()
  for move in steps {
    if not move.make(edit cloth) { return none }
  }

  cloth
}

// The moves of a link or a save never make a different napkin.
pub proof fn moves_remake(goal: Napkin) {
  claim if moves(goal) returns steps {
    if follow(steps) returns some(made) { made == goal }
  }
}

pub fn write_tune(tune: Tune) -> Text {
  words = moves(tune.napkin).map(move => "_{write_move(move)}")
  "{tune.tuning.name}_{tune.tempo}{words.join("")}"
}

fn write_move(move: Move) -> Text {
  match move {
    :fold(next) => "{abbreviation(next.heading)}{next.offset}"
    :unfold => "u"
    :punch(spot, dye) => "p{spot.x}.{spot.y}.{Int(dye)}"
  }
}

pub fn parse_tune(text: Str) -> Tune? {
  words = text.split('_').list()
  if not (2 <= words.size <= max_moves + 2) { return none }
  var steps = List<Move>()
  for word in words[2..] { steps.push(try parse_move(word)) }
  Tune {
    tuning: try Tuning.from_name(words[0]),
    tempo: try Tempo.of(try words[1].to_int()),
    napkin: try follow(steps),
  }
}

fn parse_move(word: Str) -> Move? {
  if word == "u" { return :unfold }
  if word.strip_prefix("p") is some(numbers) {
    [x, y, dye] = numbers.split('.').list() else return none
    spot = Cell(try parse_number(x), try parse_number(y))
    return :punch(spot, try Dye.all.get(try parse_number(dye)))
  }

  for heading in Heading.all {
    digits = word.strip_prefix(abbreviation(heading)) else continue
    if parse_number(digits) is some(offset) { return :fold(Crease(heading, offset)) }
  }

  none
}

fn parse_number(text: Str) -> Int? {
  number = try text.to_int()
  if -farthest <= number <= farthest { number } else { none }
}

pub fn write_dinner(dinner: Dinner) -> Text { dinner.courses.map(write_course).join("/") }

fn write_course(course: Course) -> Text {
  if course.times == 1 {
    write_tune(course.tune)
  } else {
    "{write_tune(course.tune)}x{course.times}"
  }
}

pub fn parse_dinner(text: Str) -> Dinner? {
  parts = text.split('/').list()
  if parts.size > max_courses { return none }
  var courses = List<Course>()
  for id, part in parts {
    (tune, times) = part.cut('x')
    courses.push(Course {
      id,
      tune: try parse_tune(tune),
      times: try Times.of(try (times else "1").to_int()),
    })
  }

  Dinner.of(courses)
}

// A save ends with the courses' ids, as in "@021", unless they count up from 0. That lets another
// tab tell which course has gone where, even among copies.
pub fn write_save(dinner: Dinner) -> Text {
  is_plain = every i, course in dinner.courses { course.id == i }
  ids = dinner.courses.map(course => "{course.id}").join("")
  if is_plain { write_dinner(dinner) } else { "{write_dinner(dinner)}@{ids}" }
}

pub fn parse_save(text: Str) -> Dinner? {
  (recipe, ending) = text.cut('@')
  dinner = try parse_dinner(recipe)
  ids = ending else return dinner
  if ids.size != dinner.courses.size { return none }
  var courses = copy dinner.courses
  for i, digit in ids.bytes { courses[i].id = try CourseId.of(try digit.to_digit(10)) }
  Dinner.of(courses)
}
