import ./facets
import ./pulling
import ./whims { Whim, indulge }

test "a recipe makes its napkin" {
  tune = parse_tune("minor_180_e8_p9.2.3_u_se0") else panic("it's a recipe")
  expect tune.tuning == :minor and tune.tempo == 180
  expect tune.napkin.holes() == [Cell(6, 2), Cell(9, 2)]
  expect tune.napkin.dyes_at(Cell(6, 2)) == [:basil]
  expect tune.napkin.creases == [Crease(:south_east, 0)]
}

test "any tune reads back as it was written" (whims: List<Whim>, tuning: Tuning, tempo: Tempo) {
  var tune = Tune { tuning, tempo }
  for whim in whims { indulge(edit tune.napkin, whim) }
  expect parse_tune(write_tune(tune)) == tune
}

test "text that's damaged, or has a move that can't be made, is refused" {
  expect parse_tune(each("", "major", "loud_240", "major_0", "major_240_", "major_240_x3")) is none
  move = each("e16", "p16.0.0", "p1.1", "p1.1.10", "p1.1.-1", "se0_p3.3.0", "e9223372036854775807")
  expect parse_tune("major_240_{move}") is none
  expect parse_tune("major_240" + "_u".repeat(max_moves + 1)) is none
}

test "every heading and dye keeps its spelling, since old links and saves have them" {
  tune =
    parse_tune("lydian_100_e1_ne4_n1_nw-12_w-15_sw-28_s-15_u_se-12") else panic("it's a recipe")
  expect tune.napkin.creases.map(next => next.heading)
    == [:east, :north_east, :north, :north_west, :west, :south_west, :south_east]
  expect parse_move("s-15") == :fold(Crease(:south, -15))
  dyes = [Dye.cherry, :blueberry, :saffron, :basil, :plum, :apricot, :mint, :rose, :olive, :cocoa]
  for i, dye in dyes { expect parse_move("p-3.20.{i}") == :punch(Cell(-3, 20), dye) }
}

// Opens the napkin, and rolls up one half of it in seven folds.
fn roll(edit cloth: Napkin, heading: Heading) {
  edge = if heading is :east | :north { 0 } else { -grid.side }
  cloth.open()
  for i in 1..=7 { expect cloth.fold(Crease(heading, edge + i)) }
}

test "the longest recipe reads back, with a punch for each cell and seven new folds for each punch" {
  set_time_limit(120s)
  var tune = Tune {}
  for i, cell in grid.cloth() {
    across = if cell.x < 8 { Heading.west } else { :east }
    upward = if cell.y < 8 { Heading.south } else { :north }
    roll(edit tune.napkin, if i % 2 == 0 { across } else { upward })
    tune.napkin.punch(cell, :cherry)
  }

  roll(edit tune.napkin, :east)
  expect moves(tune.napkin).size == 7 + 256 * 15
  expect parse_tune(write_tune(tune)) == tune
}

test "a napkin that's been folded as far across the table as it goes reads back" {
  for heading in Heading.all {
    var tune = Tune {}
    while pulling.crease_for(tune.napkin.creases, facets.direction(heading) * 500.0) is some(next) {
      expect tune.napkin.fold(next)
    }

    for cell in [Cell(0, 0), Cell(15, 15), Cell(0, 15), Cell(15, 0)] {
      _ = Move.punch(folding.landing(tune.napkin.creases, cell), :cherry).make(edit tune.napkin)
    }

    expect tune.napkin.creases.size == 7 and not tune.napkin.families.is_empty()
    expect parse_tune(write_tune(tune)) == tune
  }
}

test "a dinner's recipe gives its courses in order, with their times" {
  text = "major_240_e8_p9.2.0x2/minor_120_p0.4.0/minor_240"
  dinner = parse_dinner(text) else panic("it's a recipe")
  expect dinner.courses.map(course => course.times) == [2, 1, 1]
  expect dinner.courses.map(course => course.tune.tempo) == [240, 120, 240]
  expect dinner.courses[1].tune.napkin.holes() == [Cell(0, 4)] and write_dinner(dinner) == text
}

test "one course that's played once is written as its tune" (whims: List<Whim>, tuning: Tuning) {
  var tune = Tune { tuning }
  for whim in whims { indulge(edit tune.napkin, whim) }
  expect write_dinner(Dinner(tune)) == write_tune(tune)
    and parse_dinner(write_tune(tune)) == Dinner(tune)
}

data Order { tuning: Tuning, tempo: Tempo, times: Times, whim: Whim }

// Each course is the one before with a change, and is put in at the front.
fn ordered(orders: [Order]) -> Dinner {
  var dinner = Dinner(Tune {}), napkin = Napkin()
  for order in orders {
    indulge(edit napkin, order.whim)
    tune = Tune { napkin, tuning: order.tuning, tempo: order.tempo }
    if dinner.insert_after(0, [Course { tune, times: order.times }]) { dinner.move_later(0) }
  }

  dinner
}

test "any dinner reads back as it was written" (orders: List<Order>) {
  dinner = ordered(orders)
  read = parse_dinner(write_dinner(dinner)) else panic("it's a recipe")
  expect read.courses.map(course => (course.tune, course.times))
    == dinner.courses.map(course => (course.tune, course.times))
}

test "a dinner is refused if any course is damaged, or there are more than eight" {
  ending = each("/", "//major_240", "x", "x0", "x5", "x2x2", "_x2", "/major_240_e16")
  expect parse_dinner("major_240{ending}") is none
  expect parse_dinner("major_240" + "/minor_100x4".repeat(7)) is not none
  expect parse_dinner("major_240" + "/minor_100x4".repeat(8)) is none
}

test "a save reads back with its courses' ids" (orders: List<Order>) {
  expect parse_save(write_save(ordered(orders))) == ordered(orders)
}

test "a save is refused unless it has one id of its own for each course" {
  expect parse_save("major_240/minor_100@70")?.ids() == [7, 0]
  expect parse_save("major_240/minor_100@{each("", "0", "012", "11", "08", "0a", "é")}") is none
}
