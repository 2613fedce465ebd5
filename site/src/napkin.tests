import ./recipe
import ./whims { Whim, indulge }

fn halved() -> Napkin {
  var napkin = Napkin()
  _ = napkin.fold(Crease(:east, 8))
  napkin
}

test "a punch goes through both layers, and its holes outlast the fold" {
  var napkin = halved()
  napkin.punch(Cell(10, 4), :cherry)
  napkin.open()
  expect napkin.holes() == [Cell(5, 4), Cell(10, 4)]
}

test "mending a punch keeps a hole that another punch shares" {
  var napkin = Napkin()
  napkin.punch(Cell(5, 4), :cherry)
  expect napkin.fold(Crease(:east, 8))
  napkin.punch(Cell(10, 4), :basil)
  expect napkin.holes() == [Cell(5, 4), Cell(10, 4)]

  (index, left) = each((1, [Cell(5, 4)].list()), (0, [Cell(5, 4), Cell(10, 4)].list()))
  napkin.mend(index)
  expect napkin.holes() == left
}

test "a punch is refused off the cloth, through old holes and on a diagonal crease" {
  var napkin = halved()
  expect napkin.punch(Cell(2, 4), :cherry) fails :no_cloth
  napkin.punch(Cell(10, 4), :cherry)
  expect napkin.punch(Cell(10, 4), :basil) fails :already_punched
  expect napkin.fold(Crease(:south_east, 0))
  expect napkin.punch(Cell(12, 12), :basil) fails :on_crease
}

test "a mended family's dye is the next to be used" {
  var napkin = Napkin()
  for x in 0..10 { napkin.punch(Cell(x, 0), napkin.next_dye()) }
  expect napkin.families.map(family => family.dye) == Dye.all
  napkin.mend(3)
  expect napkin.next_dye() == :basil
}

fn made_by(moves: Str) -> Napkin {
  recipe.parse_tune("major_240_{moves}")?.napkin else panic("it's a recipe")
}

test "a nudge moves a punch on the folds that it was made through" {
  var napkin = made_by("e8_p9.2.3_u_s-8_p0.0.1")
  napkin.nudge(0, :east)
  expect napkin.families[0].holes == [Cell(10, 2), Cell(5, 2)]
  expect napkin == made_by("e8_p10.2.3_u_s-8_p0.0.1")
}

test "a nudge may share holes, or follow a flap past the napkin's edge" {
  (before, after) = each(
    ("p5.2.0_e8_p9.2.1", "p6.2.0_e8_p9.2.1"),
    ("e8_p9.2.0_s-8_p10.2.1", "e8_p10.2.0_s-8_p10.2.1"),
    ("e12_p15.0.0", "e12_p16.0.0"),
  )
  expect nudged(made_by(before), 0, :east) == made_by(after)
  expect nudged(made_by(after), 0, :west) == made_by(before)
}

test "a nudge that can't be made gives its reason, and changes nothing" {
  (moves, index, reason) = each(
    ("p0.0.0", 0, Snag.refused(:no_cloth)),
    ("e8_p8.2.0_u", 0, Snag.refused(:no_cloth)),
    ("se0_p3.2.0_u", 0, Snag.refused(:on_crease)),
    ("p1.1.0_p2.1.1", 1, Snag.refused(:already_punched)),
    ("p2.1.0_p1.1.1", 0, Snag.covers(:blueberry)),
    ("p7.2.0_p9.2.1_e8_p9.2.2", 0, Snag.covers(:saffron)),
  )
  var napkin = made_by(moves)
  napkin.nudge(index, :west) catch snag {
    expect snag == reason and napkin == made_by(moves)
    return
  }

  panic("it should have been refused")
}

// A slow model: the guest starts again, and remakes every fold and punch, with one a cell away.
fn remade(goal: Napkin, index: Int, way: Heading) -> Napkin? {
  var napkin = Napkin()
  for i, family in goal.families {
    for next in family.creases { expect napkin.fold(next) }
    spot = if i == index {
      Cell(family.spot.x + way.dx, family.spot.y + way.dy)
    } else {
      family.spot
    }

    napkin.punch(spot, family.dye) catch _ { return none }
    napkin.open()
  }

  for next in goal.creases { expect napkin.fold(next) }
  napkin
}

fn expect_nudges_like_remaking(napkin: Napkin, index: Int) {
  for way in [Heading.west, :east, :north, :south] {
    expect nudged(napkin, index, way) == remade(napkin, index, way)
  }
}

test "a nudge is like making the napkin again by hand" (whims: List<Whim>, choice: u8) {
  var napkin = made_by("p0.0.0")
  for whim in whims { indulge(edit napkin, whim) }
  expect_nudges_like_remaking(napkin, Int(choice) % napkin.families.size)
}

// Generated punches seldom meet, so these all lie within a few cells of two creases.
test "so it is on a crowded napkin" (punches: [(Bool, Bool, Bool, Bool); 8]) {
  var napkin = Napkin()
  for (is_folded, is_folded_again, is_right, is_low) in punches {
    napkin.open()
    if is_folded { expect napkin.fold(Crease(:east, 8)) }
    if is_folded_again { expect napkin.fold(Crease(:south, -8)) }
    spot = Cell(if is_right { 9 } else { 8 }, if is_low { 6 } else { 7 })
    _ = recipe.Move.punch(spot, napkin.next_dye()).make(edit napkin)
  }

  for index in 0..napkin.families.size { expect_nudges_like_remaking(napkin, index) }
}
