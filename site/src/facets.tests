import ./folding
import ./grid { Cell }

// Each choice picks one of the creases that can be made next.
fn fold_by(choices: [(Heading, u8)]) -> List<Crease> {
  var creases = List<Crease>()
  for (heading, choice) in choices {
    spots = folding.footprint(creases)
    spot = spots[Int(choice) % spots.size]
    next = Crease(heading, heading.dx * spot.x + heading.dy * spot.y)
    if folding.can_fold(creases, next) { creases.push(next) }
  }

  creases
}

// The cell that a pin at this point would pierce in each facet.
fn pierced(pile: [Facet], pin: Point) -> List<Cell> {
  var cells = List<Cell>()
  for facet in pile {
    from_origin = pin - facet.placement.origin
    point = Point(from_origin.dot(facet.placement.x_axis), from_origin.dot(facet.placement.y_axis))
    if facet.holds(point) { cells.push(point.cell()) }
  }

  cells.sorted_by(cell => (cell.x, cell.y))
}

test "a folded corner lies on top, wrong side up" {
  [body, corner] = stack([Crease(:north_east, 4)]) else panic("there are two facets")
  expect body.outline.size == 5 and not body.placement.is_mirrored()
  expect corner.corners() == [Point(4.0, 4.0), Point(4.0, 0.0), Point(0.0, 4.0)]
  expect corner.placement.is_mirrored()
}

test "a second fold turns its flap's layers upside down" {
  pile = stack([Crease(:east, 8), Crease(:east, 12)])
  left_edges = pile.map(facet => facet.outline.map(corner => corner.cell().x).min() else -1)
  expect left_edges == [12, 0, 4, 8]
}

// The rules mirror cells, and the drawing cuts up polygons, so each is a check on the other.
test "a punch meets the same layers as a pin through the drawing" (choices: List<(Heading, u8)>) {
  creases = fold_by(choices)
  pile = stack(creases)
  quarters = [Point(0.25, 0.0), Point(-0.25, 0.0), Point(0.0, 0.25), Point(0.0, -0.25)]
  for spot in folding.footprint(creases) {
    layers = folding.layers(creases, spot).sorted_by(cell => (cell.x, cell.y))
    is_whole = quarters.all(quarter => pierced(pile, geometry.middle(spot) + quarter) == layers)
    expect is_whole == folding.can_punch(creases, spot)
  }
}
