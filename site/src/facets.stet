// The shape of a folded napkin, for drawing it. The rules never depend on this file.
import math { pi }
import ./crease { Crease, Heading }
import ./geometry { Point, Transform }
import ./grid

// A flat piece of cloth between creases. Its `outline` is on the open napkin, and `placement` takes
// that to where it lies now.
pub data Facet { outline: List<Point>, placement: Transform = Transform {} }

// A napkin that's about to be folded. Each list runs from the bottom layer to the top.
pub data Parts { still: List<Facet>, flap: List<Facet> = [] }

pub fn Facet.corners(self) -> List<Point> { @outline.map(corner => @placement.apply(corner)) }

// Whether a point of the open napkin is in this facet, or on its edge.
pub fn Facet.holds(self, point: Point) -> Bool {
  for i, corner in @outline {
    edge = @outline[(i + 1) % @outline.size] - corner
    if Point(-edge.y, edge.x).dot(point - corner) < 0.0 { return false }
  }

  true
}

pub fn whole_cloth() -> Facet {
  side = F64(grid.side)
  Facet { outline: [Point(0.0, 0.0), Point(side, 0.0), Point(side, side), Point(0.0, side)] }
}

// The facets of a folded napkin, from the bottom layer to the top.
pub fn stack(creases: [Crease]) -> List<Facet> {
  var pile: List<Facet> = [whole_cloth()]
  for line in creases {
    parts = part(pile, line)
    pile = parts.still + swing(parts.flap, line, 1.0)
  }

  pile
}

pub fn direction(heading: Heading) -> Point { Point(F64(heading.dx), F64(heading.dy)) }

// This is positive on the flap's side of the crease.
fn reach(line: Crease, point: Point) -> F64 {
  F64(line.offset) - direction(line.heading).dot(point)
}

pub fn part(pile: [Facet], line: Crease) -> Parts {
  Parts { still: one_side(pile, line, -1.0), flap: one_side(pile, line, 1.0) }
}

fn one_side(pile: [Facet], line: Crease, sign: F64) -> List<Facet> {
  var pieces = List<Facet>()
  for facet in pile {
    outline =
      geometry.clip(facet.outline, point => sign * reach(line, facet.placement.apply(point)))
    if not outline.is_empty() { pieces.push(Facet { outline, placement: facet.placement }) }
  }

  pieces
}

// Turns a flap about its crease, from lying open at 0 to folded flat at 1.
pub fn swing(flap: [Facet], line: Crease, turn: F64) -> List<Facet> {
  way = direction(line.heading)
  across = way * ((1.0 - (turn * pi).cos()) / way.dot(way))

  // The table is seen from a slight angle, so cloth that's in the air leans away.
  lean = Point(0.1, 0.22) * (4.0 * turn * (1.0 - turn) / way.length())
  swung = flap.map(facet => {
    placement = Transform.of(point => {
      lying = facet.placement.apply(point)
      lying + (across + lean) * reach(line, lying)
    })

    Facet { outline: facet.outline, placement }
  })

  if turn > 0.5 { swung.reversed() } else { swung }
}
