// Turns a drag across the napkin into a crease.
import ./crease { Crease, Heading }
import ./facets
import ./folding
import ./geometry { Point }

pub fn heading_of(pull: Point) -> Heading {
  Heading.all.max_by(way => facets.direction(way).dot(pull) / facets.direction(way).length())
    else panic("there are headings")
}

// The far edge or corner of the napkin follows the pull, which puts the crease half as far in. It's
// none if the pull is too short to fold anything, or the napkin can't be folded that way.
pub fn crease_for(creases: [Crease], pull: Point) -> Crease? {
  heading = heading_of(pull)

  // These are the offsets of the lines that just touch the cloth's two ends.
  depths = folding.footprint(creases).map(spot => Crease(heading, 0).depth(spot))
  cell_depth = if heading.is_diagonal() { 2 } else { 1 }
  near_end = (-(try depths.max()) - cell_depth) / 2
  far_end = (-(try depths.min()) + cell_depth) / 2

  travel = (facets.direction(heading).dot(pull) / 2.0).round().to_int_clamped()
  next = Crease(heading, min(near_end + travel, far_end - cell_depth))
  if folding.can_fold(creases, next) { next } else { none }
}

// The pull after an arrow key. Pulling an edge two cells moves its crease by one.
pub fn tugged(_creases: [Crease], pull: Point, arrow: Heading) -> Point {
  pull + facets.direction(arrow) * 2.0
}
