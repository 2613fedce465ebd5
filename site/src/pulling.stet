// Turns a drag across the napkin into a crease.
import ./crease { Crease, Heading }
import ./facets
import ./folding
import ./geometry { Point }

pub fn heading_of(pull: Point) -> Heading {
  Heading.all.max_by(way => facets.direction(way).dot(pull) / facets.direction(way).length())
    else panic("there are headings")
}

// The offsets of the line that just touches the cloth's near end, and of the last possible crease.
fn span(creases: [Crease], heading: Heading) -> (Int, Int) {
  depths = folding.footprint(creases).map(spot => Crease(heading, 0).depth(spot)).sorted()
  near_end = (-depths[depths.size - 1] - cell_depth(heading)) / 2
  far_end = (-depths[0] + cell_depth(heading)) / 2
  (near_end, far_end - cell_depth(heading))
}

fn cell_depth(heading: Heading) -> Int {
  if heading.is_diagonal() { 2 } else { 1 }
}

// The far edge or corner of the napkin follows the pull, which puts the crease half as far in.
fn travel(pull: Point) -> Int {
  (facets.direction(heading_of(pull)).dot(pull) / 2.0).round().to_int_clamped()
}

// It's none if the pull is too short to fold anything, or the napkin can't be folded that way.
pub fn crease_for(creases: [Crease], pull: Point) -> Crease? {
  heading = heading_of(pull)
  (near_end, last) = span(creases, heading)
  next = Crease(heading, min(near_end + travel(pull), last))
  if folding.can_fold(creases, next) { next } else { none }
}

// Shortens a pull that goes past the last crease. Cloth that has no crease that way can still be
// pulled a little, to hear why not, or on the way to a diagonal.
fn reined_in(creases: [Crease], pull: Point) -> Point {
  heading = heading_of(pull)
  (near_end, last) = span(creases, heading)
  most = max(last - near_end, cell_depth(heading))
  if travel(pull) <= most { return pull }
  (across, up) = if heading.is_diagonal() { (most - most / 2, most / 2) } else { (most, most) }
  Point(F64(heading.dx * across), F64(heading.dy * up)) * 2.0
}

// The pull after an arrow key. Pulling an edge two cells moves its crease by one.
pub fn tugged(creases: [Crease], pull: Point, arrow: Heading) -> Point {
  from = reined_in(creases, pull)
  wanted = from + facets.direction(arrow) * 2.0
  allowed = reined_in(creases, wanted)
  if allowed != wanted and heading_of(wanted) == heading_of(from) { from } else { allowed }
}
