// The square of the table that's in view, which closes in as the napkin gets smaller.
import ./facets { Facet }
import ./geometry { Point }

const margin = 1.0
const narrowest = 9.0

pub data Camera { center: Point, width: F64 }

pub fn Camera.framing(pile: [Facet]) -> Camera {
  corners = pile.flat_map(facet => facet.corners())
  var low = corners[0], high = corners[0]
  for corner in corners {
    low = Point(min(low.x, corner.x), min(low.y, corner.y))
    high = Point(max(high.x, corner.x), max(high.y, corner.y))
  }

  // It closes in by less than the napkin shrinks, so that a fold still looks smaller.
  extent = max(high.x - low.x, high.y - low.y)
  Camera { center: (low + high) / 2.0, width: max(extent + 2.0 * margin, narrowest + extent / 2.0) }
}

// Goes a share of the way to the goal, or all of it once the rest would be too small to see.
pub fn Camera.toward(self, goal: Camera, share: F64) -> Camera {
  (pan, zoom) = (goal.center - @center, goal.width - @width)
  if pan.length() + zoom.abs() < 0.02 { return goal }
  Camera { center: @center + pan * share, width: @width + zoom * share }
}

// The point of the table that's at these shares of the view, from its top left corner.
pub fn Camera.point_at(self, across: F64, down: F64) -> Point {
  @center + Point(across - 0.5, 0.5 - down) * @width
}

// SVG's y points down, so drawings are flipped and the box is given in negated y.
pub fn Camera.view_box(self) -> Text {
  "{@center.x - @width / 2.0} {-@center.y - @width / 2.0} {@width} {@width}"
}
