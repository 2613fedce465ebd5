// Shapes, written as SVG's attributes want them.
import ./geometry { Point, Transform }
import ./grid { Cell }

pub fn points(corners: [Point]) -> Text { corners.map(corner => "{corner.x},{corner.y}").join(" ") }

pub fn outline(corners: [Point]) -> Text { "M {points(corners)} Z" }

pub fn circle(center: Point, radius: F64) -> Text {
  arc = "a {radius} {radius} 0 0 0"
  "M {center.x} {center.y} m {-radius} 0 {arc} {2.0 * radius} 0 {arc} {-2.0 * radius} 0 Z"
}

// Puts a mark that's drawn around the origin in the middle of a cell.
pub fn on_cell(cell: Cell) -> Text {
  center = geometry.middle(cell)
  "translate({center.x} {center.y})"
}

pub fn matrix(transform: Transform) -> Text {
  "matrix({points([transform.x_axis, transform.y_axis, transform.origin])})"
}
