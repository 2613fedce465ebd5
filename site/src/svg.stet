// Shapes, written as SVG's attributes want them.
import ./geometry { Point, Transform }

pub fn points(corners: [Point]) -> Text { corners.map(corner => "{corner.x},{corner.y}").join(" ") }

pub fn outline(corners: [Point]) -> Text { "M {points(corners)} Z" }

pub fn circle(center: Point, radius: F64) -> Text {
  arc = "a {radius} {radius} 0 0 0"
  "M {center.x} {center.y} m {-radius} 0 {arc} {2.0 * radius} 0 {arc} {-2.0 * radius} 0 Z"
}

pub fn matrix(transform: Transform) -> Text {
  "matrix({points([transform.x_axis, transform.y_axis, transform.origin])})"
}
