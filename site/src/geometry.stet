// Points and shapes in the plane. They're measured in cells, and y points up.
import ./grid { Cell }

pub data Point { x: F64 = 0.0, y: F64 = 0.0 }
pub Point is vector

pub fn Point.new(x: F64, y: F64) -> Point { Point { x, y } }
pub fn Point.dot(self, other: Point) -> F64 { @x * other.x + @y * other.y }
pub fn Point.length(self) -> F64 { @x.hypot(@y) }

pub fn Point.cell(self) -> Cell {
  Cell(@x.floor().to_int_clamped(), @y.floor().to_int_clamped())
}

pub fn middle(cell: Cell) -> Point { Point(F64(cell.x) + 0.5, F64(cell.y) + 0.5) }

// An affine map, given by what it makes of each axis and of the origin.
pub data Transform {
  x_axis: Point = Point(1.0, 0.0),
  y_axis: Point = Point(0.0, 1.0),
  origin: Point = Point {},
}

pub fn Transform.of(move: fn(Point) -> Point) -> Transform {
  origin = move(Point {})
  Transform {
    x_axis: move(Point(1.0, 0.0)) - origin,
    y_axis: move(Point(0.0, 1.0)) - origin,
    origin,
  }
}

pub fn Transform.apply(self, point: Point) -> Point {
  @origin + @x_axis * point.x + @y_axis * point.y
}

pub fn Transform.is_mirrored(self) -> Bool { @x_axis.x * @y_axis.y < @x_axis.y * @y_axis.x }

// The part of a convex polygon where `height` is positive, or no corners if there's no such part.
// `height` has to be linear.
pub fn clip(corners: [Point], height: fn(Point) -> F64) -> List<Point> {
  if corners.all(corner => height(corner) <= 0.0) { return [] }
  var kept = List<Point>()
  for i, corner in corners {
    next = corners[(i + 1) % corners.size]
    (here, there) = (height(corner), height(next))
    if here >= 0.0 { kept.push(corner) }
    if here * there < 0.0 { kept.push((next * here - corner * there) / (here - there)) }
  }

  kept
}
