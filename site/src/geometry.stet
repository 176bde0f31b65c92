// Points in the picture, and the SVG paths that join them.

pub data Point { x: F64, y: F64 }

pub fn Point.new(x: F64, y: F64) -> Point { Point { x, y } }

pub fn Point.plus(self, other: Point) -> Point { Point(@x + other.x, @y + other.y) }

pub fn Point.minus(self, other: Point) -> Point { Point(@x - other.x, @y - other.y) }

pub fn Point.times(self, factor: F64) -> Point { Point(@x * factor, @y * factor) }

pub fn Point.length(self) -> F64 { (@x * @x + @y * @y).sqrt() }

pub fn Point.distance_to(self, other: Point) -> F64 { @minus(other).length() }

pub fn Point.toward(self, other: Point, fraction: F64) -> Point {
  @plus(other.minus(self).times(fraction))
}

// Turns the point clockwise about the origin.
pub fn Point.turned(self, radians: F64) -> Point {
  Point(@x * radians.cos() - @y * radians.sin(), @x * radians.sin() + @y * radians.cos())
}

pub Point is Shown {
  fn text(self) -> Text { "{@x.to_fixed(1)} {@y.to_fixed(1)}" }
}

pub fn path_through(points: [Point]) -> Text { "M" + points.map(point => "{point}").join("L") }

// A string that hangs between two points.
pub fn slack_path(from: Point, to: Point) -> Text {
  sag = Point(0.0, 14.0 + 0.2 * from.distance_to(to))
  "M{from}Q{from.toward(to, 0.5).plus(sag)} {to}"
}
