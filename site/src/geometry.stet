// Points for the drawings. An angle is in turns, clockwise from the top, so 0.25 points right.

pub const tau = 6.283185307179586

pub data Point { x: F64 = 0.0, y: F64 = 0.0 }

pub fn Point.toward(self, angle: F64, distance: F64) -> Point {
  Point { x: @x + distance * (angle * tau).sin(), y: @y - distance * (angle * tau).cos() }
}

pub fn Point.distance_to(self, other: Point) -> F64 {
  (dx, dy) = (other.x - @x, other.y - @y)
  (dx * dx + dy * dy).sqrt()
}

// The point as an SVG path writes it.
pub fn Point.svg(self) -> Text { "{@x.to_fixed(1)} {@y.to_fixed(1)}" }
