// Points and arcs, for the drawings.

pub const full_turn = 6.283185307179586

pub data Point { x: F64 = 0.0, y: F64 = 0.0 }

// Turns are clockwise from the top, as on a clock.
pub fn on_circle(radius: F64, turns: F64) -> Point {
  Point { x: radius * (turns * full_turn).sin(), y: -radius * (turns * full_turn).cos() }
}

pub fn Point.plus(self, other: Point) -> Point { Point { x: @x + other.x, y: @y + other.y } }

pub fn Point.distance_to(self, other: Point) -> F64 {
  ((other.x - @x) * (other.x - @x) + (other.y - @y) * (other.y - @y)).sqrt()
}

// The point that's this share of the way to another.
pub fn Point.mix(self, other: Point, share: F64) -> Point {
  Point { x: @x + (other.x - @x) * share, y: @y + (other.y - @y) * share }
}

pub fn Point.toward(self, other: Point, distance: F64) -> Point {
  @mix(other, distance / @distance_to(other))
}

// Looks from here toward another point, and goes so far ahead and so far to the left.
pub fn Point.beside(self, other: Point, ahead: F64, left: F64) -> Point {
  step = @toward(other, 1.0)
  (x, y) = (step.x - @x, step.y - @y)
  @plus(Point { x: x * ahead + y * left, y: y * ahead - x * left })
}

// As it's written in an SVG path.
pub fn Point.written(self) -> Text { "{@x.to_fixed(1)} {@y.to_fixed(1)}" }

// The path of one of a circle's equal parts, less a margin at each end.
pub fn sector(radius: F64, part: Int, parts: Int, margin: F64) -> Text {
  trim = min(margin / (radius * full_turn), 0.25 / F64(parts))
  from = on_circle(radius, F64(part) / F64(parts) + trim)
  to = on_circle(radius, F64(part + 1) / F64(parts) - trim)
  "M{from.written()}A{radius} {radius} 0 {if parts == 1 { 1 } else { 0 }} 1 {to.written()}"
}

expect sector(10.0, 1, 6, 0.0) == "M8.7 -5.0A10 10 0 0 1 8.7 5.0"
