// Points and arcs, for the drawings.

pub const full_turn = 6.283185307179586

pub data Point { x: F64 = 0.0, y: F64 = 0.0 }

// Turns are clockwise from the top, as on a clock.
pub fn on_circle(radius: F64, turns: F64) -> Point {
  Point { x: radius * (turns * full_turn).sin(), y: -radius * (turns * full_turn).cos() }
}

// As it's written in an SVG path.
pub fn Point.written(self) -> Text { "{@x.to_fixed(1)} {@y.to_fixed(1)}" }

// The path of one of a circle's equal parts, less a margin at each end.
pub fn sector(radius: F64, part: Int, parts: Int, margin: F64) -> Text {
  trim = min(margin / (radius * full_turn), 0.25 / F64(parts))
  from = on_circle(radius, F64(part) / F64(parts) + trim)
  to = on_circle(radius, F64(part + 1) / F64(parts) - trim)
  "M{from.written()}A{radius} {radius} 0 {if parts == 1 { 1 } else { 0 }} 1 {to.written()}"
}

expect sector(10.0, 1, 6, 0.0) == "M8.7 -5.0A10 10 0 0 1 8.7 5.0"
