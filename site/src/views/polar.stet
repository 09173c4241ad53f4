// Shapes round the middle of the dial. Angles are in notches, clockwise from straight up.
import math { tau }
import ../rules/compass { Heading, notches, rotated, swing }

pub data Point { x: F64, y: F64 }

pub fn point(angle: F64, radius: F64) -> Point {
  radians = angle * tau / F64(notches)
  Point { x: radius * radians.sin(), y: -radius * radians.cos() }
}

pub fn nearest_heading(to: Point) -> Heading {
  angle = to.x.atan2(-to.y) * F64(notches) / tau
  rotated(0, angle.round().to_int_clamped(-notches, notches))
}

pub fn coordinates(angle: F64, radius: F64) -> Text {
  Point { x, y } = point(angle, radius)
  "{x.to_fixed(1)} {y.to_fixed(1)}"
}

fn curve(from: F64, to: F64, radius: F64) -> Text {
  is_long = if (to - from).abs() > F64(notches) / 2.0 { 1 } else { 0 }
  is_clockwise = if to > from { 1 } else { 0 }
  "{coordinates(from, radius)} A {radius} {radius} 0 {is_long} {is_clockwise} {coordinates(to, radius)}"
}

pub fn arc(from: F64, to: F64, radius: F64) -> Text { "M {curve(from, to, radius)}" }

pub fn wedge(from: F64, to: F64, radius: F64) -> Text { "{arc(from, to, radius)} L 0 0 Z" }

// Follows a path without wrapping at north, so that an animated aerial goes the short way round.
pub fn wound_degrees(path: [Heading]) -> Int {
  var angle: Int = path[0]
  for step in 1..path.size { angle += swing(path[step - 1], path[step]) }

  compass.degrees(angle)
}

expect wound_degrees([22, 1, 23, 2]) == 390
expect nearest_heading(Point { x: 10.0, y: 0.0 }) == 6

test "a heading's point leads back to it" (heading: Heading) {
  expect nearest_heading(point(F64(heading) + each(-0.4, 0.4), 50.0)) == heading
}
