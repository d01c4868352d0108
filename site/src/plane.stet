// Places on the floor. The unit is the width of one tile, x runs right and y runs down.
import vectors { Vec2 }

pub const floor_width = 42.0

pub type Point = Vec2<F64>

pub fn point(x: F64, y: F64) -> Point { Vec2 { x, y } }

pub const floor_middle = point(floor_width / 2.0, floor_width / 2.0)

pub fn heading(angle: F64) -> Point { point(angle.cos(), angle.sin()) }

pub fn distance(a: Point, b: Point) -> F64 { (a - b).length() }

// How far in from the floor's nearest edge a place is. It's negative off the floor.
pub fn margin(at: Point) -> F64 { min(min(at.x, at.y), floor_width - max(at.x, at.y)) }

pub fn nearest_on_floor(at: Point) -> Point { at.map(it => it.clamp(0.0, floor_width)) }

// How far along a segment its nearest point to `at` is, from 0 to 1.
pub fn share_along(at: Point, from: Point, to: Point) -> F64 {
  span = to - from
  if span.length_squared() == 0.0 { return 0.0 }
  ((at - from).dot(span) / span.length_squared()).clamp(0.0, 1.0)
}

pub fn distance_to_segment(at: Point, from: Point, to: Point) -> F64 {
  distance(at, from.mix(to, share_along(at, from, to)))
}

// Whether two convex shapes meet. Their corners go clockwise, and one may be just a segment's ends.
pub fn overlap(a: [Point], b: [Point]) -> Bool {
  not is_beyond_a_side(a, b) and not is_beyond_a_side(b, a)
}

pub fn is_beyond_a_side(shape: [Point], other: [Point]) -> Bool {
  for i, corner in other {
    side = other[(i + 1) % other.size] - corner
    if shape.all(at => side.cross(at - corner) < 0.0) { return true }
  }

  false
}

// Eases from 0 to 1 as `x` goes from `from` to `to`.
pub fn ease(from: F64, to: F64, x: F64) -> F64 {
  share = ((x - from) / (to - from)).clamp(0.0, 1.0)
  share * share * (3.0 - 2.0 * share)
}

expect distance_to_segment(point(1, 2), point(0, 0), point(4, 0)) == 2.0
expect distance_to_segment(point(7, 4), point(0, 0), point(4, 0)) == 5.0
expect distance_to_segment(point(3, 4), point(0, 0), point(0, 0)) == 5.0
expect margin(point(40, 5)) == 2.0
