// The shapes that a mosaic's picture is made of.
import math { tau }
import ./plane { Point, distance, margin, point, share_along }

// A place on the spine of a figure, and the figure's thickness there.
pub data Knot { x: F64, y: F64, radius: F64 }
pub Knot is vector

pub type Shape =
  | disc(center: Point, radius: F64)
  | limb(spine: List<Knot>)
  // The corners go clockwise, and make a convex shape.
  | polygon(corners: List<Point>)
  // All that's below a row of waves.
  | swell(level: F64, height: F64, length: F64, crest_x: F64)
  // The whole floor, laid in rings around a point.
  | rings(center: Point)
  | border(width: F64)
  | joined(parts: List<Shape>)

// A limb that curves smoothly past the knots, each of which is (x, y, radius).
pub fn curve(knots: [(F64, F64, F64)]) -> Shape {
  :limb(rounded(rounded(knots.map(((x, y, radius)) => Knot { x, y, radius }))))
}

// Cuts each corner off a line, and keeps its two ends.
fn rounded(spine: [Knot]) -> List<Knot> {
  var smooth: List<Knot> = [spine[0]]
  for i in 1..spine.size {
    smooth.push(spine[i - 1] * 0.75 + spine[i] * 0.25)
    smooth.push(spine[i - 1] * 0.25 + spine[i] * 0.75)
  }

  smooth.push(spine[spine.size - 1])
  smooth
}

// How far inside the shape a point is, which is negative outside it. Courses of tiles follow the
// lines of equal depth.
pub fn Shape.depth(self, at: Point) -> F64 {
  match self {
    :disc(center, radius) => radius - distance(at, center)
    :limb(spine) => depth_in_limb(spine, at)
    :polygon(corners) => depth_in_polygon(corners, at)
    :swell(level, height, length, crest_x) => {
      phase = tau * (at.x - crest_x) / length
      at.y - level + height * (phase.cos() + 0.16 * (2.0 * phase).cos())
    }
    :rings(center) => distance(at, center) + 0.5
    :border(width) => width - margin(at)
    :joined(parts) => parts.map(part => part.depth(at)).max() else -F64.infinity()
  }
}

// The direction in which the depth grows, and how quickly.
pub fn Shape.gradient(self, at: Point) -> Point {
  (across, down) = (point(0.05, 0.0), point(0.0, 0.05))
  point(@depth(at + across) - @depth(at - across), @depth(at + down) - @depth(at - down)) / 0.1
}

fn depth_in_limb(spine: [Knot], at: Point) -> F64 {
  var deepest = -F64.infinity()
  for i in 1..spine.size {
    (from, to) = (spine[i - 1], spine[i])
    nearest = from + (to - from) * share_along(at, point(from.x, from.y), point(to.x, to.y))
    deepest = max(deepest, nearest.radius - distance(at, point(nearest.x, nearest.y)))
  }

  deepest
}

pub fn depth_in_polygon(corners: [Point], at: Point) -> F64 {
  var least = F64.infinity()
  for i, corner in corners {
    side = (corners[(i + 1) % corners.size] - corner).normalize_or_zero()
    least = min(least, side.cross(at - corner))
  }

  least
}

expect curve([(0, 0, 1), (8, 0, 3)]).depth(point(4, 0)).is_near(2.0, 0.001)
expect depth_in_polygon([point(0, 0), point(4, 0), point(4, 4), point(0, 4)], point(3, 2)) == 1.0
expect Shape.border(2.0).gradient(point(20, 1)).y.is_near(-1.0, 0.001)
