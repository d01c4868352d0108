// The square of the floor that's in view. A place in the frame is given as the place on the floor
// that's there at 1×, so it runs from 0 to `floor_width` at any zoom.
import ./plane { Point, floor_middle, floor_width, point }

must only panic explicitly

pub const closest_zoom = 4.0

// `corner` is the place on the floor that's at the frame's top left. The view stops at the floor's
// edges.
pub data Viewport { zoom: F64, corner: Point }
  where 1.0 <= zoom <= 4.0
    and 0.0 <= corner.x <= 42.0 - 42.0 / zoom
    and 0.0 <= corner.y <= 42.0 - 42.0 / zoom

pub const whole_floor = Viewport { zoom: 1.0, corner: point(0, 0) }

// The view that has a place on the floor at a place in the frame, or as near as the limits allow.
pub fn Viewport.new(zoom: F64, on_floor: Point, in_frame: Point = floor_middle) -> Viewport {
  claim if 1.00001 <= zoom <= 3.99999 { result.zoom == zoom }
  claim if zoom >= 4.0 { result.zoom == 4.0 }
  claim if zoom <= 1.0 { result == whole_floor }

  allowed = allowed_zoom(zoom)
  Viewport { zoom: allowed, corner: point(0, 0) }.moved_to(on_floor - in_frame * (1.0 / allowed))
}

// Rounding can leave a wheel that's turned in and out again a hair short of where it started.
fn allowed_zoom(zoom: F64) -> F64 {
  if zoom > closest_zoom - 1e-6 { closest_zoom } else if zoom > 1.0 + 1e-6 { zoom } else { 1.0 }
}

fn Viewport.moved_to(self, corner: Point) -> Viewport {
  furthest = floor_width - @width()
  Viewport { zoom: @zoom, corner: point(up_to(furthest, corner.x), up_to(furthest, corner.y)) }
}

fn up_to(most: F64, x: F64) -> F64 {
  if x > most { most } else if x > 0.0 { x } else { 0.0 }
}

pub fn Viewport.is_zoomed(self) -> Bool { @zoom > 1.0 }

pub fn Viewport.width(self) -> F64 { floor_width / @zoom }

pub fn Viewport.on_floor(self, in_frame: Point) -> Point { @corner + in_frame * (1.0 / @zoom) }

pub fn Viewport.in_frame(self, on_floor: Point) -> Point { (on_floor - @corner) * @zoom }

pub fn Viewport.shows(self, at: Point) -> Bool {
  at.x - @width() <= @corner.x <= at.x and at.y - @width() <= @corner.y <= at.y
}

// Whether any part of a convex shape is in view. If none is, a side of one of them parts the two.
pub fn Viewport.shows_any_of(self, corners: [Point]) -> Bool {
  (near, far) = (@corner, @corner + point(@width(), @width()))
  if corners.all(it => it.x < near.x) or corners.all(it => it.x > far.x) { return false }
  if corners.all(it => it.y < near.y) or corners.all(it => it.y > far.y) { return false }
  not plane.is_beyond_a_side([near, point(far.x, near.y), far, point(near.x, far.y)], corners)
}

// `about` is a place in the frame.
pub fn Viewport.zoomed(self, factor: F64, about: Point) -> Viewport {
  if allowed_zoom(@zoom * factor) == @zoom { return self }
  Viewport(@zoom * factor, @on_floor(about), in_frame: about)
}

// Slides no further than it must to show a place, and `reach` of the floor all round it.
pub fn Viewport.revealing(self, at: Point, reach: F64) -> Viewport {
  claim result.zoom == @zoom

  around = point(reach, reach)
  @moved_to(@corner.min(at - around).max(at + around - point(@width(), @width())))
}
