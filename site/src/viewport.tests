import ./plane { distance, margin }

fn edges(seen: Viewport) -> List<F64> {
  [seen.corner.x, seen.corner.x + seen.width(), seen.corner.y, seen.corner.y + seen.width()]
}

// Generated bytes are spread over the floor and the zoom's range.
fn place(at: (u8, u8)) -> Point { point(F64(at.0), F64(at.1)) * (floor_width / 255.0) }
fn zoom_of(level: u8) -> F64 { 1.0 + 3.0 * F64(level) / 255.0 }

test "doubling about the middle stops at 4×, and halving comes back to the whole floor" {
  twice = whole_floor.zoomed(2.0, floor_middle)
  closest = twice.zoomed(2.0, floor_middle)
  expect edges(twice) == [10.5, 31.5, 10.5, 31.5]
  expect edges(closest) == [15.75, 26.25, 15.75, 26.25]
  expect closest.zoomed(2.0, point(3, 3)) == closest
  expect closest.zoomed(0.5, floor_middle).zoomed(0.5, floor_middle) == whole_floor
}

test "the view stops at the floor's edges" {
  in_corner = Viewport(4.0, point(0.5, 41))
  expect edges(in_corner) == [0.0, 10.5, 31.5, 42.0] and in_corner.shows(point(0, 42))
  expect edges(in_corner.zoomed(0.5, floor_middle)) == [0.0, 21.0, 21.0, 42.0]
}

test "zooming in keeps the floor that's under the pointer there" (
  level: u8,
  middle: (u8, u8),
  pointer: (u8, u8),
  factor: u8,
) {
  before = Viewport(zoom_of(level), place(middle))
  after = before.zoomed(zoom_of(factor), place(pointer))
  expect after.zoom.is_near(min(before.zoom * zoom_of(factor), 4.0), 1e-6)
  expect distance(after.in_frame(before.on_floor(place(pointer))), place(pointer)) < 1e-9
}

test "turning the wheel in and out again gives exactly 1×" (notch: u8) {
  factor = 1.0 + F64(notch) / 1000.0
  var seen = whole_floor
  for _ in 0..5 { seen = seen.zoomed(factor, point(6, 30)) }
  for _ in 0..5 { seen = seen.zoomed(1.0 / factor, point(6, 30)) }

  expect seen == whole_floor
}

test "a place is revealed by sliding, and only if it needs to be" (
  level: u8,
  middle: (u8, u8),
  at: (u8, u8),
) {
  before = Viewport(zoom_of(level), place(middle))
  after = before.revealing(place(at), 1.0 / before.zoom)
  expect after.zoom == before.zoom and after.shows(place(at))
  if margin(before.in_frame(place(at))) > 1.001 { expect after == before }
}

expect edges(Viewport(4.0, floor_middle).revealing(point(30, 20), 0.25))
  == [19.75, 30.25, 15.75, 26.25]
