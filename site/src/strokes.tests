import random
import ./courtyard { Plot }
import ./plane { distance, floor_middle, floor_width, point }
import ./shapes { depth_in_polygon }

test "a tap touches fewer tiles the closer the view is, and always the one that it's on" {
  yard = Courtyard(Plot {})
  (twice, closest) = (Viewport(2.0, floor_middle), Viewport(4.0, floor_middle))
  (first, off_center, last) = (point(22.87, 20.34), point(18.2, 23.4), point(21.7, 21.2))
  expect tiles_along(yard, first, first) == [333, 1184, 1185, 1569, 1578]
  expect tiles_along(yard, first, first, seen: closest) == [1578]
  expect tiles_along(yard, off_center, off_center, seen: closest) == [1213]
  expect tiles_along(yard, last, last, seen: twice) == [1183, 1832]
}

test "a stroke skips a tile that's on its line but out of view" {
  yard = Courtyard(Plot {})
  (from, to) = (point(21, 20), point(28, 20))
  expect tiles_along(yard, from, to, seen: Viewport(4.0, floor_middle))
    == [327, 333, 1186, 1187, 1188, 1569, 1578]
  expect tiles_along(yard, from, to, seen: Viewport(4.0, point(25, 21))).has(1189)
}

fn steps_along(from: Point, to: Point) -> List<Point> {
  steps = (distance(from, to) * 500.0).to_int_clamped(1, 100_000)
  List.filled_by(steps + 1, i => from.mix(to, F64(i) / F64(steps)))
}

// A slow model of a stroke, which tries points along it and round the tile. Those are 0.002 apart,
// so it's exact only to that, and `slack` says which way to err.
fn should_touch(tile: Tile, from: Point, to: Point, seen: Viewport, slack: F64) -> Bool {
  gap = distance_to_segment(tile.center, from, to)
  if gap > 2.0 { return false }
  is_passed_over = seen.zoom > 1.0
    and steps_along(from, to)
      .any(at => distance(at, tile.center) < 2.0 and depth_in_polygon(tile.corners, at) > -slack)
  corners = tile.corners
  outline =
    List.filled_by(corners.size, i => steps_along(corners[i], corners[(i + 1) % corners.size]))
  half = 21.0 / seen.zoom
  middle = seen.corner + point(half, half)
  is_in_view = outline.any(side => side.any(at => (at - middle).max_abs_component() < half + slack))
  is_in_view and (gap < 1.1 / seen.zoom or is_passed_over)
}

fn any_place(edit rng: random.Rng) -> Point { point(rng.float(), rng.float()) * floor_width }

test "strokes in and out of the frame touch the tiles that a slow model does" {
  set_time_limit(120s)
  yard = Courtyard(Plot { number: each(1, 2, 3, 4) })
  var rng = random.new(yard.plot.number)
  for zoom in [1.0, 1.01, 1.5, 2.0, 3.3, 4.0] {
    for length in [0.0, 0.02, 0.3, 1.0, 2.0] {
      seen = Viewport(zoom, any_place(edit rng))
      from = seen.on_floor(any_place(edit rng))
      to = from + (any_place(edit rng) - floor_middle) * (length / zoom)
      touched = tiles_along(yard, from, to, seen: seen)
      for index, slab in yard.slabs {
        is_touched = touched.has(index)
        expect should_touch(slab.tile, from, to, seen, if is_touched { 0.002 } else { 0.0 })
          == is_touched
      }
    }
  }
}

// slow/every_floor.stet tries this on all the floors.
test "at 4×, a tap on any tile's center touches it alone, and at 1× every tile is in view" {
  set_time_limit(120s)
  yard = Courtyard(Plot { number: each(1, 2, 3, 4) })
  for index, slab in yard.slabs {
    at = slab.tile.center
    expect tiles_along(yard, at, at, seen: Viewport(4.0, at)) == [index]
    expect whole_floor.shows_any_of(slab.tile.corners)
  }
}
