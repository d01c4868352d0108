// Which tiles a stroke of the chalk or the sponge reaches.
import ./courtyard { Courtyard }
import ./mosaic { Tile }
import ./plane { Point, distance_to_segment }
import ./viewport { Viewport, whole_floor }

// The chalk and the sponge reach each tile whose center is within this distance in the frame.
pub const stroke_radius = 1.1

pub fn tiles_along(
  yard: Courtyard,
  from: Point,
  to: Point,
  seen: Viewport = whole_floor,
) -> List<Size> {
  claim every index in result { index < yard.slabs.size }
  claim every index, slab in yard.slabs { result.has(index) == reaches(slab.tile, from, to, seen) }

  // Zoomed in, no tile is touched that lies past an edge of the view, wherever the stroke goes.
  claim if seen.zoom > 1.0 {
    every index in result { not is_past_an_edge(yard.slabs[index].tile, seen) }
  }

  var touched = List<Size>()
  for index, slab in yard.slabs {
    if reaches(slab.tile, from, to, seen) { touched.push(index) }
  }

  touched
}

spec fn is_past_an_edge(tile: Tile, seen: Viewport) -> Bool {
  (every it in tile.corners { it.x < seen.corner.x })
    or (every it in tile.corners { it.y < seen.corner.y })
    or (every it in tile.corners { it.x > seen.corner.x + 42.0 / seen.zoom })
    or (every it in tile.corners { it.y > seen.corner.y + 42.0 / seen.zoom })
}

// Zoomed in, the chalk can be narrower than a tile, so it also takes those that it passes over.
pub fn reaches(tile: Tile, from: Point, to: Point, seen: Viewport) -> Bool {
  spec gap = distance_to_segment(tile.center, from, to)
  claim if seen.zoom == 1.0 { result == (gap < 1.1) }
  claim if seen.zoom > 1.0 {
    result
      == (seen.shows_any_of(tile.corners)
        and (gap < 1.1 / seen.zoom or plane.overlap([from, to], tile.corners)))
  }

  is_near = distance_to_segment(tile.center, from, to) < stroke_radius / seen.zoom
  if not seen.is_zoomed() { return is_near }
  seen.shows_any_of(tile.corners) and (is_near or plane.overlap([from, to], tile.corners))
}
