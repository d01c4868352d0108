// Lights a surface from one low point, with the shadows and glints that its heights call for. This
// runs for a million pixels in each frame, so its loops are kept simple enough to be vectorized.
import shading { Rgb, rgb }
import ./plane { Point, distance, margin, point }
import ./surface { Surface }

// The light is half as bright at `reach` from its foot. `sky` falls everywhere, even in shadow.
pub data Light { at: Point, height: F32, reach: F32, color: Rgb, sky: Rgb }

pub fn lamplight(at: Point, height: F64) -> Light {
  Light {
    at,
    height: F32(height),
    reach: F32(5.6 + 1.3 * height),
    color: rgb(2.7, 1.95, 1.15),
    sky: rgb(0.018, 0.03, 0.065),
  }
}

pub const daylight = Light {
  at: point(-30, -45),
  height: 95,
  reach: 300,
  color: rgb(1.2, 1.05, 0.82),
  sky: rgb(0.2, 0.23, 0.3),
}

// How the lamp sees one row of pixels. `across` and `down` are their offsets from it, and `ranges`
// their distances. A sight is the slope of the line from the flame to a pixel, and its horizon is
// the highest sight on the way there. A pixel is in shadow if it's below its horizon.
type Sweep {
  across: List<F32>,
  down: F32 = 0,
  ranges: List<F32>,
  sights: List<F32>,
  horizons: List<F32>,
}

// Gives four bytes for each pixel, as a canvas has them.
pub fn shine(whole: Surface, light: Light) -> List<u8> { shine_on_part(whole, whole, light) }

// Lights a closer view. The rest of the `whole` floor can still cast shadows into it.
pub fn shine_on_part(surface: Surface, whole: Surface, light: Light) -> List<u8> {
  side = surface.side
  var pixels = List.filled(side * side, u32(0xff00_0000))
  across = List.filled_by(side, column => F32(surface.middle_of(column, 0).x - light.at.x))
  blank = List.filled(side, F32(0))
  (lamp_column, lamp_row) = (surface.column_at(light.at.x), surface.row_at(light.at.y))
  for way in [1, -1] {
    var sweep = Sweep { across, ranges: blank, sights: blank, horizons: blank }
    var row = lamp_row
    while 0 <= row < side {
      sweep.down = F32(surface.middle_of(0, row).y - light.at.y)
      sweep.take_sights(surface.heights[row * side..][..side], light.height)
      if row == lamp_row {
        sweep.horizons = List.filled_by(side, column => {
          first_horizon(surface, whole, light, column, row, sweep.sights[column])
        })
      }

      first = first_horizon(surface, whole, light, lamp_column, row, sweep.sights[lamp_column])
      sweep.extend_horizons(lamp_column, first)
      shade(surface, light, row, sweep, edit pixels[row * side..][..side])
      row += way
    }
  }

  var bytes = List<u8>()
  bytes.put_le32s(pixels, pixel => pixel)
  bytes
}

// The horizon of a pixel where a sweep starts. That's its own `sight`, unless the light has crossed
// floor that's out of view, and then the line back to the flame is searched for a higher one.
fn first_horizon(
  surface: Surface,
  whole: Surface,
  light: Light,
  column: Int,
  row: Int,
  sight: F32,
) -> F32 {
  start = surface.middle_of(column, row)
  stride = 1.0 / whole.pixels_per_unit()
  step = (light.at - start).normalize_or_zero() * stride
  var horizon = sight, at = start + step, range = F32(distance(start, light.at) - stride)
  if surface.seen.shows(at) { return sight }
  while range > 0 and margin(at) > 0.0 and whole.ceiling - light.height > horizon * range {
    horizon = max(horizon, (whole.height_at(at) - light.height) / range)
    at += step
    range -= F32(stride)
  }

  horizon
}

simd fn Sweep.take_sights(edit self, heights: [F32], flame: F32) {
  require @across.size == @ranges.size == @sights.size == heights.size

  for column in 0..heights.size {
    @ranges[column] = (@across[column] * @across[column] + @down * @down + 0.001).sqrt()
    @sights[column] = (heights[column] - flame) / @ranges[column]
  }
}

// Rows and columns are visited outward from the lamp. The light passes between the pixel that's
// beside this one and the one in the row before, so it meets a blend of their horizons.
fn Sweep.extend_horizons(edit self, lamp_column: Int, first: F32) {
  down = @down.abs() + 0.001
  for way in [1, -1] {
    var beside = first, column = lamp_column
    while 0 <= column < @across.size {
      share = down / (down + @across[column].abs())
      met = beside * (1 - share) + @horizons[column] * share
      beside = if @sights[column] > met { @sights[column] } else { met }
      @horizons[column] = beside
      column += way
    }
  }
}

simd fn shade(surface: Surface, light: Light, row: Size, sweep: Sweep, edit pixels: [u32]) {
  require sweep.across.size == sweep.ranges.size == pixels.size
  require sweep.sights.size == sweep.horizons.size == pixels.size

  side = pixels.size
  heights = surface.heights[row * side..][..side]
  above = surface.heights[max(row - 1, 0) * side..][..side]
  below = surface.heights[min(row + 1, side - 1) * side..][..side]
  reds = surface.reds[row * side..][..side]
  greens = surface.greens[row * side..][..side]
  blues = surface.blues[row * side..][..side]
  glosses = surface.glosses[row * side..][..side]

  // The lower the lamp, the more a slight tilt changes the light that a spot catches.
  raking = F32(surface.pixels_per_unit()) / (2 * light.height)
  spread = 0.41 / (light.reach * light.reach)
  for column in 1..side - 1 {
    range = sweep.ranges[column]
    climb = (heights[column + 1] - heights[column - 1]) * sweep.across[column]
      + (below[column] - above[column]) * sweep.down
    exposed = up_to(1, 1 - (sweep.horizons[column] - sweep.sights[column]) * range * 200)
    falloff = 1 + spread * range * range
    arriving = 1 / (falloff * falloff)

    // Relief is exaggerated near the lamp, where the light is really too steep to show much.
    facing = up_to(2.6, 1 + climb * raking * (0.8 + 2.2 * arriving))
    flash = up_to(1, facing - 1.3)
    direct = arriving * (0.05 + exposed * facing)
    glint = 0.6 * arriving * exposed * flash * flash * glosses[column]
    red = to_byte(reds[column] * (light.sky.r + light.color.r * direct) + light.color.r * glint)
    green = to_byte(greens[column] * (light.sky.g + light.color.g * direct) + light.color.g * glint)
    blue = to_byte(blues[column] * (light.sky.b + light.color.b * direct) + light.color.b * glint)
    pixels[column] = 0xff00_0000 | (blue << 16) | (green << 8) | red
  }
}

inline fn up_to(most: F32, x: F32) -> F32 {
  positive = if x > 0 { x } else { 0 }
  if positive < most { positive } else { most }
}

// Bright light levels off without clipping, so that relief still shows on white marble. The square
// root stands in for a screen's gamma.
inline fn to_byte(light: F32) -> u32 {
  u32((255 * (1.2 * light / (light + 0.9)).sqrt()).to_int_clamped(0, 255))
}
