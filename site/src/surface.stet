// What's in view of the floor as a square grid of pixels, each with a height and a color, before
// any light falls.
import shading { Rgb, mix }
import ./plane { Point, point }
import ./viewport { Viewport, whole_floor }

pub type Side = Int where 8 <= it <= 2048

// `gloss` is how strongly a spot glints, from 0 to 1.
pub data Spot { height: F32, color: Rgb, gloss: F32 = 0 }

// Each part of a spot has a list of its own, row after row, which is quicker to light. No height is
// above `ceiling`.
pub data Surface {
  side: Side,
  seen: Viewport,
  ceiling: F32 = 0,
  heights: List<F32>,
  reds: List<F32>,
  greens: List<F32>,
  blues: List<F32>,
  glosses: List<F32>,
}

pub fn Surface.new(side: Side, seen: Viewport = whole_floor) -> Surface {
  zeros = List.filled(side * side, F32(0))
  Surface { side, seen, heights: zeros, reds: zeros, greens: zeros, blues: zeros, glosses: zeros }
}

pub fn Surface.pixels_per_unit(self) -> F64 { F64(@side) / @seen.width() }

pub fn Surface.set(edit self, pixel: Size, spot: Spot) {
  if spot.height > @ceiling { @ceiling = spot.height }
  @heights[pixel] = spot.height
  @reds[pixel] = spot.color.r
  @greens[pixel] = spot.color.g
  @blues[pixel] = spot.color.b
  @glosses[pixel] = spot.gloss
}

// Offers `choose` each pixel of the square around `center`, with its place and its present height,
// and sets those for which it gives a spot.
pub fn Surface.paint(edit self, center: Point, reach: F64, choose: fn(Size, Point, F32) -> Spot?) {
  for row in @row_at(center.y - reach)..=@row_at(center.y + reach) {
    for column in @column_at(center.x - reach)..=@column_at(center.x + reach) {
      pixel = row * @side + column
      at = @middle_of(column, row)
      if choose(pixel, at, @heights[pixel]) is some(spot) { @set(pixel, spot) }
    }
  }
}

// The column and the row that are nearest to a place.
pub fn Surface.column_at(self, x: F64) -> Int { @line_at(x - @seen.corner.x) }
pub fn Surface.row_at(self, y: F64) -> Int { @line_at(y - @seen.corner.y) }

fn Surface.line_at(self, offset: F64) -> Int {
  (offset * @pixels_per_unit()).to_int_clamped(0, @side - 1)
}

pub fn Surface.middle_of(self, column: Int, row: Int) -> Point {
  @seen.corner + point(F64(column) + 0.5, F64(row) + 0.5).map(it => it / @pixels_per_unit())
}

// A blend of the four nearest pixels, so that a shadow has no steps in it when it's seen closely.
pub fn Surface.height_at(self, at: Point) -> F32 {
  grid = (at - @seen.corner) * @pixels_per_unit() - point(0.5, 0.5)
  (column, row) = (grid.x.to_int_clamped(0, @side - 2), grid.y.to_int_clamped(0, @side - 2))
  (across, down) = (F32(grid.x - F64(column)), F32(grid.y - F64(row)))
  (above, below) = (row * @side + column, (row + 1) * @side + column)
  mix(
    mix(@heights[above], @heights[above + 1], across),
    mix(@heights[below], @heights[below + 1], across),
    down,
  )
}
