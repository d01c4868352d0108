// The floor as a square grid of pixels, each with a height and a color, before any light falls.
import shading { Rgb }
import ./plane { Point, floor_width, point }

pub type Side = Int where 8 <= it <= 2048

// `gloss` is how strongly a spot glints, from 0 to 1.
pub data Spot { height: F32, color: Rgb, gloss: F32 = 0 }

// Each part of a spot has a list of its own, row after row, which is quicker to light.
pub data Surface {
  side: Side,
  heights: List<F32>,
  reds: List<F32>,
  greens: List<F32>,
  blues: List<F32>,
  glosses: List<F32>,
}

pub fn Surface.new(side: Side) -> Surface {
  zeros = List.filled(side * side, F32(0))
  Surface { side, heights: zeros, reds: zeros, greens: zeros, blues: zeros, glosses: zeros }
}

pub fn Surface.pixels_per_unit(self) -> F64 { F64(@side) / floor_width }

pub fn Surface.set(edit self, pixel: Size, spot: Spot) {
  @heights[pixel] = spot.height
  @reds[pixel] = spot.color.r
  @greens[pixel] = spot.color.g
  @blues[pixel] = spot.color.b
  @glosses[pixel] = spot.gloss
}

// Offers `choose` each pixel of the square around `center`, with its place and its present height,
// and sets those for which it gives a spot.
pub fn Surface.paint(edit self, center: Point, reach: F64, choose: fn(Size, Point, F32) -> Spot?) {
  for row in @line_at(center.y - reach)..=@line_at(center.y + reach) {
    for column in @line_at(center.x - reach)..=@line_at(center.x + reach) {
      pixel = row * @side + column
      at = point(@middle_of(column), @middle_of(row))
      if choose(pixel, at, @heights[pixel]) is some(spot) { @set(pixel, spot) }
    }
  }
}

// The row or column that's nearest to a coordinate.
pub fn Surface.line_at(self, coordinate: F64) -> Int {
  (coordinate * @pixels_per_unit()).to_int_clamped(0, @side - 1)
}

// The coordinate of the middle of a row or a column.
pub fn Surface.middle_of(self, line: Int) -> F64 { (F64(line) + 0.5) / @pixels_per_unit() }
