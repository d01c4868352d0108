// Models the tiles and their grout on a surface.
import shading { Rgb, mix, noise, rgb, smoothstep, srgb }
import ./earth
import ./plane { Point }
import ./slabs { Slab }
import ./surface { Side, Spot, Surface }
import ./viewport { Viewport, whole_floor }

const grout = rgb(0.17, 0.145, 0.115)
const grout_depth: F32 = 0.005

// A slab, with what would be slow to work out for each of its pixels.
type Face { slab: Slab, inward: List<Point>, color: Rgb, gloss: F32 }

// `lifted` says of each slab whether it has been taken up, which leaves soil in its place.
pub fn pave(slabs: [Slab], lifted: [Bool], side: Side, seen: Viewport = whole_floor) -> Surface {
  var floor = Surface(side, seen: seen)
  fineness = F32(1.0 / seen.zoom)

  // Each pixel of grout goes with the nearest tile, and rises with it.
  var nearest = List.filled(side * side, F32(-9))
  for index, slab in slabs {
    face = Face(slab, index)
    floor.paint(slab.tile.center, 1.05, (pixel, at, _) => {
      depth = face.depth(at)
      if depth <= nearest[pixel] { return none }
      nearest[pixel] = depth
      if lifted[index] { earth.soil(at) } else { face.spot(at, depth, pixel, fineness) }
    })
  }

  floor
}

// No two stones are quite the same shade, so a dark one isn't always in shadow.
fn Face.new(slab: Slab, index: Size) -> Face {
  corners = slab.tile.corners
  inward = List.filled_by(corners.size, i => {
    (corners[(i + 1) % corners.size] - corners[i]).normalize_or_zero().perpendicular()
  })

  warmth = 0.16 * (shading.random(3 * index) - 0.5)
  shade = mix(0.76, 1.08, shading.random(3 * index + 1))
  color = srgb(slab.tile.stone) * rgb(1 + warmth, 1, 1 - warmth) * shade
  Face { slab, inward, color, gloss: mix(0.45, 1, shading.random(3 * index + 2)) }
}

// How far inside the tile a point is, once its corners have been worn round.
fn Face.depth(self, at: Point) -> F32 {
  rounding = 0.14
  var outside = 0.0
  for i, corner in @slab.tile.corners {
    beyond = max(rounding - (at - corner).dot(@inward[i]), 0.0)
    outside += beyond * beyond * beyond * beyond
  }

  F32(rounding - outside.sqrt().sqrt())
}

// A stone's edge and its grain are about a pixel wide at any zoom. `fineness` shrinks them to that,
// and flattens the grain to match, so that it's no steeper.
fn Face.spot(self, at: Point, depth: F32, pixel: Size, fineness: F32) -> Spot {
  level = F32(@slab.height + @slab.slope.dot(at - @slab.tile.center))
  mottle = noise(at.to_f32() * 3.1) - 0.5
  grain = shading.random(pixel) - 0.5
  chipped = depth + 0.03 * mottle
  stone = smoothstep(-0.025 * fineness, 0.025 * fineness, chipped)
  joint = grout * ((1 + 0.5 * grain) * (1 - 0.6 * F32(@slab.cracking)))
  Spot {
    height: level
      - grout_depth * smoothstep(0.09, -0.03, chipped)
      + 0.002 * mottle
      + 0.0005 * fineness * grain,
    color: joint.mix(@color * (1 + 0.16 * mottle + 0.08 * grain), stone),
    gloss: @gloss * mix(0.2, 1, stone),
  }
}
