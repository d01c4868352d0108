// Tiles as they lie now, after years of feet above and roots below.
import random { Rng }
import ./chance { wobble }
import ./heave { Heave, micrometers_per_unit }
import ./mosaic { Tile }
import ./plane { Point, heading, point }

// `height` is that of the tile's center, and `slope` points uphill. `cracking` goes from 0 for
// sound grout around it to 1 for an open joint.
pub data Slab { tile: Tile, height: F64, slope: Point, cracking: F64 = 0.0 }

// A tile as wear alone leaves it, in sound grout and within 0.08 mm of level.
pub spec fn Slab.is_at_rest(self) -> Bool { @cracking == 0.0 and @height.abs() <= 0.08 / 25.0 }

// A tile that's at least 0.22 mm up, in cracked grout.
pub spec fn Slab.is_moved(self) -> Bool { @cracking >= 0.3 and @height >= 0.22 / 25.0 }

// Wear leaves every tile a little uneven, though by much less than the least that a root can.
pub fn worn(tile: Tile, edit rng: Rng) -> Slab {
  claim result.is_at_rest()

  height = wobble(edit rng, 70.0) / micrometers_per_unit
  Slab { tile, height, slope: point(wobble(edit rng, 0.005), wobble(edit rng, 0.005)) }
}

// A tile slides off the crest of a root and turns a little, which opens and bends its joints.
pub fn Slab.heaved(self, by_root: Heave) -> Slab {
  claim if @is_at_rest() and by_root.rise >= 300 { result.is_moved() }

  rise = F64(by_root.rise) / micrometers_per_unit
  strain = min(rise * 9.0, 1.0).sqrt()
  center = @tile.center - by_root.slope.normalize_or_zero() * (0.05 * strain)
  turn = heading(0.06 * strain * @slope.x.sign())
  corners = @tile.corners.map(corner => center + (corner - @tile.center).rotate(turn))
  Slab {
    tile: Tile { center, corners, stone: @tile.stone },
    height: @height + rise,
    slope: @slope + by_root.slope,
    cracking: strain,
  }
}
