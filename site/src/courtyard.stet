// One puzzle: a mosaic, the roots under it, and what they've done to its tiles.
import json { Json }
import random
import ./findings { Finding }
import ./ground { Bed, Ground }
import ./heave
import ./mosaic { Tile }
import ./roots { Branch, Tree }
import ./scenes { Scene }
import ./scoring { Chalk }
import ./slabs { Slab, worn }

pub type FloorNumber = Int where 1 <= it <= 9999

// A tree and a number name the same courtyard for everyone.
pub data Plot { tree: Tree = :fig, number: FloorNumber = 1 }
pub Plot is Json

pub fn Plot.scene(self) -> Scene { Scene.all[(@number - 1) % Scene.all.size] }
pub fn Plot.next(self) -> Plot { Plot { ..self, number: FloorNumber.of(@number + 1) else 1 } }

// `slabs` and the ground's beds list the same tiles in the same order.
pub type Courtyard {
  pub readonly plot: Plot,
  pub readonly branches: List<Branch>,
  pub readonly ground: Ground,
  pub readonly slabs: List<Slab>,
}
  // Every tile that's drawn is judged, and every root under one is a branch that's reported on.
  claim @slabs.size == @ground.beds.size
  claim every bed in @ground.beds {
    if bed is :root(branch, _) { branch < @branches.size }
  }

  // The tiles that can be missed are moved, and a root that's any deeper leaves its tile at rest.
  claim every tile, bed in @ground.beds {
    if bed.is_raised() { @slabs[tile].is_moved() } else { @slabs[tile].is_at_rest() }
  }

pub fn Courtyard.new(plot: Plot) -> Courtyard {
  claim result.plot == plot

  tiles = mosaic.tiles(plot.scene())
  var rng = random.stream(plot.number, Int(plot.tree))
  for _ in 0..100 {
    branches = roots.grow(plot.tree, edit rng)
    beds = tiles.map(tile => heave.bed_at(branches, tile.center))
    if Ground.of(beds) is some(fair) {
      return Courtyard { plot, branches, ground: fair, slabs: settle(tiles, beds, branches) }
    }
  }

  panic("the roots never left a floor that was fit to play")
}

fn settle(tiles: [Tile], beds: [Bed], branches: [Branch]) -> List<Slab> {
  var wear = random.new(0)
  List.filled_by(tiles.size, i => {
    slab = worn(tiles[i], edit wear)
    if heave.heave(beds[i], branches, tiles[i].center) is some(moved) {
      slab.heaved(moved)
    } else {
      slab
    }
  })
}

pub fn Courtyard.findings(self, chalk: Chalk) -> List<Finding> {
  List.filled_by(@branches.size, branch => findings.finding(@ground.beds, chalk, branch))
}
