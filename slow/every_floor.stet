// Makes all 29,997 floors, to check that each can be made and is still as it was first published.
// site/src/pinned.tests does that for a sample, and says why it matters. It also checks that each
// of their tiles can be tapped alone at 4×, and that each label finds a place. Run this after any
// change to how floors are made, touched or labeled, or to the toolchain. It takes a few minutes on
// four cores.
//
//     stet build slow/every_floor.stet && tmp/every_floor
import crc { crc32 }
import parallel
import /site/src/courtyard { Courtyard, FloorNumber, Plot }
import /site/src/crowd { Crowd }
import /site/src/roots { Tree }
import /site/src/strokes
import /site/src/trench
import /site/src/viewport { Viewport }

table published(tree: Tree) -> u32 {
  :fig     => 305270967
  :olive   => 3898899407
  :cypress => 3211197743
}

// No corner is 2 from its tile's center, so only the tiles within that of a tap are tried.
fn check_taps(yard: Courtyard) {
  var centers = Crowd()
  for slab in yard.slabs { centers.add(slab.tile.center) }

  for index, slab in yard.slabs {
    at = slab.tile.center
    touched = centers.near(at, 2.0)
      .filter(it => strokes.reaches(yard.slabs[it].tile, at, at, Viewport(4.0, at)))
    if touched != [index] {
      panic("a tap goes wrong on tile {index} of {yard.plot.tree.name} {yard.plot.number}")
    }
  }
}

fn floor_checksum(plot: Plot) -> u32 {
  yard = Courtyard(plot)
  check_taps(yard)
  if trench.label_places(yard.branches).size != yard.branches.size { panic("a label is missing") }
  beds = yard.ground.beds
  lines = beds.map(bed => if bed is :root(branch, push) { "{branch} {push}" } else { "bare" })
  crc32(0, lines.join("\n"))
}

fn tree_checksum(tree: Tree) -> u32 {
  floors = parallel.filled_by(9999, i => {
    floor_checksum(Plot { tree, number: FloorNumber.of(i + 1) else panic("there's no such floor") })
  })

  crc32(0, floors.map(it => "{it}").join("\n"))
}

fn main() -> u8 {
  var status: u8 = 0
  for tree in Tree.all {
    checksum = tree_checksum(tree)
    if checksum == published(tree) {
      Console.print(
        "{tree.label}: every floor is as it was published, and each tile can be tapped alone."
      )
    } else {
      Console.print("{tree.label}: a floor has changed, and the checksum is now {checksum}.")
      status = 1
    }
  }

  status
}
