// Which tiles come up, and where each branch's label goes.
import ./courtyard { Courtyard }
import ./findings { Finding }
import ./ground { Bed }
import ./plane { Point, floor_width, point }
import ./roots { Branch }

// Every tile over a root is lifted, and a few beside them to leave room to look.
pub fn lifted_tiles(yard: Courtyard) -> List<Bool> {
  yard.slabs.map(slab => roots.is_near(yard.branches, slab.tile.center, 1.6))
}

// The middle of the tile that a branch raises the most.
pub fn crest(yard: Courtyard, finding: Finding) -> Point? {
  yard.slabs[try yard.ground.beds.find(Bed.root(finding.branch, finding.bulge))].tile.center
}

// Each label goes as near its branch's tip as it can without touching an earlier one.
pub fn label_places(branches: [Branch]) -> List<Point> {
  claim result.size == branches.size
  claim every later in 0..result.size {
    every earlier in 0..later { are_apart(result[later], result[earlier]) }
  }

  var placed = List<Point>()
  for branch in branches {
    choices =
      branch.nodes.reversed().map(node => clear_of_edges(node.at + plane.heading(node.angle) * 1.4))
    place = choices.first_where(at => placed.all(other => are_apart(at, other))) else choices[0]
    placed.push(place)
  }

  placed
}

fn clear_of_edges(at: Point) -> Point {
  point(at.x.clamp(3.6, floor_width - 3.6), at.y.clamp(1.2, floor_width - 1.2))
}

fn are_apart(a: Point, b: Point) -> Bool { (a.x - b.x).abs() > 7.2 or (a.y - b.y).abs() > 2.2 }
