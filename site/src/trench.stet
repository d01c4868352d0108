// Which tiles come up, and where each branch's label goes.
import ./courtyard { Courtyard }
import ./findings { Finding }
import ./plane { Point, distance, floor_width, point }
import ./roots { Branch }

// Every tile over a root is lifted, and a few beside them to leave room to look.
pub fn lifted_tiles(yard: Courtyard) -> List<Bool> {
  yard.slabs.map(slab => roots.is_near(yard.branches, slab.tile.center, 1.6))
}

// The middle of the tile where a branch's bulge was measured.
pub fn ring_place(yard: Courtyard, finding: Finding) -> Point? {
  yard.slabs[try finding.peak].tile.center
}

// `at` is a label's middle, and `joined_to` is where a line from there ends, if it has one.
pub data Label { at: Point, joined_to: Point? = none }

pub fn labels(branches: [Branch]) -> List<Label> {
  claim result.size == branches.size
  claim every later in 0..result.size {
    every earlier in 0..later { are_apart(result[later].at, result[earlier].at) }
  }

  // Every label is beside its own branch, or joined to it.
  claim every i, label in result {
    any node in branches[i].nodes {
      distance(node.at, label.at) <= 3.0 or label.joined_to == node.at
    }
  }

  label_places(branches).map(at => Label { at })
}

// Each label takes the best place for its branch that doesn't touch an earlier one.
fn label_places(branches: [Branch]) -> List<Point> {
  claim result.size == branches.size
  claim every later in 0..result.size {
    every earlier in 0..later { are_apart(result[later], result[earlier]) }
  }

  var placed = List<Point>()
  for branch in branches {
    place = places_for(branch).first_where(at => placed.all(other => are_apart(at, other)))
      else panic("the floor has room for twice as many labels as a tree has branches")
    placed.push(place)
  }

  placed
}

// The best come first: those along the branch from its tip, and then the rest of the floor. That
// goes outward from the branch's middle, since a crowded tip is close to another branch.
fn places_for(branch: Branch) -> List<Point> {
  along = branch.nodes.reversed().map(node => node.at + plane.heading(node.angle) * 1.4)
  across = floor_width.to_int() else panic("the floor is a few dozen tiles wide")
  grid = List.filled_by(across * across, i => point(F64(i % across), F64(i / across)))
  (along + grid.sorted_by(at => distance(at, along[along.size / 2]))).map(clear_of_edges)
}

fn clear_of_edges(at: Point) -> Point {
  point(at.x.clamp(3.6, floor_width - 3.6), at.y.clamp(1.2, floor_width - 1.2))
}

fn are_apart(a: Point, b: Point) -> Bool { (a.x - b.x).abs() > 7.2 or (a.y - b.y).abs() > 2.2 }
