// Which tiles come up, and where each branch's label goes.
import ./courtyard { Courtyard }
import ./findings { Finding }
import ./plane { Point, distance, floor_width, point }
import ./roots { Branch }

// Every tile over a root is lifted, and a few beside them to leave room to look.
pub fn lifted_tiles(yard: Courtyard) -> List<Bool> {
  yard.slabs.map(slab => roots.is_near(yard.branches, slab.tile.center, 1.6))
}

// The middle of the tile where a branch's bulge was measured.
pub fn ring_place(yard: Courtyard, finding: Finding) -> Point? {
  yard.slabs[try finding.peak].tile.center
}

// If earlier labels crowd one out, they give way to its best place, and the placing starts again.
pub fn label_places(branches: [Branch]) -> List<Point> {
  claim result.size == branches.size
  claim every later in 0..result.size {
    every earlier in 0..later { are_apart(result[later], result[earlier]) }
  }

  // Every label is within 3 tiles of its own branch, and no other is nearer.
  claim every i, at in result {
    any own in branches[i].nodes {
      distance(own.at, at) <= 3.0 and every other in branches {
        every node in other.nodes { not (distance(node.at, at) < distance(own.at, at)) }
      }
    }
  }

  var choices = branches.map(places_for)
  loop {
    placed = place_in_turn(branches, choices)
    crowded_out = placed.size
    if crowded_out == branches.size { return placed }
    best = choices[crowded_out].first_where(at => is_beside(at, branches, crowded_out))
      else panic("every floor has room for each label beside its branch")
    for earlier in 0..crowded_out { choices[earlier].retain(at => are_apart(best, at)) }
  }
}

// Each label takes its best place that doesn't touch an earlier one. This stops at one that has
// none.
fn place_in_turn(branches: [Branch], choices: [List<Point>]) -> List<Point> {
  var placed = List<Point>()
  for i in 0..branches.size {
    place = choices[i].first_where(
      at => placed.all(other => are_apart(at, other)) and is_beside(at, branches, i)
    ) else break
    placed.push(place)
  }

  placed
}

// That's within 3 tiles, less a little for the screen's rounding, with no other branch nearer.
fn is_beside(at: Point, branches: [Branch], index: Size) -> Bool {
  nearest = branches[index].nodes.min_by(node => distance(node.at, at)) else return false
  gap = distance(nearest.at, at)
  gap <= 2.9 and not roots.is_near(branches, at, gap)
}

// The best come first: those along the branch from its tip, and then the rest of the floor. That
// goes outward from the branch's middle, since a crowded tip is close to another branch.
fn places_for(branch: Branch) -> List<Point> {
  along = branch.nodes.reversed().map(node => node.at + plane.heading(node.angle) * 1.4)
  across = floor_width.to_int() else panic("the floor is a few dozen tiles wide")
  grid = List.filled_by(across * across, i => point(F64(i % across), F64(i / across)))
  (along + grid.sorted_by(at => distance(at, along[along.size / 2]))).map(clear_of_edges)
}

fn clear_of_edges(at: Point) -> Point {
  point(at.x.clamp(3.6, floor_width - 3.6), at.y.clamp(1.2, floor_width - 1.2))
}

fn are_apart(a: Point, b: Point) -> Bool { (a.x - b.x).abs() > 7.2 or (a.y - b.y).abs() > 2.2 }
