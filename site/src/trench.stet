// Which tiles come up, and where each branch's label goes.
import ./courtyard { Courtyard }
import ./findings { Finding }
import ./plane { Point, distance, floor_width, point }
import ./roots { Branch }

// The room that each label is given, in tile widths. style.css sets its real size, at
// `.excavation li`, and the widest, such as "✓ 1.06 mm", is about 6.1 by 1.6 em. That's 4.8 by 1.3
// tiles on a laptop, and 6.9 by 1.9 on a phone 390 pixels wide, where the font is at its least
// size. These allow for the phone. On a screen where a label is larger still, labels can overlap.
const label_width = 7.2
const label_height = 2.2

// A label's middle is at least this far in from the edges, so that all of it is on the floor.
// That's half its width at the sides, and a little over half its height at the top and the bottom.
const side_margin = label_width / 2.0
const end_margin = 1.2

// A label is put this far ahead of a point on its branch, so that one at the tip leaves that in
// view. It's a little over half a label's height too.
const label_lead = 1.4

// A label is within 3 tiles of its branch. This is a little less, for the screen's rounding.
const label_reach = 2.9

// Every tile over a root is lifted, and a few beside them to leave room to look.
pub fn lifted_tiles(yard: Courtyard) -> List<Bool> {
  yard.slabs.map(slab => roots.is_near(yard.branches, slab.tile.center, 1.6))
}

// The middle of the tile where a branch's bulge was measured.
pub fn ring_place(yard: Courtyard, finding: Finding) -> Point? {
  yard.slabs[try finding.peak].tile.center
}

// If earlier labels crowd one out, they give way to its best place, and the placing starts again.
pub fn label_places(branches: [Branch]) -> List<Point> {
  claim result.size == branches.size
  claim every later in 0..result.size {
    every earlier in 0..later { are_apart(result[later], result[earlier]) }
  }

  // Every label is within 3 tiles of its own branch, and no other is nearer.
  claim every i, at in result {
    any own in branches[i].nodes {
      distance(own.at, at) <= 3.0 and every other in branches {
        every node in other.nodes { not (distance(node.at, at) < distance(own.at, at)) }
      }
    }
  }

  var choices = branches.map(places_for)
  loop {
    // This ends, since each round takes a choice away and adds none: `best` was refused only
    // because an earlier label was too close to it, and that label loses the place that it had.
    placed = place_in_turn(branches, choices)
    crowded_out = placed.size
    if crowded_out == branches.size { return placed }
    best = choices[crowded_out].first_where(at => is_beside(at, branches, crowded_out))
      else panic("every floor has room for each label beside its branch")
    for earlier in 0..crowded_out { choices[earlier].retain(at => are_apart(best, at)) }
  }
}

// Each label takes its best place that doesn't touch an earlier one. This stops at one that has
// none.
fn place_in_turn(branches: [Branch], choices: [List<Point>]) -> List<Point> {
  var placed = List<Point>()
  for i in 0..branches.size {
    place = choices[i].first_where(
      at => placed.all(other => are_apart(at, other)) and is_beside(at, branches, i)
    ) else break
    placed.push(place)
  }

  placed
}

// Whether a place is within reach of a branch, with no other branch nearer.
fn is_beside(at: Point, branches: [Branch], index: Size) -> Bool {
  nearest = branches[index].nodes.min_by(node => distance(node.at, at)) else return false
  gap = distance(nearest.at, at)
  gap <= label_reach and not roots.is_near(branches, at, gap)
}

// The best come first: those along the branch from its tip, and then the rest of the floor. That
// goes outward from the branch's middle, since a crowded tip is close to another branch.
fn places_for(branch: Branch) -> List<Point> {
  along = branch.nodes.reversed().map(node => node.at + plane.heading(node.angle) * label_lead)
  across = floor_width.to_int() else panic("the floor is a few dozen tiles wide")
  grid = List.filled_by(across * across, i => point(F64(i % across), F64(i / across)))
  (along + grid.sorted_by(at => distance(at, along[along.size / 2]))).map(clear_of_edges)
}

fn clear_of_edges(at: Point) -> Point {
  point(
    at.x.clamp(side_margin, floor_width - side_margin),
    at.y.clamp(end_margin, floor_width - end_margin),
  )
}

fn are_apart(a: Point, b: Point) -> Bool {
  (a.x - b.x).abs() > label_width or (a.y - b.y).abs() > label_height
}
