// How the roots move the tiles that lie over them.
import ./ground { Bed }
import ./plane { Point, point }
import ./roots { Branch, Node }

// A tile is 25 mm wide.
pub const micrometers_per_unit = 25_000.0

// The earth spreads a root's push past its sides, to about the width of one stroke of chalk.
fn push_from(node: Node, at: Point) -> F64 {
  reach = 1.0 + node.radius / 2.0
  node.push * (1.0 - (at - node.at).length_squared() / (reach * reach))
}

// The branch that pushes hardest at a point, and its push. It's none if no root reaches there.
fn hardest_push(branches: [Branch], at: Point) -> (Size, F64)? {
  var owner: Size? = none, hardest = 0.0
  for index, branch in branches {
    for node in branch.nodes {
      push = push_from(node, at)
      if push > hardest { (owner, hardest) = (index, push) }
    }
  }

  (try owner, hardest)
}

pub fn bed_at(branches: [Branch], at: Point) -> Bed {
  claim if result is :root(branch, _) { branch < branches.size }

  (branch, push) = hardest_push(branches, at) else return :bare
  :root(branch, push.to_int_clamped(0, 1_000_000))
}

fn height_at(branches: [Branch], at: Point) -> F64 {
  (_, push) = hardest_push(branches, at) else return 0.0
  push / micrometers_per_unit
}

// `rise` is in micrometers, and `slope` points uphill.
pub data Heave { rise: Size, slope: Point }

// This is all that the picture of the floor is told about the roots.
pub fn heave(bed: Bed, branches: [Branch], at: Point) -> Heave? {
  claim (result is not none) == bed.is_raised()
  claim if result is some(moved) { moved.rise == bed.rise() }

  if not bed.is_raised() { return none }
  (across, down) = (point(0.5, 0.0), point(0.0, 0.5))
  slope = point(
    height_at(branches, at + across) - height_at(branches, at - across),
    height_at(branches, at + down) - height_at(branches, at - down),
  )
  Heave { rise: bed.rise(), slope }
}
