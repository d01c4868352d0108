// Grows a tree's roots in from the edge of the floor.
import math { pi }
import random { Rng }
import ./chance { within, wobble }
import ./plane { Point, distance, ease, floor_middle, floor_width, heading, margin }

// The tree sets the difficulty. Its main root pushes the floor up by `boldest` micrometers, and its
// last branch by `faintest`. `diving` is the chance that a branch goes deep for a stretch.
pub table Tree | label: Str | branches: Int | boldest: F64 | faintest: F64 | diving: F64 {
  fig          | "Fig"      | 5             | 3200.0       | 1200.0        | 0.0
  olive        | "Olive"    | 7             | 1900.0       | 700.0         | 0.4
  cypress      | "Cypress"  | 9             | 1200.0       | 480.0         | 0.6
}

// One place along a branch. `push` is how far it would lift a tile that lay right over it.
pub data Node { at: Point, angle: F64, radius: F64, push: F64 }

pub data Branch { nodes: List<Node> }

const stride = 0.3
const shortest_branch = 8.0

// A shorter branch that dived might have nothing left to show.
const shortest_to_dive = 12.0

// Branches keep this far apart, so that their bulges can be told from each other.
const elbow_room = 3.6

// The first branch is the main root, and each of the others forks from an earlier one. If there's
// room, the tree's own number of them is followed by one that runs too deep to show.
pub fn grow(tree: Tree, edit rng: Rng) -> List<Branch> {
  var branches: List<Branch> = [main_root(tree, edit rng)]
  for _ in 0..300 {
    if branches.size > tree.branches { break }
    age = F64(branches.size) / F64(tree.branches - 1)
    push = if age > 1.0 { 180.0 } else { tree.boldest * (tree.faintest / tree.boldest).pow(age) }
    start = Node { ..fork(branches, edit rng), push }
    path = wander(start, within(edit rng, 18.0, 28.0) - 7.0 * age, branches, edit rng)
    length = F64(path.size) * stride
    if length < shortest_branch { continue }
    dives = length >= shortest_to_dive and rng.chance(tree.diving)
    branches.push(shape(path, dives, edit rng))
  }

  branches
}

// Where the main root comes in under the floor's edge.
pub fn entry(branches: [Branch]) -> Point { branches[0].nodes[0].at }

fn main_root(tree: Tree, edit rng: Rng) -> Branch {
  outward = heading(F64(rng.below(4)) * pi / 2.0)
  at = floor_middle
    + outward * (floor_width / 2.0)
    + outward.perpendicular() * wobble(edit rng, 11.0)
  inward = floor_middle - at
  start = Node { at, angle: inward.y.atan2(inward.x), radius: 0.85, push: tree.boldest }
  shape(wander(start, 40.0, [], edit rng), false, edit rng)
}

fn fork(branches: [Branch], edit rng: Rng) -> Node {
  // The lesser of two draws favors the older branches.
  nodes = branches[min(rng.below(branches.size), rng.below(branches.size))].nodes
  parent = nodes[nodes.size * rng.between(12, 75) / 100]
  side = if rng.chance(0.5) { 1.0 } else { -1.0 }
  angle = parent.angle + side * within(edit rng, 0.7, 1.15)
  Node { ..parent, angle, radius: max(parent.radius * 0.78, 0.36) }
}

// Follows a meandering line for `length`, or until it nears the edge or another branch.
fn wander(start: Node, length: F64, others: [Branch], edit rng: Rng) -> List<Node> {
  var path: List<Node> = [start]
  var node = start, turning = 0.0, gone = 0.0
  while gone < length {
    turning = 0.86 * turning + wobble(edit rng, 0.04) + 0.012 * (start.angle - node.angle)
    node.angle += turning
    node.at += heading(node.angle) * stride
    gone += stride
    if margin(node.at) < min(2.0, 0.2 * gone) { break }
    if is_near(others, node.at, min(elbow_room, 0.5 * gone)) { break }
    path.push(node)
  }

  path
}

pub fn is_near(branches: [Branch], at: Point, gap: F64) -> Bool {
  branches.any(branch => branch.nodes.any(node => distance(node.at, at) < gap))
}

// Tapers a path toward its tip, and lets it rise and sink along the way. It starts low, so that
// its crest is clear of the fork.
fn shape(take path: List<Node>, dives: Bool, edit rng: Rng) -> Branch {
  length = F64(path.size) * stride
  phase = within(edit rng, 0.0, 2.0 * pi)
  dive_at = length * within(edit rng, 0.35, 0.55)
  for i in 0..path.size {
    gone = F64(i) * stride
    swell = 0.88 + 0.12 * (phase + 0.6 * gone).sin()
    tip = ease(length + 1.0, length - 3.0, gone)
    neck = 0.7 + 0.3 * ease(1.0, 4.0, gone)
    dive = if dives { 0.06 + 0.94 * ease(1.2, 3.0, (gone - dive_at).abs()) } else { 1.0 }
    path[i].push *= swell * neck * tip * dive * (1.0 - 0.2 * gone / length)
    path[i].radius *= (1.0 - 0.55 * gone / length) * (0.3 + 0.7 * tip)
  }

  Branch { nodes: path }
}
