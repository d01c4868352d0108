// Cuts each tile of a scene to fit between its neighbors.
import random { Rng }
import ./chance { within, wobble }
import ./crowd { Crowd }
import ./laying { Seat }
import ./plane { Point, floor_middle, floor_width, heading, point }
import ./scenes { Scene, Stone }

// The corners go clockwise, and make a convex shape.
pub data Tile { center: Point, corners: List<Point>, stone: Stone }

const half_joint = 0.038
const half_uncut = 0.9

// A scene is always laid in the same way.
pub fn tiles(scene: Scene) -> List<Tile> {
  var rng = random.new(Int(scene))
  seats = laying.lay(scene.layers(), edit rng)
  var crowd = Crowd()
  for seat in seats { crowd.add(seat.at) }

  List.filled_by(seats.size, index => {
    others = crowd.near(seats[index].at, 3.0 * half_uncut).filter(other => other != index)
    cut(seats[index], others.map(other => seats[other]), edit rng)
  })
}

fn cut(seat: Seat, neighbors: [Seat], edit rng: Rng) -> Tile {
  var corners = axes(seat.along).map(axis => seat.at + (axis + axis.perpendicular()) * half_uncut)
  for outward in axes(point(1, 0)) {
    corners = trim(corners, floor_middle + outward * (floor_width / 2.0 - half_joint), outward)
  }

  for neighbor in neighbors {
    (middle, outward) = joint(seat, neighbor)

    // The tiles are cut by hand, so no two joints are quite alike.
    edge = middle - outward * (half_joint * within(edit rng, 0.8, 1.2))
    corners = trim(corners, edge, outward.rotate(heading(wobble(edit rng, 0.02))))
  }

  Tile { center: seat.at, corners, stone: seat.stone }
}

fn axes(along: Point) -> List<Point> {
  [along, along.perpendicular(), along * -1.0, along.perpendicular() * -1.0]
}

// A point on the joint between two tiles, and the direction across it from the first. It's the same
// line from either side, which is what keeps tiles from overlapping.
fn joint(from: Seat, to: Seat) -> (Point, Point) {
  gap = to.at - from.at
  if from.layer == to.layer {
    across = facing(from.along, gap) + facing(to.along, gap)
    return (from.at.mix(to.at, 0.5), across.normalize_or_zero())
  }

  // The tile that's in front keeps its straight side, so that a figure has a clean outline.
  (front, way) = if from.layer < to.layer { (from, 1.0) } else { (to, -1.0) }
  outward = facing(front.along, gap)
  (front.at + outward * (way * min(0.5, 0.6 * gap.dot(outward))), outward)
}

// The direction of whichever side of a tile best faces `toward`.
fn facing(along: Point, toward: Point) -> Point {
  axis = if along.dot(toward).abs() >= along.cross(toward).abs() {
    along
  } else {
    along.perpendicular()
  }

  axis * axis.dot(toward).sign()
}

// Cuts off what lies beyond the line through `edge`.
fn trim(corners: [Point], edge: Point, outward: Point) -> List<Point> {
  var kept = List<Point>()
  for i, corner in corners {
    next = corners[(i + 1) % corners.size]
    (beyond, next_beyond) = ((corner - edge).dot(outward), (next - edge).dot(outward))
    if beyond <= 0.0 { kept.push(corner) }
    if beyond * next_beyond < 0.0 { kept.push(corner.mix(next, beyond / (beyond - next_beyond))) }
  }

  kept
}
