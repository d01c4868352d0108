// Models the soil and the roots that show where tiles have been lifted.
import random
import shading { Rgb, noise, rgb }
import ./chance { within, wobble }
import ./ground { least_rise }
import ./plane { Point, ease, heading, point, share_along }
import ./roots { Branch, Node }
import ./surface { Spot, Surface }

const loam = rgb(0.075, 0.045, 0.028)
const soil_level: F32 = -0.55

pub fn soil(at: Point) -> Spot {
  clods = noise(at.to_f32() * 2.3)
  crumbs = noise(at.to_f32() * 7.7)
  Spot { height: soil_level - 0.09 * clods - 0.05 * crumbs, color: loam * (0.6 + 0.7 * crumbs) }
}

// A root stays below the level of the floor, so it's hidden wherever the tiles are still down.
pub fn add_root(edit floor: Surface, branch: Branch, bark: Rgb) {
  var rng = random.new(branch.nodes.size)
  for i in 1..branch.nodes.size {
    node = branch.nodes[i]

    // Soil still clings to a stretch that ran deep.
    color = loam.mix(bark, F32(0.25 + 0.75 * ease(0.0, 1.5 * F64(least_rise), node.push)))
    add_stretch(edit floor, branch.nodes[i - 1], node, color)
    if rng.chance(0.3) { add_hair(edit floor, node, color, edit rng) }
  }
}

fn add_hair(edit floor: Surface, from: Node, color: Rgb, edit rng: random.Rng) {
  turn = within(edit rng, 0.6, 1.2) * (if rng.chance(0.5) { 1.0 } else { -1.0 })
  var node = Node { ..from, angle: from.angle + turn, radius: 0.12 }
  for _ in 0..rng.between(4, 9) {
    angle = node.angle + wobble(edit rng, 0.45)
    next = Node { ..node, at: node.at + heading(angle) * 0.25, angle, radius: node.radius * 0.88 }
    add_stretch(edit floor, node, next, color * 0.7)
    node = next
  }
}

fn add_stretch(edit floor: Surface, from: Node, to: Node, color: Rgb) {
  along = heading(to.angle)
  floor.paint(to.at, to.radius + 0.55, (_, at, height_there) => {
    share = share_along(at, from.at, to.at)
    gnarl = 0.8 + 0.4 * F64(noise(at.to_f32() * 1.1))
    radius = (from.radius + (to.radius - from.radius) * share) * gnarl
    offset = at - from.at.mix(to.at, share)
    if offset.length() >= radius { return none }
    grain = noise(point(7.0 * along.cross(offset), 1.1 * (at.x + 0.6 * at.y)).to_f32())
    height = soil_level + F32(0.55 * (radius * radius - offset.length_squared()).sqrt())
    if height <= height_there { return none }
    flecks = noise(at.to_f32() * 6.3)
    Spot { height, color: color * ((0.45 + 0.9 * grain) * (0.7 + 0.5 * flecks)), gloss: 0.03 }
  })
}
