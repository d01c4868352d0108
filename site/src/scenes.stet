// The pictures of the sea that the floors show.
import ./plane { Point, heading, point }
import ./shapes { Shape, curve }

// A color of stone or glass, as 0xrrggbb.
pub type Stone = u32

const slate: Stone = 0x4a4f5c
const dove: Stone = 0x8d94a0
const marble: Stone = 0xeee6d2
const sand: Stone = 0xdcc69c
const gold: Stone = 0xe8b244
const coral: Stone = 0xde7a48
const brick: Stone = 0xa84a34
const foam: Stone = 0xcfe6dc
const aqua: Stone = 0x7cc4bc
const teal: Stone = 0x36989e
const azure: Stone = 0x3c7fb4
const lapis: Stone = 0x34589a

// From its edge inward, a shape has one course of each `outline` stone, and then its `fill` stones
// take turns.
pub data Layer { shape: Shape, outline: List<Stone> = [], fill: List<Stone> }

pub fn Layer.stone(self, course: Size) -> Stone {
  @outline.get(course) else @fill[(course - @outline.size) % @fill.size]
}

pub table Scene | title: Str {
  dolphin       | "The Dolphin"
  ship          | "The Grain Ship"
  octopus       | "The Octopus"
  whirlpool     | "The Whirlpool"
}

// The frontmost layer comes first, and the last covers whatever is left.
pub fn Scene.layers(self) -> List<Layer> {
  frame: List<Layer> = [Layer { shape: :border(2.0), fill: [marble, brick] }]
  frame + match self {
    :dolphin => dolphin()
    :ship => ship()
    :octopus => octopus()
    :whirlpool => whirlpool()
  }
}

fn dot(x: F64, y: F64, stone: Stone) -> Layer {
  Layer { shape: :disc(point(x, y), 0.55), fill: [stone] }
}

// Rows of waves from the bottom of the floor up to `top`, each behind the one before.
fn waves(top: F64, count: Size, length: F64) -> List<Layer> {
  List.filled_by(count, i => {
    row = F64(count - 1 - i)
    shape = Shape.swell(top + 4.4 * row, 0.085 * length, length, 0.3 * length * row)
    if i % 2 == 0 {
      Layer { shape, outline: [foam, azure, azure], fill: [lapis] }
    } else {
      Layer { shape, outline: [marble, aqua, teal, teal], fill: [azure] }
    }
  })
}

fn dolphin() -> List<Layer> {
  body = Shape.joined([
    curve([(8, 25, 0.8), (10.5, 18, 1.7), (17, 13, 3.5), (25, 13.5, 3.6), (29.5, 17.5, 2.5)]),
    curve([(30, 18.6, 1.3), (33.8, 22, 0.8)]),
    curve([(20, 11, 2.0), (17.5, 7.6, 1.1), (14.6, 6.6, 0.6)]),
    curve([(8, 24.5, 1.0), (6, 25.5, 1.3), (3.8, 28, 0.6)]),
    curve([(8, 24.5, 1.0), (9.6, 26.6, 1.3), (10.6, 29.6, 0.6)]),
  ])
  figures: List<Layer> = [
    dot(28.6, 16.4, slate),
    Layer { shape: curve([(24, 16.4, 1.2), (22.6, 19.2, 1.0), (20.6, 20.6, 0.6)]), fill: [slate] },
    Layer { shape: body, outline: [slate, dove], fill: [foam] },
    Layer { shape: :disc(point(34, 7.5), 3.5), outline: [brick, coral], fill: [gold] },
  ]
  sky = Layer { shape: :rings(point(34, 7.5)), fill: [marble, sand, sand, marble] }
  figures + waves(20.5, 5, 13.0) + [sky]
}

fn ship() -> List<Layer> {
  hull = Shape.joined([
    :polygon([point(9, 21), point(33, 21), point(29, 27), point(13, 27)]),
    curve([(13, 24.5, 2.2), (8, 22, 1.5), (6, 17.5, 1.0), (7.5, 14.6, 0.9), (9.6, 16, 0.6)]),
    curve([(29, 24.5, 2.2), (33.5, 22, 1.4), (36.5, 17, 0.6)]),
  ])
  sail = Shape.polygon([point(14, 7), point(28, 7), point(30, 12), point(29, 18), point(15, 18)])
  figures: List<Layer> = [
    Layer { shape: curve([(12.5, 6.5, 0.6), (29.5, 6.5, 0.6)]), fill: [brick] },
    Layer { shape: sail, outline: [marble, marble], fill: [coral, marble, gold] },
    Layer { shape: hull, outline: [brick, gold], fill: [coral] },
    Layer { shape: curve([(21.5, 3.6, 0.6), (21.5, 21, 0.6)]), fill: [brick] },
    Layer { shape: :disc(point(35.5, 6.5), 2.5), outline: [foam], fill: [marble] },
  ]
  stars: List<Layer> = [dot(5, 5, gold), dot(9.5, 9.5, gold), dot(4.5, 12, gold), dot(34, 13, gold)]
  sky = Layer { shape: :rings(point(35.5, 6.5)), fill: [azure, lapis, lapis] }
  scallops(24.5, 5) + figures + stars + [sky]
}

// Water as overlapping fans, from the bottom of the floor up to `top`.
fn scallops(top: F64, rows: Size) -> List<Layer> {
  var fans = List<Layer>()
  for row in reverse 0..rows {
    for column in 0..5 {
      center = point(1.0 + 10.0 * F64(column) + 5.0 * F64(row % 2), top + 6.0 + 3.2 * F64(row))
      fans.push(Layer { shape: :disc(center, 6.0), fill: [foam, aqua, teal, azure, lapis, lapis] })
    }
  }

  fans
}

fn octopus() -> List<Layer> {
  arms: List<List<(F64, F64, F64)>> = [
    [(2, 18, 1.4), (8, 18, 1.2), (12, 13, 1.0), (10.5, 7, 0.9), (14.5, 5, 0.7), (16, 8.5, 0.6)],
    [(2, 19, 1.4), (8, 23, 1.2), (14, 23, 1.0), (17, 19, 0.8), (15.5, 16, 0.6)],
    [(2, 20, 1.4), (6, 27, 1.2), (12, 28, 1.0), (16.5, 31, 0.9), (15, 35.5, 0.7), (12.5, 34, 0.6)],
    [
      (1, 20, 1.4), (2.2, 28, 1.1), (2.4, 34, 1.0), (6, 37.5, 0.8), (8.5, 34.5, 0.7),
      (7, 32.5, 0.6),
    ],
  ]
  var parts: List<Shape> = [curve([(21, 10, 5.6), (21, 17, 3.8)])]
  for side in [1.0, -1.0] {
    for arm in arms {
      parts.push(curve(arm.map(((x, y, radius)) => (21.0 + side * x, y, radius))))
    }
  }

  figures: List<Layer> = [
    Layer { shape: :disc(point(18.8, 14.5), 1.55), outline: [marble], fill: [slate] },
    Layer { shape: :disc(point(23.2, 14.5), 1.55), outline: [marble], fill: [slate] },
    Layer { shape: :joined(parts), outline: [coral, brick], fill: [coral, gold] },
  ]
  water = Layer {
    shape: :swell(-3.0, 1.2, 19.0, 21.0),
    fill: [lapis, azure, teal, aqua, teal, azure],
  }

  figures + [water]
}

fn whirlpool() -> List<Layer> {
  eye = point(21, 21)
  water = Layer { shape: :rings(eye), fill: [lapis, lapis, azure, teal, aqua, foam, azure] }
  fish(eye, -1.7, coral) + fish(eye, 0.4, gold) + fish(eye, 2.5, marble) + [water]
}

// A fish that swims clockwise around a point.
fn fish(around: Point, angle: F64, scales: Stone) -> List<Layer> {
  outward = heading(angle)
  middle = around + outward * 11.0
  ahead = outward.perpendicular()
  (tail, nose, eye) = (middle - ahead * 5.5, middle + ahead * 7.0, middle + ahead * 4.4)
  body = curve([(tail.x, tail.y, 0.9), (middle.x, middle.y, 4.8), (nose.x, nose.y, 0.9)])
  fin_end = tail - ahead * 3.6
  fin = Shape.polygon([tail + ahead * 1.4, fin_end - outward * 4.0, fin_end + outward * 4.0])
  [
    dot(eye.x, eye.y, slate),
    Layer { shape: :joined([body, fin]), outline: [brick], fill: [scales, scales, sand] },
  ]
}
