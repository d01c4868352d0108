// The pictures of the sea that the floors show.
import ./plane { point }
import ./shapes { Shape, curve }

// A color of stone or glass, as 0xrrggbb.
pub type Stone = u32

const slate: Stone = 0x4a4f5c
const dove: Stone = 0x8d94a0
const marble: Stone = 0xeee6d2
const sand: Stone = 0xdcc69c
const gold: Stone = 0xe8b244
const coral: Stone = 0xde7a48
const brick: Stone = 0xa84a34
const foam: Stone = 0xcfe6dc
const aqua: Stone = 0x7cc4bc
const teal: Stone = 0x36989e
const azure: Stone = 0x3c7fb4
const lapis: Stone = 0x34589a

// From its edge inward, a shape has one course of each `outline` stone, and then its `fill` stones
// take turns.
pub data Layer { shape: Shape, outline: List<Stone> = [], fill: List<Stone> }

pub fn Layer.stone(self, course: Size) -> Stone {
  @outline.get(course) else @fill[(course - @outline.size) % @fill.size]
}

pub table Scene | title: Str {
  dolphin       | "The Dolphin"
}

// The frontmost layer comes first, and the last covers whatever is left.
pub fn Scene.layers(self) -> List<Layer> {
  frame: List<Layer> = [Layer { shape: :border(2.0), fill: [marble, brick] }]
  frame + match self {
    :dolphin => dolphin()
  }
}

fn dot(x: F64, y: F64, stone: Stone) -> Layer {
  Layer { shape: :disc(point(x, y), 0.55), fill: [stone] }
}

// Rows of waves from the bottom of the floor up to `top`, each behind the one before.
fn waves(top: F64, count: Size, length: F64) -> List<Layer> {
  List.filled_by(count, i => {
    row = F64(count - 1 - i)
    shape = Shape.swell(top + 4.4 * row, 0.085 * length, length, 0.3 * length * row)
    if i % 2 == 0 {
      Layer { shape, outline: [foam, azure, azure], fill: [lapis] }
    } else {
      Layer { shape, outline: [marble, aqua, teal, teal], fill: [azure] }
    }
  })
}

fn dolphin() -> List<Layer> {
  body = Shape.joined([
    curve([(8, 25, 0.8), (10.5, 18, 1.7), (17, 13, 3.5), (25, 13.5, 3.6), (29.5, 17.5, 2.5)]),
    curve([(30, 18.6, 1.3), (33.8, 22, 0.8)]),
    curve([(20, 11, 2.0), (17.5, 7.6, 1.1), (14.6, 6.6, 0.6)]),
    curve([(8, 24.5, 1.0), (6, 25.5, 1.3), (3.8, 28, 0.6)]),
    curve([(8, 24.5, 1.0), (9.6, 26.6, 1.3), (10.6, 29.6, 0.6)]),
  ])
  figures: List<Layer> = [
    dot(28.6, 16.4, slate),
    Layer { shape: curve([(24, 16.4, 1.2), (22.6, 19.2, 1.0), (20.6, 20.6, 0.6)]), fill: [slate] },
    Layer { shape: body, outline: [slate, dove], fill: [foam] },
    Layer { shape: :disc(point(34, 7.5), 3.5), outline: [brick, coral], fill: [gold] },
  ]
  sky = Layer { shape: :rings(point(34, 7.5)), fill: [marble, sand, sand, marble] }
  figures + waves(20.5, 5, 13.0) + [sky]
}
