import random
import ./ground { least_rise }
import ./heave { Heave }
import ./lighting { lamplight, shine }
import ./mosaic
import ./plane { distance, point }
import ./scenes { Scene }
import ./slabs { worn }

// This is the fewest pixels that the page ever draws with, and is 16 to a tile.
const test_side = 672

fn lit(laid: [Slab], lamp: Point) -> List<u8> {
  shine(pave(laid, List.filled(laid.size, false), test_side), lamplight(lamp, 1.0))
}

// How many pixels in and around a tile differ by at least 24 of 255 in some color.
fn changed_pixels(before: [u8], after: [u8], center: Point) -> Int {
  (x, y) = ((16.0 * center.x).to_int_clamped(16, 656), (16.0 * center.y).to_int_clamped(16, 656))
  var changed = 0
  for row in y - 16..y + 16 {
    for column in x - 16..x + 16 {
      at = 4 * (row * test_side + column)
      if [0, 1, 2].any(i => (Int(before[at + i]) - Int(after[at + i])).abs() >= 24) { changed += 1 }
    }
  }

  changed
}

test "a lone, level tile with the least rise that counts still alters the picture" {
  set_time_limit(120s)
  var rng = random.new(0)
  resting = mosaic.tiles(Scene.all[each(0..Scene.all.size)]).map(tile => worn(tile, edit rng))
  lamp = each(point(12, 12), point(28, 30))
  var raised = copy resting, centers = List<Point>()
  for i, slab in resting {
    at = slab.tile.center
    if 5.0 < distance(at, lamp) < 12.0 and centers.all(other => distance(at, other) > 3.5) {
      raised[i] = slab.heaved(Heave { rise: least_rise, slope: point(0, 0) })
      centers.push(at)
    }
  }

  (before, after) = (lit(resting, lamp), lit(raised, lamp))
  expect centers.size > 15
  for at in centers { expect changed_pixels(before, after, at) >= 10 }
}
