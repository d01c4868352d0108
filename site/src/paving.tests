import random
import ./courtyard { Courtyard, Plot }
import ./ground { least_rise }
import ./heave { Heave }
import ./lighting { lamplight, shine, shine_on_part }
import ./mosaic
import ./plane { distance, margin, point }
import ./scenes { Scene }
import ./scoring
import ./slabs { worn }

// This is the fewest pixels that the page ever draws with, and is 16 to a tile.
const test_side = 672

fn lit(laid: [Slab], lamp: Point) -> List<u8> {
  shine(pave(laid, List.filled(laid.size, false), test_side), lamplight(lamp, 1.0))
}

// How many pixels in and around a tile differ by at least 24 of 255 in some color.
fn changed_pixels(before: [u8], after: [u8], center: Point) -> Int {
  (x, y) = ((16.0 * center.x).to_int_clamped(16, 656), (16.0 * center.y).to_int_clamped(16, 656))
  var changed = 0
  for row in y - 16..y + 16 {
    for column in x - 16..x + 16 {
      at = 4 * (row * test_side + column)
      if [0, 1, 2].any(i => (Int(before[at + i]) - Int(after[at + i])).abs() >= 24) { changed += 1 }
    }
  }

  changed
}

fn resting_slabs(scene: Scene) -> List<Slab> {
  var rng = random.new(0)
  mosaic.tiles(scene).map(tile => worn(tile, edit rng))
}

test "a lone, level tile with the least rise that counts still alters the picture" {
  set_time_limit(120s)
  resting = resting_slabs(Scene.all[each(0..Scene.all.size)])
  lamp = each(point(12, 12), point(28, 30))
  var raised = copy resting, centers = List<Point>()
  for i, slab in resting {
    at = slab.tile.center
    if 5.0 < distance(at, lamp) < 12.0 and centers.all(other => distance(at, other) > 3.5) {
      raised[i] = slab.heaved(Heave { rise: least_rise, slope: point(0, 0) })
      centers.push(at)
    }
  }

  (before, after) = (lit(resting, lamp), lit(raised, lamp))
  expect centers.size > 15
  for at in centers { expect changed_pixels(before, after, at) >= 10 }
}

// The floor with the lamp at each of nine places, at the height that it starts with.
fn lit_all_round(laid: [Slab]) -> List<List<u8>> {
  floor = pave(laid, List.filled(laid.size, false), test_side)
  List.filled_by(
    9,
    i => shine(floor, lamplight(point(F64(i % 3), F64(i / 3)) * 14.0 + point(7, 7), 1.0)),
  )
}

// Deals tiles into groups, in each of which they're too far apart to alter each other's pixels.
fn spread_out(tiles: [Int], laid: [Slab]) -> List<List<Int>> {
  var groups = List<List<Int>>()
  for tile in tiles {
    at = laid[tile].tile.center
    room = groups.find_where(group => group.all(it => distance(laid[it].tile.center, at) > 3.5))
    if room is some(index) { groups[index].push(tile) } else { groups.push([tile]) }
  }

  groups
}

// There's a floor for each picture. Cypress 38 and fig 27 had the least visible tiles among the
// first 40 floors of each tree.
test "each tile that can be missed on a real floor alters the picture, whatever lies beside it" {
  set_time_limit(300s)
  yard = Courtyard(
    each(
      Plot { tree: :cypress, number: 25 },
      Plot { tree: :cypress, number: 38 },
      Plot { tree: :fig, number: 27 },
      Plot { tree: :olive, number: 8 },
    )
  )
  resting = resting_slabs(yard.plot.scene())
  verdicts = scoring.verdicts(yard.ground.beds, Set())
  (tiles, rises) = (List.filled_by(verdicts.size, i => i), yard.ground.beds.map(bed => bed.rise()))
  missable = tiles.filter(it => verdicts[it] == :missed)
  centers = resting.map(it => it.tile.center)

  // The floor has the hard cases: a faint tile beside a much bolder one, and a tile at the edge.
  expect missable.any(faint => {
    rises[faint] < 350
      and missable.any(
        it => rises[it] > 2 * rises[faint] and distance(centers[it], centers[faint]) < 1.3
      )
  })

  expect missable.any(it => margin(centers[it]) < 0.6)

  // Each is compared with the same floor in which only that tile has settled back.
  expect tiles.all(it => missable.has(it) or yard.slabs[it] == resting[it])
  real = lit_all_round(yard.slabs)
  for group in spread_out(missable, resting) {
    settled =
      lit_all_round(tiles.map(it => if group.has(it) { resting[it] } else { yard.slabs[it] }))
    for tile in group {
      changes = List.filled_by(9, lamp => changed_pixels(settled[lamp], real[lamp], centers[tile]))
      expect changes.any(it => it >= 40)
    }
  }
}

type Sign = rise | tilt | open_joint

test "a rise, a tilt and an opened joint each show by themselves" {
  set_time_limit(120s)
  resting = resting_slabs(Scene.all[0])
  lamp = point(21, 21)
  sign = each(Sign.rise, Sign.tilt, Sign.open_joint)
  sample = resting.filter(it => 5.0 < distance(it.tile.center, lamp) < 8.0)
  chosen = spread_out(List.filled_by(sample.size, i => i), sample)[0].map(it => sample[it])
  moved = resting.map(slab => {
    if not chosen.has(slab) { return slab }
    uphill = (slab.tile.center - lamp).normalize_or_zero() * 0.03
    heaved = slab.heaved(Heave { rise: 1000, slope: uphill })
    match sign {
      :rise => Slab { ..slab, height: heaved.height }
      :tilt => Slab { ..slab, slope: heaved.slope }
      :open_joint => Slab { ..slab, tile: heaved.tile, cracking: heaved.cracking }
    }
  })

  (before, after) = (lit(resting, lamp), lit(moved, lamp))
  expect chosen.size > 5
  for slab in chosen { expect changed_pixels(before, after, slab.tile.center) >= 10 }
}

// The mean of each square of the floor that's `width` pixels across, in the 14 by 14 at `corner`.
fn mean_greens(pixels: [u8], corner: (Int, Int), width: Int) -> List<Int> {
  List.filled_by(14 * 14, square => {
    (x, y) = (corner.0 + square % 14 * width, corner.1 + square / 14 * width)
    greens = List.filled_by(
      width * width,
      i => Int(pixels[4 * ((y + i / width) * test_side + x + i % width) + 1]),
    )
    greens.sum() / greens.size
  })
}

// The lamp is in view, and then out of it on each side. If the shadows from out of view are left
// out, two of those places give gaps of 30 or more.
test "a closer view has the same light as that part of the whole floor, wherever the lamp is" {
  set_time_limit(120s)
  laid = Courtyard(Plot {}).slabs
  down = List.filled(laid.size, false)
  whole = pave(laid, down, test_side)
  part = pave(laid, down, test_side, seen: Viewport(4.0, point(15, 22), in_frame: point(0, 0)))
  for lamp in [point(20, 27), point(20, 14), point(10, 16), point(31, 27), point(13, 38)] {
    light = lamplight(lamp, 0.6)
    far = mean_greens(shine(whole, light), (15 * 16, 22 * 16), 12)
    near = mean_greens(shine_on_part(part, whole, light), (0, 0), 48)
    gaps = List.filled_by(far.size, i => (far[i] - near[i]).abs())
    expect gaps.all(gap => gap <= 16) and gaps.sum() < 3 * gaps.size
  }
}

// How many pixels along a row differ from the one before by at least 24 of 255 in green.
fn sharp_steps(pixels: [u8], row: Int) -> Int {
  greens = List.filled_by(test_side, column => Int(pixels[4 * (row * test_side + column) + 1]))
  List.filled_by(test_side - 3, i => (greens[i + 2] - greens[i + 1]).abs()).count(it => it >= 24)
}

// A row crosses about ten joints. In enlarged pixels, each side of one would be a gentle slope.
test "the joints are sharp at 4×" {
  laid = Courtyard(Plot {}).slabs
  down = List.filled(laid.size, false)
  part = pave(laid, down, test_side, seen: Viewport(4.0, point(10, 9)))
  pixels = shine_on_part(part, pave(laid, down, test_side), lamplight(point(10, 9), 4.8))
  for row in [100, 300, 500] { expect sharp_steps(pixels, row) >= 14 }
}

test "a root that's too deep shows nothing at 4×" {
  yard = Courtyard(Plot {})
  seen = Viewport(4.0, point(31, 0))
  down = List.filled(yard.slabs.size, false)
  in_view =
    List.filled_by(down.size, i => i).filter(it => seen.shows_any_of(yard.slabs[it].tile.corners))
  expect in_view.any(it => yard.ground.beds[it].has_root())
  expect not in_view.any(it => yard.ground.beds[it].is_raised())
  pictures = [yard.slabs, resting_slabs(yard.plot.scene())].map(laid => {
    part = pave(laid, down, test_side, seen: seen)
    shine_on_part(part, pave(laid, down, test_side), lamplight(point(24, 2), 0.6))
  })

  expect pictures[0] == pictures[1]
}
