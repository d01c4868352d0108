import test_tabs { css }
import ./courtyard { Courtyard, Plot }
import ./plane { Point, distance_to_segment, point }
import ./player {
  color_on, credit, crest_of, drag_along, lift_unchalked, lift_with, open_floor, point_to,
  shows_mark, tiles_where, trace_and_lift,
}

with test_tabs

// The centers of the tiles in each class, worked out from the brief and not by the page's rules.
data Classes { found: List<Point> = [], missed: List<Point> = [], wrong: List<Point> = [] }

fn classes(yard: Courtyard, paths: [List<Point>]) -> Classes {
  var sorted = Classes {}
  for i, slab in yard.slabs {
    at = slab.tile.center
    is_chalked = paths.any(path => is_beside(path, at))
    match yard.ground.beds[i] {
      :bare if is_chalked => sorted.wrong.push(at)
      :root(_, _) if is_chalked => sorted.found.push(at)
      :root(_, push) if push >= 300 => sorted.missed.push(at)
      else => continue
    }
  }

  sorted
}

fn is_beside(path: [Point], at: Point) -> Bool {
  for i in 1..path.size {
    if distance_to_segment(at, path[i - 1], path[i]) < 1.1 { return true }
  }

  false
}

fn crest_height(yard: Courtyard, branch: Size) -> Int {
  yard.ground.beds
      .map(bed => if bed is :root(owner, push) and owner == branch { push } else { 0 })
      .max()
    else 0
}

test "two branches and a stray line are counted, scored and marked on the floor" {
  yard = Courtyard(Plot {})
  paths: List<List<Point>> = [crest_of(yard, 0), crest_of(yard, 2), [point(3, 1), point(12, 1)]]
  tab = trace_and_lift(paths)
  Classes { found, missed, wrong } = classes(yard, paths)
  judged = found.size + missed.size + wrong.size
  counts = [found.size, missed.size, wrong.size, yard.slabs.size - judged]
  expect tab.texts(css(".tally dd")) == counts.map(it => it.with_commas())
  expect tab.texts(css(".score strong")) == ["{100 * found.size / judged}"]
  expect tab.texts(css(".discoveries dd")) == ["2 of 5", in_millimeters(crest_height(yard, 2))]

  expect not shows_mark(tab, yard, point(40, 40))
  green = color_on(tab, ".marks", found[0])
  yellow = color_on(tab, ".marks", missed[0])
  red = color_on(tab, ".marks", wrong[0])
  expect green.r < 150 < green.g
  expect yellow.b < 150 < min(yellow.r, yellow.g)
  expect red.g < 150 < red.r
}

test "chalking the whole floor scores only the roots' share of it" {
  set_time_limit(180s)
  yard = Courtyard(Plot {})
  scribble =
    List.filled_by(56, i => point(if i % 4 is 0 | 3 { 0.2 } else { 41.8 }, 0.75 + 1.5 * F64(i / 2)))
  tab = trace_and_lift([scribble])
  rooted = yard.ground.beds.count(bed => bed != :bare)
  expect tab.texts(css(".tally dd"))
    == ["{rooted}", "0", (yard.slabs.size - rooted).with_commas(), "0"]
  expect tab.texts(css(".score strong")) == ["{100 * rooted / yard.slabs.size}"]
  expect tab.is_visible("More chalk than root")
}

test "following every root finds every branch" {
  yard = Courtyard(Plot {})
  tab = trace_and_lift(List.filled_by(5, branch => crest_of(yard, branch)))
  expect tab.is_visible("You read it like a map") and tab.is_visible("5 of 5")
}

test "lifting with no chalk asks first, and then finds nothing" {
  tab = trace_and_lift([])
  tab.click("Keep looking")
  expect tab.is_visible("0 tiles chalked")
  lift_unchalked(tab)
  expect credit(tab) == ["0", "0 of 5", "None"]
}

test "once the tiles are up, no stroke changes the result, even one that was under way" {
  tab = open_floor()
  tab.click("Chalk")
  point_to(tab, point(5, 5))
  tab.pointer_down()
  tab.press_in("Lift the tiles", "enter")
  counts = tab.texts(css(".tally dd"))
  point_to(tab, point(30, 30))
  tab.pointer_up()
  tab.click("Your tracing")
  drag_along(tab, [point(5, 20), point(30, 20)])
  expect counts.size == 4 and tab.texts(css(".tally dd")) == counts
}

test "the legend explains each look that a branch can have" {
  set_time_limit(120s)
  tab = lift_with(Courtyard(Plot {}), [0])
  legend = tab.texts(css(".small-print"))[0]
  for look in ["Pale: found", "Violet: smudged", "Copper: missed", "Gray: too deep"] {
    expect legend.contains(look)
  }
}

test "each look in the legend has a swatch of the color that such a branch is drawn in" {
  set_time_limit(120s)
  yard = Courtyard(Plot {})
  (row, branch, is_scribble) = each((1, 0, false), (2, 0, true), (3, 1, false), (4, 5, false))
  tab = lift_with(yard, tiles_where(yard, bed => is_scribble or bed is :root(0, _)))
  fill = tab.attribute(css(".looks li:nth-child({row}) rect"), "fill") else panic("it has no fill")
  shown = fill.replace("rgb(", "").replace(")", "").split(' ').list().filter_map(it => it.to_int())
  bark = color_on(tab, ".roots", crest_of(yard, branch)[if branch == 0 { 8 } else { 6 }])
  for i, level in [bark.r, bark.g, bark.b] { expect (level - shown[i]).abs() < 15 }

  expect tab.bounding_boxes(css(".looks rect")).all(box => box.width > 12.0 and box.height > 8.0)
}
