// An address is the same puzzle for everyone, and saved chalk names tiles by their position. So the
// figures here are those of the floors as they were first published. If one of these tests fails,
// people's links and notebooks have been broken: undo the change, and don't update the figure.
import crc { crc32 }
import test_tabs { css, open_blank_tab }
import ./courtyard { Courtyard, Plot }
import ./ground { Bed }
import ./mosaic
import ./plane { Point }
import ./roots { Tree }

fn checksum(lines: [Text]) -> u32 { crc32(0, lines.join("\n")) }

fn place(at: Point) -> Text { "{at.x.to_fixed(4)},{at.y.to_fixed(4)}" }

// The picture's name, how many tiles it has, and the place, shape and stone of each in order.
fn laying_of(number: courtyard.FloorNumber) -> (Text, Int, u32) {
  scene = Plot { number }.scene()
  tiles = mosaic.tiles(scene)
  lines = tiles.map(it => "{place(it.center)} {it.corners.map(place).join(" ")} {it.stone}")
  (scene.title, tiles.size, checksum(lines))
}

test laying_of {
  1    => ("The Dolphin", 1834, 883868105)
  2    => ("The Grain Ship", 1807, 2320876281)
  3    => ("The Octopus", 1823, 2736496325)
  4    => ("The Whirlpool", 1796, 1005662156)
  5    => ("The Dolphin", 1834, 883868105)
  9999 => ("The Octopus", 1823, 2736496325)
}

fn describe(bed: Bed) -> Text {
  if bed is :root(branch, push) { "{branch} {push}" } else { "bare" }
}

// How many branches and raised tiles a floor has, and what lies under each tile in order.
fn roots_of(tree: Tree, number: courtyard.FloorNumber) -> (Int, Int, u32) {
  yard = Courtyard(Plot { tree, number })
  beds = yard.ground.beds
  (yard.branches.size, beds.count(bed => bed.is_raised()), checksum(beds.map(describe)))
}

test roots_of {
  :fig, 1        => (6, 206, 4138783530)
  :fig, 2        => (6, 222, 140774504)
  :fig, 3        => (6, 234, 3018341083)
  :fig, 4        => (6, 244, 3851797391)
  :fig, 257      => (6, 213, 3827682741)
  :fig, 9999     => (6, 225, 66677818)
  :olive, 1      => (8, 251, 3366707998)
  :olive, 2      => (8, 238, 4230645708)
  :olive, 3      => (8, 235, 3633133704)
  :olive, 12     => (8, 238, 3036433518)
  :olive, 257    => (8, 258, 4272400464)
  :olive, 9999   => (8, 234, 3018548853)
  :cypress, 1    => (10, 223, 1184236670)
  :cypress, 2    => (10, 241, 3329661836)
  :cypress, 3    => (10, 240, 3301616342)
  :cypress, 4    => (10, 238, 3234921840)
  :cypress, 257  => (10, 251, 689887853)
  :cypress, 9999 => (10, 261, 1490094096)
}

const every_other: List<Int> = List.filled_by(890, i => 2 * i)

// Opens a floor by its address, with a notebook as the first release wrote it in which these
// tiles of that floor are chalked. It gives the figures that the page shows once they're lifted.
fn figures_shown(tree: Str, number: Int, tiles: [Int] = every_other) -> List<Text> {
  chalked = tiles.map(it => "{it}").join(",")
  entry = `{"plot":{"tree":"TREE","number":NUMBER},"chalked":[CHALKED]}`
    .replace("TREE", tree)
    .replace("NUMBER", "{number}")
    .replace("CHALKED", chalked)
  tab = open_blank_tab()
  tab.store(:local, "notebook", `{"latest":{"tree":"fig","number":1},"entries":[` + entry + "]}")
  tab.visit("/?tree={tree}&floor={number}")
  tab.click("Lift the tiles")
  figures = tab.texts(css(".discoveries dd")) + tab.texts(css(".tally dd"))
  tab.close()
  figures
}

test "in a browser, old chalk at an old address scores what it always did" with test_tabs {
  set_time_limit(120s)
  expect figures_shown("fig", 257) == ["0 of 5", "None", "131", "110", "759", "834"]
  expect figures_shown("olive", 12) == ["0 of 7", "None", "168", "118", "722", "788"]
  expect figures_shown("cypress", 9999) == ["0 of 9", "None", "202", "132", "688", "801"]
}

// The chalk above is a scribble, which hides the branches. So this leaves it off the bare floor.
fn discoveries_shown(plot: Plot) -> List<Text> {
  beds = Courtyard(plot).ground.beds
  figures_shown(plot.tree.name, plot.number, every_other.filter(it => beds[it] != :bare))[..2]
}

test "in a browser, old chalk at an old address lies on the branches that it always did"
    with test_tabs {
  set_time_limit(120s)
  expect discoveries_shown(Plot { tree: :fig, number: 257 }) == ["2 of 5", "1.00 mm"]
  expect discoveries_shown(Plot { tree: :olive, number: 12 }) == ["4 of 7", "0.57 mm"]
  expect discoveries_shown(Plot { tree: :cypress, number: 9999 }) == ["4 of 9", "0.35 mm"]
}
