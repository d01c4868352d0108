// What the page credits a player with, for chalk that's chosen tile by tile.
import test_tabs { css }
import ./courtyard { Courtyard, Plot }
import ./ground { Bed }
import ./player { color_on, credit, crest_of, lift_with, notebook_rows, ringed_tiles, tiles_where }

with test_tabs

fn bare_tiles(yard: Courtyard, count: Size) -> List<Int> {
  tiles_where(yard, bed => bed == :bare)[..count]
}

fn is_over_main_root(bed: Bed) -> Bool { bed is :root(0, _) and bed.is_raised() }

test "chalking everything finds no branch, on the page, in the notebook or in a challenge" {
  set_time_limit(120s)
  yard = Courtyard(Plot { tree: :cypress, number: 3 })
  everything = tiles_where(yard, _ => true)
  tab = lift_with(yard, everything)
  expect everything.size == 1823 and tab.is_visible("More chalk than root")
  expect credit(tab) == ["23", "0 of 9", "None"]
  expect tab.texts(css(".excavation li")) == List<Text>.filled(9, "smudged") + ["too deep"]
  expect tab.count(css(".ring")) == 0
  expect notebook_rows(tab) == ["Cypress 3 23 0 of 9"]
  tab.click("Challenge a friend")
  expect (tab.copied() else "").starts_with("I found 0 of 9 branches")
}

test "it takes more false marks than found tiles to make a scribble" {
  set_time_limit(120s)
  yard = Courtyard(Plot {})
  raised = tiles_where(yard, bed => bed.is_raised())
  expect raised.size == 206
  is_scribble = each(false, true)
  tab = lift_with(yard, raised + bare_tiles(yard, if is_scribble { 207 } else { 206 }))
  expect credit(tab)
    == if is_scribble { ["49", "0 of 5", "None"] } else { ["50", "5 of 5", "1.06 mm"] }
  expect tab.is_visible("More chalk than root") == is_scribble
}

test "chalk over a root that's too deep can save a tracing from being a scribble" {
  set_time_limit(120s)
  yard = Courtyard(Plot {})
  raised = tiles_where(yard, bed => bed.is_raised())
  deep = tiles_where(yard, bed => bed.has_root() and not bed.is_raised())
  tab = lift_with(yard, raised + bare_tiles(yard, 207) + [deep[0]])
  expect credit(tab) == ["50", "5 of 5", "1.06 mm"]
}

test "a scribble smudges only the branches that it covers, and those are drawn in violet" {
  set_time_limit(120s)
  yard = Courtyard(Plot {})
  main_root = tiles_where(yard, is_over_main_root)
  tab = lift_with(yard, main_root + bare_tiles(yard, 98))
  expect main_root.size == 97 and credit(tab) == ["31", "0 of 5", "None"]
  expect tab.texts(css(".excavation li"))
    == ["smudged", "missed", "missed", "missed", "missed", "too deep"]
  smudged = color_on(tab, ".roots", crest_of(yard, 0)[8])
  expect smudged.b > smudged.r + 30 and smudged.r > smudged.g
}

test "a branch whose crest was missed is credited with the highest tile that has chalk" {
  set_time_limit(120s)
  yard = Courtyard(Plot {})
  lower = tiles_where(yard, bed => is_over_main_root(bed) and bed.rise() < 2500)
  tab = lift_with(yard, lower)
  expect lower.size == 83 and credit(tab) == ["40", "1 of 5", "2.49 mm"]
  expect tab.texts(css(".excavation li"))[0] == "✓ 2.49 mm"
  expect ringed_tiles(tab, yard) == [1310]
  expect notebook_rows(tab) == ["Fig 1 40 1 of 5 2.49 mm"]
  tick = color_on(tab, ".marks", yard.slabs[1310].tile.center)
  expect tick.r < 150 < tick.g
}

test "the shallowest bulge and its ring follow the chalk down the faintest branch" {
  set_time_limit(120s)
  yard = Courtyard(Plot {})
  raised = tiles_where(yard, bed => bed.is_raised())
  has_crest = each(false, true)
  tab = lift_with(yard, raised.filter(tile => has_crest or tile is not 1087 | 1119))
  expect credit(tab)
    == if has_crest { ["100", "5 of 5", "1.06 mm"] } else { ["99", "5 of 5", "0.97 mm"] }
  expect ringed_tiles(tab, yard) == [if has_crest { 1087 } else { 1018 }]
}

test "the lower of a branch's two tiles finds it, and is its bulge" {
  set_time_limit(120s)
  tab = lift_with(Courtyard(Plot { tree: :cypress, number: 2 }), [1223])
  expect credit(tab) == ["0", "1 of 9", "0.37 mm"]
}

test "the ring passes over an earlier tile that's just as high, if that one has no chalk" {
  set_time_limit(120s)
  yard = Courtyard(Plot { tree: :cypress, number: 1 })
  expect yard.ground.beds[430] == yard.ground.beds[1054]
  tab = lift_with(yard, tiles_where(yard, bed => bed is :root(6, _)).filter(tile => tile != 430))
  expect ringed_tiles(tab, yard) == [1054]
}

// Fig 1's score and remark, with chalk on just so many of its raised tiles.
fn judgment_of(count: Size) -> Text {
  yard = Courtyard(Plot {})
  tab = lift_with(yard, tiles_where(yard, bed => bed.is_raised())[..count])
  (tab.texts(css(".score strong")) + tab.texts(css(".score h2"))).join(": ")
}

test "each remark goes with its own range of scores" {
  set_time_limit(120s)
  (count, judgment) = each(
    (206, "100: Not a tile out of place"),
    (176, "85: You read it like a map"),
    (175, "84: A keen eye"),
    (145, "70: A keen eye"),
    (144, "69: A sound tracing"),
    (103, "50: A sound tracing"),
    (102, "49: The tree kept some secrets"),
    (3, "1: The tree kept some secrets"),
    (2, "0: The tree kept its secret"),
  )

  expect judgment_of(count) == judgment
}
