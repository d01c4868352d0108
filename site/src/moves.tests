import test_tabs { css, wait }
import ./courtyard { Courtyard }
import ./plane { point }
import ./player {
  chalk_count, color_on, drag_along, open_floor, shows_mark, tile_middle, trace_and_lift,
}

with test_tabs

test "the next floor has a new picture, no chalk and nothing to undo" {
  tab = trace_and_lift([[point(5, 5), point(15, 5)]])
  tab.click("Next floor")
  wait(50ms)
  yard = Courtyard(Plot { number: 2 })
  night_sky = color_on(tab, ".tiles", tile_middle(yard, point(8, 6)))
  expect tab.is_visible("Floor 2 · The Grain Ship") and night_sky.b > night_sky.r + 25
  expect chalk_count(tab) == 0 and tab.is_disabled("Undo")
  expect not shows_mark(tab, yard, point(10, 5))
}

test "another tree has other roots, and the first one's chalk waits for the player" {
  tab = open_floor()
  tab.click("Chalk")
  drag_along(tab, [point(5, 5), point(15, 5)])
  chalked = chalk_count(tab)
  tab.click("Olive subtle")
  tab.click("Lift the tiles")
  tab.click("Lift them")
  expect tab.is_visible("0 of 7")
  tab.click("Fig bold")
  expect chalk_count(tab) == chalked
}

test "a double click on Lift doesn't skip past the result" {
  tab = open_floor()
  tab.click("Chalk")
  drag_along(tab, [point(5, 5)])
  tab.point_at("Lift the tiles", 300.0, 20.0)
  tab.double_click("Lift the tiles")
  wait(50ms)
  expect tab.is_visible("Floor 1 · The Dolphin") and tab.is_visible("Next floor")
}
