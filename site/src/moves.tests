import test_tabs { BrowserTab, css, wait }
import ./courtyard { Courtyard }
import ./plane { point }
import ./player {
  chalk_count, click_zoom, color_on, drag_along, exact_lamp_place, lamp_place, lift_unchalked,
  notebook_rows, open_floor, remove_row, shows_mark, tap_chalk, tile_middle, trace_and_lift,
  view_edges,
}

with test_tabs

test "the next floor has a new picture, no chalk and nothing to undo" {
  tab = trace_and_lift([[point(5, 5), point(15, 5)]])
  tab.click("Next floor")
  wait(50ms)
  yard = Courtyard(Plot { number: 2 })
  night_sky = color_on(tab, ".tiles", tile_middle(yard, point(8, 6)))
  expect tab.is_visible("Floor 2 · The Grain Ship") and night_sky.b > night_sky.r + 25
  expect chalk_count(tab) == 0 and tab.is_disabled("Undo")
  expect not shows_mark(tab, yard, point(10, 5))
}

test "another tree has other roots, and the first one's chalk waits for the player" {
  tab = open_floor()
  tab.click("Chalk")
  drag_along(tab, [point(5, 5), point(15, 5)])
  chalked = chalk_count(tab)
  tab.click("Olive subtle")
  lift_unchalked(tab)
  expect tab.is_visible("0 of 7")
  tab.click("Fig bold")
  expect chalk_count(tab) == chalked
}

test "a double click on Lift doesn't skip past the result" {
  tab = open_floor()
  tab.click("Chalk")
  drag_along(tab, [point(5, 5)])
  tab.point_at("Lift the tiles", 300.0, 20.0)
  tab.double_click("Lift the tiles")
  wait(50ms)
  expect tab.is_visible("Floor 1 · The Dolphin") and tab.is_visible("Next floor")
}

test "skipping the last floor goes round to the first, and passes over one that lost its row" {
  set_time_limit(120s)
  tab = open_floor("/?tree=olive&floor=1")
  lift_unchalked(tab)
  tab.click("Notebook")
  remove_row(tab, "Olive 1")
  tab.visit("/?tree=olive&floor=9999")
  tab.click("Skip this floor")
  expect tab.is_visible("Floor 2 · The Grain Ship") and tab.address() == "/?tree=olive&floor=2"
  expect notebook_rows(tab) == []
}

fn is_holding(tab: BrowserTab, tool: Str) -> Bool { tab.attribute(tool, "aria-pressed") == "true" }

test "on the floor that's shown, its tree changes nothing, and its row changes only the view" {
  set_time_limit(120s)
  tab = open_floor()
  drag_along(tab, [point(30, 30)])
  tap_chalk(tab, point(35, 5))
  click_zoom(tab, "Zoom in", 1)
  tab.click("Fig bold")
  expect view_edges(tab) == [10.5, 31.5, 10.5, 31.5]
  for button in ["Notebook", "Fig 1"] { tab.click(button) }

  expect view_edges(tab) == [0.0, 42.0, 0.0, 42.0] and lamp_place(tab) == point(30, 30)
  expect is_holding(tab, "Chalk") and chalk_count(tab) == 3
  tab.click("Undo")
  expect chalk_count(tab) == 0
}

test "a new floor puts the lamp in hand at a new place, and only a reload resets its height" {
  set_time_limit(120s)
  tab = open_floor()
  tab.type("Lamp height", "120")
  drag_along(tab, [point(30, 30)])
  for button in ["Chalk", "Skip this floor"] { tab.click(button) }

  at = exact_lamp_place(tab)
  expect is_holding(tab, "Lamp") and (at.x.to_fixed(2), at.y.to_fixed(2)) == ("31.09", "15.74")
  expect tab.value("Lamp height") == "120" and not tab.is_visible("Drag me")
  tab.reload()
  expect exact_lamp_place(tab) == at
  expect tab.value("Lamp height") == "25" and tab.is_visible("Drag me")
}
