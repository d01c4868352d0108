import test_tabs { BrowserTab, css }
import ./courtyard { Courtyard, Plot }
import ./player {
  center_view, chalk_count, click_zoom, drag_along, exact_lamp_place, is_viewing, lamp_place,
  lift_with, open_floor, point_to, shows_mark, view_edges, wheel_in_over,
}
import ./stored { chalked_tiles }

with test_tabs

// How many tiles have their centers within the chalk's reach of a line right across the floor.
fn tiles_across(y: F64) -> Int {
  Courtyard(Plot {}).slabs.count(slab => (slab.tile.center.y - y).abs() < 1.1)
}

fn chalk_across(tab: BrowserTab, y: F64) { drag_along(tab, [point(0.1, y), point(43, y)]) }

fn open_with_chalk() -> BrowserTab {
  tab = open_floor()
  tab.click("Chalk")
  tab
}

test "a quick stroke chalks every tile on its way, and the sponge takes them off" {
  yard = Courtyard(Plot {})
  tab = open_with_chalk()
  chalk_across(tab, 10.0)
  expect chalk_count(tab) == tiles_across(10.0)
  expect shows_mark(tab, yard, point(20, 10)) and not shows_mark(tab, yard, point(20, 13))

  tab.click("Sponge")
  drag_along(tab, [point(20, 7), point(20, 13)])
  expect shows_mark(tab, yard, point(25, 10)) and not shows_mark(tab, yard, point(20, 10))
}

test "the lamp can be moved with the chalk in hand, and leaves no mark" {
  tab = open_with_chalk()
  start = lamp_place(tab)
  drag_along(tab, [start, start + point(10, -10)])
  expect lamp_place(tab) == start + point(10, -10)
  expect chalk_count(tab) == 0 and tab.is_disabled("Undo")
}

test "undo takes back a wash or a whole stroke, and skips one that changed nothing" {
  yard = Courtyard(Plot {})
  tab = open_with_chalk()
  for y in [10.0, 16.0, 16.0] { chalk_across(tab, y) }

  tab.click("Wash off")
  expect chalk_count(tab) == 0
  tab.click("Undo")
  expect chalk_count(tab) == tiles_across(10.0) + tiles_across(16.0)
  tab.click("Undo")
  expect chalk_count(tab) == tiles_across(10.0) and not shows_mark(tab, yard, point(20, 16))
  tab.click("Redo")
  expect shows_mark(tab, yard, point(20, 16))
}

test "a stroke that leaves the frame skips what's out of view, and Undo leaves the view alone" {
  set_time_limit(120s)
  tab = open_floor()
  tab.click("Chalk")
  click_zoom(tab, "Zoom in", 2)
  drag_along(tab, [point(21, 20), point(28, 20)])
  expect chalked_tiles(tab) == [327, 333, 1186, 1187, 1188, 1569, 1578]
  expect view_edges(tab) == [15.75, 26.25, 15.75, 26.25]
  center_view(tab, point(41, 41))
  for (button, count) in [("Undo", 0), ("Redo", 7), ("Wash off", 0)] {
    tab.click(button)
    expect chalk_count(tab) == count and view_edges(tab) == [31.5, 42.0, 31.5, 42.0]
  }
}

test "a stroke goes on through a turn of the wheel, which leaves the floor under the pointer" {
  tab = open_floor()
  tab.click("Chalk")
  point_to(tab, point(21, 20))
  tab.pointer_down()
  wheel_in_over(tab, ".tip")
  point_to(tab, point(22.87, 20.34))
  tab.pointer_up()
  expect chalked_tiles(tab).has(1578)
}

test "a right click uses no tool" {
  tab = open_floor()
  tab.click(each("Lamp", "Chalk"))
  lamp_before = exact_lamp_place(tab)
  click_zoom(tab, "Zoom in", 1)
  tab.right_click(css(".floor"))
  point_to(tab, point(15, 15))
  expect chalk_count(tab) == 0 and exact_lamp_place(tab) == lamp_before
  expect view_edges(tab) == [10.5, 31.5, 10.5, 31.5]
}

test "on the roots, a plain drag and the arrow keys slide the view, and leave the lamp" {
  set_time_limit(120s)
  tab = lift_with(Courtyard(Plot {}), [0])
  tab.click("Your tracing")
  lamp_before = exact_lamp_place(tab)
  tab.click("The roots")
  for _ in 0..2 { tab.press("+") }

  drag_along(tab, [point(20, 20), point(22, 17)])
  expect is_viewing(tab, [13.75, 24.25, 18.75, 29.25])
  tab.press("right")
  tab.press_in("Zoom out", "up")
  expect is_viewing(tab, [14.75, 25.25, 17.75, 28.25])

  // The arrows still go from one tab to the other, and then that's all that they do.
  edges = view_edges(tab)
  tab.press_in("The roots", "right")
  expect exact_lamp_place(tab) == lamp_before
  tab.press("left")
  expect tab.is_visible(css(".roots")) and view_edges(tab) == edges
}
