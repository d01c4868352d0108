import test_tabs { BrowserTab, css, wait }
import ./courtyard { Courtyard, Plot }
import ./plane { floor_width }
import ./player {
  chalk_count, click_zoom, drag_along, exact_lamp_place, finger_down, finger_move, in_pixels,
  is_viewing, lift_unchalked, open_floor, open_phone, view_edges,
}
import ./stored { chalked_tiles, lifted }
import ./strokes { tiles_along }

with test_tabs

// Where a place is in the frame at 1×, in pixels.
fn at(tab: BrowserTab, x: F64, y: F64) -> Point {
  point(x, y) * (tab.bounding_box(css(".floor")).width / floor_width)
}

// Leaves both fingers down, at 2×.
fn spread(tab: BrowserTab) {
  finger_down(tab, 1, at(tab, 18, 8))
  finger_down(tab, 2, at(tab, 24, 8))
  finger_move(tab, 1, at(tab, 15, 8))
  finger_move(tab, 2, at(tab, 27, 8))
}

test "a pinch zooms about its middle, and leaves the chalk, Undo and Redo as they were" {
  set_time_limit(120s)
  tab = open_floor()
  tab.click("Chalk")
  drag_along(tab, [point(5, 5), point(10, 5)])
  stroke = chalked_tiles(tab)
  tab.click("Undo")
  spread(tab)
  expect is_viewing(tab, [10.5, 31.5, 4.0, 25.0]) and chalk_count(tab) == 0

  (lifted, left) = each((1, 2), (2, 1))
  tab.finger_up(finger: lifted)
  finger_move(tab, left, at(tab, 30, 30))
  tab.finger_up(finger: left)
  expect is_viewing(tab, [10.5, 31.5, 4.0, 25.0])
  expect chalk_count(tab) == 0 and tab.is_disabled("Undo")
  tab.click("Redo")
  expect stroke.size > 0 and chalked_tiles(tab) == stroke

  // Now that both have lifted, a finger draws again.
  finger_down(tab, 1, in_pixels(tab, point(21.7, 21.2)))
  tab.finger_up()
  expect chalked_tiles(tab) == (stroke + [1183, 1832]).sorted()
}

test "a pinch puts back the lamp, and the chalk that the sponge had wiped" {
  set_time_limit(120s)
  tab = open_floor()
  tab.click("Chalk")
  drag_along(tab, [point(15, 8), point(27, 8)])
  before = (chalked_tiles(tab), chalk_count(tab), exact_lamp_place(tab))
  tab.click(each("Lamp", "Sponge"))
  spread(tab)
  tab.cancel_touch()
  expect (chalked_tiles(tab), chalk_count(tab), exact_lamp_place(tab)) == before
  expect tab.count(css(".lamp .caption")) == 1 and tab.texts(css(".plan")) == ["2×"]
}

test "a second finger is ignored once the first has drawn a line" {
  tab = open_floor()
  tab.click("Chalk")
  finger_down(tab, 1, at(tab, 10, 6))
  finger_move(tab, 1, at(tab, 15, 6))
  finger_down(tab, 2, at(tab, 24, 8))
  finger_move(tab, 2, at(tab, 30, 8))
  finger_move(tab, 1, at(tab, 20, 6))
  for finger in [2, 1] { tab.finger_up(finger: finger) }

  expect view_edges(tab) == [0.0, 42.0, 0.0, 42.0]
  expect chalked_tiles(tab)
    == tiles_along(Courtyard(Plot {}), point(10, 6), point(20, 6)).map(it => Int(it))
}

test "it's a pinch only if the first finger has never been 10 pixels from where it landed" {
  set_time_limit(120s)
  (furthest, is_pinch) = each((9.0, true), (11.0, false))
  tab = open_floor()
  tab.click("Chalk")
  finger_down(tab, 1, point(300, 100))
  finger_move(tab, 1, point(300, 100.0 + furthest))
  finger_move(tab, 1, point(300, 100))
  finger_down(tab, 2, point(400, 100))
  finger_move(tab, 2, point(500, 100))
  expect tab.is_visible(css(".plan")) == is_pinch and (chalk_count(tab) == 0) == is_pinch
}

test "two fingers slide the floor without changing the zoom, even one after the other" {
  tab = open_floor()
  click_zoom(tab, "Zoom in", 2)
  finger_down(tab, 1, at(tab, 18, 8))
  finger_down(tab, 2, at(tab, 24, 8))
  finger_move(tab, 2, at(tab, 32, 12))
  finger_move(tab, 1, at(tab, 26, 12))
  expect is_viewing(tab, [13.75, 24.25, 14.75, 25.25])
}

test "a third finger does nothing, and one that joins the last of a pinch pinches again" {
  set_time_limit(120s)
  tab = open_floor()
  tab.click("Chalk")
  spread(tab)
  finger_down(tab, 3, at(tab, 5, 30))
  finger_move(tab, 3, at(tab, 10, 35))
  for finger in [3, 2] { tab.finger_up(finger: finger) }

  expect is_viewing(tab, [10.5, 31.5, 4.0, 25.0])
  finger_down(tab, 2, at(tab, 21, 8))
  finger_move(tab, 2, at(tab, 24, 8))
  expect tab.texts(css(".plan")) == ["3×"] and chalk_count(tab) == 0
}

test "a pinch ends when another tab lifts the tiles" {
  set_time_limit(120s)
  (tab, other) = (open_floor(), open_floor())
  spread(tab)
  lift_unchalked(other)
  finger_move(tab, 2, at(tab, 30, 8))
  expect tab.is_visible("Next floor") and view_edges(tab) == [0.0, 42.0, 0.0, 42.0]
}

test "a finger whose stroke has ended, because the view moved, can't start a pinch" {
  tab = open_floor()
  tab.press("c")
  finger_down(tab, 1, point(300, 100))
  tab.press("+")
  finger_move(tab, 1, point(300, 104))
  finger_down(tab, 2, point(400, 100))
  finger_move(tab, 2, point(500, 100))
  expect view_edges(tab) == [10.5, 31.5, 10.5, 31.5] and chalk_count(tab) > 0
}

test "on a phone, the roots can be pinched, and the plan fits beside the figures" {
  set_time_limit(120s)
  tab = open_phone()
  tab.set_reduced_motion(true)
  lift_unchalked(tab)
  tab.scroll_by(css(".score"), 0, -1000)
  wait(1s)
  parts = [css(".floor"), css(".zoom-buttons")]
  before = parts.map(it => tab.bounding_box(it))
  finger_down(tab, 1, point(150, 150))
  finger_down(tab, 2, point(200, 150))
  finger_move(tab, 2, point(250, 150))
  expect tab.texts(css(".plan")) == ["2×"] and parts.map(it => tab.bounding_box(it)) == before
  for box in before + [tab.bounding_box(css(".plan"))] {
    expect box.y >= 0.0 and box.y + box.height <= 800.0
  }
}
