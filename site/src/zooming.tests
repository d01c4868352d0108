import test_tabs { BrowserTab, TestColor, css, open_blank_tab, wait }
import ./courtyard { Courtyard, Plot }
import ./lighting { lamplight, shine_on_part }
import ./paving { pave }
import ./plane { point }
import ./player {
  center_view, chalk_count, click_zoom, color_on, credit, drag_along, exact_lamp_place, is_viewing,
  lift_with, open_floor, point_to, ringed_tiles, shows_mark, tiles_where, view_edges, wheel_in_over,
}
import ./stored { chalked_tiles }

with test_tabs

const everything: List<F64> = [0.0, 42.0, 0.0, 42.0]
const middle_at_4x: List<F64> = [15.75, 26.25, 15.75, 26.25]

// The canvas's colors along its diagonal.
fn sample(tab: BrowserTab) -> List<TestColor> {
  List.filled_by(36, i => tab.color_at(css(".tiles"), F64(20 * i + 3), F64(20 * i + 3)))
}

test "the buttons double and halve the zoom, and zooming out gives the first picture" {
  set_time_limit(120s)
  tab = open_floor()
  (first, lamp) = (sample(tab), exact_lamp_place(tab))
  expect view_edges(tab) == everything and tab.is_disabled("Zoom out")
  click_zoom(tab, "Zoom in", 1)
  expect view_edges(tab) == [10.5, 31.5, 10.5, 31.5]
  expect tab.is_enabled("Zoom in") and tab.is_enabled("Zoom out")
  click_zoom(tab, "Zoom in", 1)
  expect view_edges(tab) == middle_at_4x and tab.is_disabled("Zoom in") and sample(tab) != first
  click_zoom(tab, "Zoom out", 2)
  expect view_edges(tab) == everything and sample(tab) == first
  expect chalk_count(tab) == 0 and exact_lamp_place(tab) == lamp
}

test "the canvas shows a closer view just as the tests light it, with the lamp out of view" {
  set_time_limit(120s)
  tab = open_blank_tab()
  tab.resize(600, 1000)
  tab.visit("/")
  click_zoom(tab, "Zoom in", 2)
  tab.type("Lamp height", "15")
  wait(50ms)
  expect tab.count(css(".clipped .lamp")) == 1

  laid = Courtyard(Plot {}).slabs
  down = List.filled(laid.size, false)
  part = pave(laid, down, 672, seen: Viewport(4.0, floor_middle))
  pixels = shine_on_part(part, pave(laid, down, 672), lamplight(exact_lamp_place(tab), 0.6))
  for step in 0..33 {
    (column, row) = (20 * step + 5, 666 - 20 * step)
    shown = color_on(tab, ".tiles", part.middle_of(column, row))
    at = 4 * (row * 672 + column)
    expect [Int(shown.r), Int(shown.g), Int(shown.b)] == pixels[at..at + 3].map(it => Int(it))
  }
}

test "until a view is drawn afresh, the floor is already in the right place" {
  set_time_limit(120s)
  tab = open_floor()
  drag_along(tab, [point(21, 14)])
  yard = Courtyard(Plot {})
  places = [1213, 1183, 1832, 333].map(tile => yard.slabs[tile].tile.center)
  colors = places.map(at => color_on(tab, ".tiles", at))
  for _ in 0..2 {
    tab.click("Zoom in")
    wait(40ms)
    for i, at in places {
      shown = color_on(tab, ".tiles", at)
      expect (shown.r - colors[i].r).abs() < 20 and (shown.b - colors[i].b).abs() < 20
    }

    wait(200ms)
  }
}

test "the chalk and the sponge work more finely the closer the view is" {
  set_time_limit(120s)
  yard = Courtyard(Plot {})
  tab = open_floor()
  tab.click("Chalk")
  drag_along(tab, [point(22.87, 20.34)])
  expect chalked_tiles(tab) == [333, 1184, 1185, 1569, 1578]
  click_zoom(tab, "Zoom in", 2)
  tab.click("Sponge")
  drag_along(tab, [point(22.87, 20.34)])
  expect chalked_tiles(tab) == [333, 1184, 1185, 1569]
  tab.click("Chalk")
  drag_along(tab, [point(18.2, 23.4)])
  expect chalked_tiles(tab) == [333, 1184, 1185, 1213, 1569]
  expect shows_mark(tab, yard, point(18.2, 23.4)) and not shows_mark(tab, yard, point(22.87, 20.34))
  click_zoom(tab, "Zoom out", 1)
  drag_along(tab, [point(21.7, 21.2)])
  expect chalked_tiles(tab) == [333, 1183, 1184, 1185, 1213, 1569, 1832]
  expect tab.is_visible("7 tiles chalked")
}

test "by keyboard alone, the chalk takes small steps from the tree, and the view slides to it" {
  tab = open_floor()
  for key in ["+", "+", "c"] { tab.press(key) }

  expect view_edges(tab) == middle_at_4x
  for key in ["right", "up"] {
    for _ in 0..4 { tab.press(key) }
  }

  expect view_edges(tab) == [0.0, 10.5, 15.75, 26.25]
  tab.press("space")
  expect chalked_tiles(tab) == [176]
  tab.press("-")
  expect view_edges(tab) == [0.0, 21.0, 10.5, 31.5]
}

test "the lamp keeps its size, its step and the area that picks it up" {
  set_time_limit(120s)
  tab = open_floor()
  drag_along(tab, [point(21, 21)])
  (size, start) = (tab.bounding_box(css(".lamp-shadow")).width, exact_lamp_place(tab))
  click_zoom(tab, "Zoom in", 2)
  expect tab.bounding_box(css(".lamp-shadow")).width.is_near(size, 0.1)
  tab.press_in(css(".floor"), "right")
  expect exact_lamp_place(tab) == start + point(0.125, 0)

  // The area's middle is at (21.325, 21.25), and it reaches 0.575 from there.
  tab.click("Chalk")
  drag_along(tab, [point(21.95, 21.25)])
  expect chalk_count(tab) > 0 and exact_lamp_place(tab) == start + point(0.125, 0)
  drag_along(tab, [point(21.85, 21.25), point(19.85, 18.25)])
  expect plane.distance(exact_lamp_place(tab), point(19.125, 18)) < 0.02
}

test "a key that moves the lamp brings it into view" {
  tab = open_floor()
  drag_along(tab, [point(35, 5)])
  for key in ["+", "+", "l", "left"] { tab.press(key) }

  edges = view_edges(tab)
  expect edges[1].is_near(35.15, 0.05) and edges[2].is_near(4.725, 0.05)
}

test "zooming in the middle of a drag doesn't make the chalk or the lamp jump" {
  set_time_limit(120s)
  tab = open_floor()
  tab.press(each("c", "l"))
  point_to(tab, point(5, 5))
  tab.pointer_down()
  point_to(tab, point(8, 5))
  before = (chalk_count(tab), exact_lamp_place(tab))
  tab.press("+")
  point_to(tab, point(15, 13))
  tab.pointer_up()
  expect view_edges(tab) == [10.5, 31.5, 10.5, 31.5]
  expect (chalk_count(tab), exact_lamp_place(tab)) == before
}

test "each tab has its own view, until a reload or a lift in either" {
  set_time_limit(120s)
  (first, second) = (open_floor(), open_floor())
  address = first.address()
  click_zoom(first, "Zoom in", 2)
  expect view_edges(second) == everything and first.stored_keys(:local).is_empty()
  expect first.address() == address and second.address() == address
  first.click("Chalk")
  drag_along(first, [point(22.87, 20.34)])
  expect chalk_count(second) == 1 and shows_mark(second, Courtyard(Plot {}), point(22.87, 20.34))
  first.reload()
  expect view_edges(first) == everything and chalk_count(first) == 1
  click_zoom(first, "Zoom in", 1)
  second.click("Lift the tiles")
  wait(50ms)
  expect view_edges(first) == everything
  expect first.texts(css(".tally dd")) == second.texts(css(".tally dd"))
  expect first.count(css(".tally dd")) == 4
}

test "another floor opens at 1×" {
  tab = open_floor()
  click_zoom(tab, "Zoom in", 1)
  tab.click(each("Skip this floor", "Olive subtle"))
  expect view_edges(tab) == everything
}

test "+ zooms in whether or not it's typed with Shift" {
  tab = open_floor()
  tab.key_down("+")
  tab.key_up("+")
  tab.press("+")
  expect view_edges(tab) == middle_at_4x
}

test "the floor that's shown opens at 1× from the notebook too" {
  tab = open_floor()
  tab.click("Chalk")
  drag_along(tab, [point(5, 5)])
  click_zoom(tab, "Zoom in", 1)
  for button in ["Notebook", "Fig 1"] { tab.click(button) }

  expect view_edges(tab) == everything
}

test "a lifted floor keeps its view when another tab saves" {
  set_time_limit(120s)
  tab = lift_with(Courtyard(Plot {}), [0])
  click_zoom(tab, "Zoom in", 2)
  open_floor().click("Olive subtle")
  expect view_edges(tab) == middle_at_4x
}

test "tapping each raised tile at 4× scores 100, and the result can be looked at closely" {
  set_time_limit(400s)
  yard = Courtyard(Plot {})
  tab = open_floor()
  tab.set_reduced_motion(true)
  drag_along(tab, [point(38, 3)])
  tab.click("Chalk")
  click_zoom(tab, "Zoom in", 2)
  raised = tiles_where(yard, bed => bed.is_raised())
  var left = raised.map(tile => yard.slabs[tile].tile.center)
  while left.first() is some(first) {
    middle = copy first
    center_view(tab, middle)
    for at in left.filter(it => (it - middle).max_abs_component() < 4.5) {
      point_to(tab, at)
      tab.pointer_down()
      tab.pointer_up()
    }

    left.retain(it => (it - middle).max_abs_component() >= 4.5)
  }

  expect raised.size == 206 and chalked_tiles(tab) == raised
  tab.click("Lift the tiles")
  wait(1s)
  expect view_edges(tab) == [0.0, 42.0, 0.0, 42.0] and credit(tab) == ["100", "5 of 5", "1.06 mm"]

  wheel_in_over(tab, ".ring")
  edges = view_edges(tab)
  expect is_viewing(tab, [11.56, 22.06, 19.9, 30.4]) and ringed_tiles(tab, yard) == [1087]
  tab.click("Your tracing")
  wait(200ms)
  green = color_on(tab, ".marks", yard.slabs[1087].tile.center)
  expect view_edges(tab) == edges and green.r < 150 < green.g
  expect credit(tab) == ["100", "5 of 5", "1.06 mm"]
  tab.click("Next floor")
  expect view_edges(tab) == [0.0, 42.0, 0.0, 42.0]
}
