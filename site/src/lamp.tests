import test_tabs { wait }
import ./plane { point }
import ./player { color_on, drag_along, lamp_place, open_floor, point_to }

with test_tabs

test "the light goes where the lamp is dragged, and stays there" {
  tab = open_floor()
  far = color_on(tab, ".tiles", point(26, 5))
  expect tab.is_visible("Drag me")
  drag_along(tab, [point(30, 10), point(27, 6)])
  point_to(tab, point(10, 10))
  expect lamp_place(tab) == point(27, 6)
  expect color_on(tab, ".tiles", point(26, 5)).r > far.r + 60
  expect not tab.is_visible("Drag me")
}

test "a lamp that's picked up by its body doesn't jump, and can't leave the floor" {
  tab = open_floor()
  drag_along(tab, [point(30, 10)])
  drag_along(tab, [point(31, 11), point(21, 16)])
  expect lamp_place(tab) == point(20, 15)
  drag_along(tab, [point(20, 15), point(50, 15)])
  expect lamp_place(tab) == point(42, 15)
}

test "a higher lamp lights more of the floor" {
  tab = open_floor()
  low = color_on(tab, ".tiles", point(26, 5))
  tab.type("Lamp height", "120")
  wait(50ms)
  expect color_on(tab, ".tiles", point(26, 5)).r > low.r + 15
}
