import test_tabs { BrowserTab, css, open_blank_tab }
import ./plane { Point, point }
import ./player { chalk_count, drag_along, exact_lamp_place, open_floor, tap_chalk }

with test_tabs

fn open_phone() -> BrowserTab {
  tab = open_blank_tab()
  tab.add_touch_screen()
  tab.resize(390, 800)
  tab.visit("/")
  tab
}

// Presses the floor at a place in the window.
fn press_floor(tab: BrowserTab, at: Point, is_finger: Bool) {
  floor = tab.bounding_box(css(".floor"))
  (x, y) = (at.x - floor.x, at.y - floor.y)
  if is_finger {
    tab.finger_down(css(".floor"), x, y)
    tab.finger_up()
  } else {
    tab.point_at(css(".floor"), x, y)
    tab.pointer_down()
    tab.pointer_up()
  }
}

// Clicks or taps a control, and gives its place in the window.
fn press_control(tab: BrowserTab, target: Str, is_finger: Bool) -> Point {
  box = tab.bounding_box(target)
  if is_finger { tab.tap(target) } else { tab.click(target) }
  point(box.x + box.width / 2.0, box.y + box.height / 2.0)
}

test "a double click that closes the notebook leaves the chalk and the lamp" {
  set_time_limit(120s)
  tab = open_floor()
  tap_chalk(tab, point(35, 5))
  lamp_before = exact_lamp_place(tab)
  for button in [each("Chalk", "Lamp"), "Notebook"] { tab.click(button) }

  tab.double_click(each("Close", "Fig 1"))
  expect tab.count(css("dialog")) == 0
  expect chalk_count(tab) == 3 and exact_lamp_place(tab) == lamp_before
  tab.reload()
  expect chalk_count(tab) == 3
}

test "a double tap that closes the notebook leaves the chalk" {
  set_time_limit(120s)
  tab = open_phone()
  tap_chalk(tab, point(35, 5))
  tab.tap("Notebook")
  press_floor(tab, press_control(tab, "Close", true), true)
  expect chalk_count(tab) == 3
}

test "a press elsewhere works at once after the notebook closes" {
  tab = open_floor()
  for button in ["Chalk", "Notebook", "Close"] { tab.click(button) }

  drag_along(tab, [point(35, 5)])
  expect chalk_count(tab) == 3
}
