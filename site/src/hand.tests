import test_tabs { BrowserTab, css, wait }
import ./courtyard { Courtyard, Plot }
import ./plane { point }
import ./player { chalk_count, drag_along, in_pixels, lamp_place, open_floor, point_to, shows_mark }

with test_tabs

// How many tiles have their centers within the chalk's reach of a line right across the floor.
fn tiles_across(y: F64) -> Int {
  Courtyard(Plot {}).slabs.count(slab => (slab.tile.center.y - y).abs() < 1.1)
}

fn chalk_across(tab: BrowserTab, y: F64) { drag_along(tab, [point(0.1, y), point(43, y)]) }

fn open_with_chalk() -> BrowserTab {
  tab = open_floor()
  tab.click("Chalk")
  tab
}

test "a quick stroke chalks every tile on its way, and the sponge takes them off" {
  yard = Courtyard(Plot {})
  tab = open_with_chalk()
  chalk_across(tab, 10.0)
  expect chalk_count(tab) == tiles_across(10.0)
  expect shows_mark(tab, yard, point(20, 10)) and not shows_mark(tab, yard, point(20, 13))

  tab.click("Sponge")
  drag_along(tab, [point(20, 7), point(20, 13)])
  expect shows_mark(tab, yard, point(25, 10)) and not shows_mark(tab, yard, point(20, 10))
}

test "the lamp can be moved with the chalk in hand, and leaves no mark" {
  tab = open_with_chalk()
  start = lamp_place(tab)
  drag_along(tab, [start, start + point(10, -10)])
  expect lamp_place(tab) == start + point(10, -10)
  expect chalk_count(tab) == 0 and tab.is_disabled("Undo")
}

test "undo takes back a wash or a whole stroke, and skips one that changed nothing" {
  yard = Courtyard(Plot {})
  tab = open_with_chalk()
  for y in [10.0, 16.0, 16.0] { chalk_across(tab, y) }

  tab.click("Wash off")
  expect chalk_count(tab) == 0
  tab.click("Undo")
  expect chalk_count(tab) == tiles_across(10.0) + tiles_across(16.0)
  tab.click("Undo")
  expect chalk_count(tab) == tiles_across(10.0) and not shows_mark(tab, yard, point(20, 16))
  tab.click("Redo")
  expect shows_mark(tab, yard, point(20, 16))
}

test "a late second finger draws nothing, and a stroke that's interrupted is kept and can be undone" {
  yard = Courtyard(Plot {})
  tab = open_with_chalk()
  unit = in_pixels(tab, point(1, 1)).x
  tab.finger_down(css(".floor"), 10.0 * unit, 10.0 * unit)
  tab.finger_move(css(".floor"), 11.0 * unit, 10.0 * unit)
  tab.finger_down(css(".floor"), 30.0 * unit, 20.0 * unit, finger: 2)
  tab.finger_move(css(".floor"), 34.0 * unit, 20.0 * unit, finger: 2)
  tab.finger_up(finger: 2)
  tab.finger_move(css(".floor"), 16.0 * unit, 10.0 * unit)
  tab.cancel_touch()
  expect shows_mark(tab, yard, point(15, 10)) and not shows_mark(tab, yard, point(32, 20))
  tab.click("Undo")
  expect chalk_count(tab) == 0
}

type Means = mouse | finger | space | shift_arrow
type Departure = reload | leave | next_floor

fn start_stroke(tab: BrowserTab, means: Means) {
  pixels = in_pixels(tab, point(10, 10))
  tab.press("c")
  match means {
    :mouse => {
      point_to(tab, point(10, 10))
      tab.pointer_down()
    }
    :finger => tab.finger_down(css(".floor"), pixels.x, pixels.y)
    :space => tab.key_down("space")
    :shift_arrow => for key in ["shift", "right"] { tab.key_down(key) }
  }
}

test "chalk that shows is there on the next visit, however the player goes in the middle of it" {
  set_time_limit(120s)
  (means, departure) =
    (Means.all[each(0..Means.all.size)], Departure.all[each(0..Departure.all.size)])
  tab = open_floor("/?tree=fig&floor=1")
  start_stroke(tab, means)
  shown = chalk_count(tab)
  match departure {
    :reload => tab.reload()
    :leave => tab.close()
    :next_floor => tab.press_in("Skip this floor", "enter")
  }

  expect shown > 0 and chalk_count(open_floor("/?tree=fig&floor=1")) == shown
}
