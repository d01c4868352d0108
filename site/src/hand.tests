import test_tabs { BrowserTab, css }
import ./courtyard { Courtyard, Plot }
import ./plane { point }
import ./player { chalk_count, in_pixels, open_floor, point_to, shows_mark }

with test_tabs

test "a late second finger draws nothing, and a stroke that's interrupted is kept and can be undone" {
  yard = Courtyard(Plot {})
  tab = open_floor()
  tab.click("Chalk")
  unit = in_pixels(tab, point(1, 1)).x
  tab.finger_down(css(".floor"), 10.0 * unit, 10.0 * unit)
  tab.finger_move(css(".floor"), 11.0 * unit, 10.0 * unit)
  tab.finger_down(css(".floor"), 30.0 * unit, 20.0 * unit, finger: 2)
  tab.finger_move(css(".floor"), 34.0 * unit, 20.0 * unit, finger: 2)
  tab.finger_up(finger: 2)
  tab.finger_move(css(".floor"), 16.0 * unit, 10.0 * unit)
  tab.cancel_touch()
  expect shows_mark(tab, yard, point(15, 10)) and not shows_mark(tab, yard, point(32, 20))
  tab.click("Undo")
  expect chalk_count(tab) == 0
}

type Means = mouse | finger | space | shift_arrow
type Departure = reload | leave | next_floor

fn start_stroke(tab: BrowserTab, means: Means) {
  pixels = in_pixels(tab, point(10, 10))
  tab.press("c")
  match means {
    :mouse => {
      point_to(tab, point(10, 10))
      tab.pointer_down()
    }
    :finger => tab.finger_down(css(".floor"), pixels.x, pixels.y)
    :space => tab.key_down("space")
    :shift_arrow => for key in ["shift", "right"] { tab.key_down(key) }
  }
}

test "chalk that shows is there on the next visit, however the player goes in the middle of it" {
  set_time_limit(120s)
  (means, departure) =
    (Means.all[each(0..Means.all.size)], Departure.all[each(0..Departure.all.size)])
  tab = open_floor("/?tree=fig&floor=1")
  start_stroke(tab, means)
  shown = chalk_count(tab)
  match departure {
    :reload => tab.reload()
    :leave => tab.close()
    :next_floor => tab.press_in("Skip this floor", "enter")
  }

  expect shown > 0 and chalk_count(open_floor("/?tree=fig&floor=1")) == shown
}
