import json
import test_tabs { BrowserTab, css, open_blank_tab }
import ./plane { point }
import ./player { chalk_count, drag_along, open_floor, shows_mark }

with test_tabs

fn chalk_to(tab: BrowserTab, x: F64) -> Int {
  tab.click("Chalk")
  drag_along(tab, [point(1, 1), point(x, 1)])
  chalk_count(tab)
}

test "a reload keeps the chalk as it was after an undo, and later the result" {
  tab = open_floor()
  chalked = chalk_to(tab, 10.0)
  expect chalk_to(tab, 20.0) > chalked
  tab.click("Undo")
  tab.reload()
  expect chalk_count(tab) == chalked and shows_mark(tab, Courtyard(Plot {}), point(5, 1))
  tab.click("Lift the tiles")
  counts = tab.texts(css(".tally dd"))
  tab.reload()
  expect counts.size == 4 and tab.texts(css(".tally dd")) == counts
}

test "the address names the floor, and one that makes no sense opens the latest" {
  tab = open_floor("/?tree=cypress&floor=7")
  expect tab.is_visible("Floor 7 · The Octopus")
  tab.click("Skip this floor")
  expect tab.address() == "/?tree=cypress&floor=8"
  tab.visit("/?tree=fig&floor=0")
  expect tab.is_visible("Floor 8 · The Whirlpool")
}

test "two tabs on different floors each keep their chalk" {
  (first, second) = (open_floor("/?tree=fig&floor=1"), open_floor("/?tree=fig&floor=2"))
  counts = (chalk_to(first, 10.0), chalk_to(second, 20.0))
  first.reload()
  second.reload()
  expect (chalk_count(first), chalk_count(second)) == counts
}

test "saved chalk on tiles that don't exist is dropped" {
  var damaged = Notebook()
  damaged.write(Entry { plot: Plot {}, chalked: [-1, 7, 7, 99_999] })
  tab = open_blank_tab()
  tab.store(:local, "notebook", json.encode(damaged))
  tab.visit("/")
  expect chalk_count(tab) == 1
}
