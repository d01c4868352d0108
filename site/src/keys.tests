import test_tabs { css, role }
import ./courtyard { Courtyard, Plot }
import ./player { chalk_count, lamp_place, open_floor, point_to, shows_mark, trace_and_lift }

with test_tabs

test "the keys alone move the lamp, chalk from the tree, wipe and undo" {
  yard = Courtyard(Plot {})
  tab = open_floor()
  start = lamp_place(tab)
  for key in ["l", "right", "right", "up", "up"] { tab.press(key) }

  expect lamp_place(tab) == start + point(1, -1)

  tree = roots.entry(yard.branches)
  tab.press("c")
  for _ in 0..8 { tab.press("right") }

  expect chalk_count(tab) == 0
  for _ in 0..6 { tab.press("shift+right") }

  expect shows_mark(tab, yard, tree + point(7, 0)) and not shows_mark(tab, yard, tree)
  tab.press("s")
  tab.press("space")
  expect not shows_mark(tab, yard, tree + point(7, 0))
  tab.press("ctrl+z")
  expect shows_mark(tab, yard, tree + point(7, 0))
}

test "changing the tool in the middle of a stroke ends it" {
  tab = open_floor()
  tab.press("c")
  point_to(tab, point(5, 5))
  tab.pointer_down()
  point_to(tab, point(15, 5))
  chalked = chalk_count(tab)
  tab.press("s")
  point_to(tab, point(5, 5))
  tab.pointer_up()
  expect chalked > 0 and chalk_count(tab) == chalked
}

test "once the tiles are up, the chalk's key does nothing, and help still opens" {
  tab = trace_and_lift([[point(5, 5)]])
  tab.click("Your tracing")
  tab.press("c")
  for _ in 0..2 { tab.press_in(css(".floor"), "left") }

  expect lamp_place(tab) == point(37, 3)
  tab.press("?")
  expect tab.is_visible(role(:dialog, "How to play"))
  tab.press("escape")
  expect not tab.is_visible(role(:dialog, "How to play"))
}

test "chalk is kept, and can be undone, if Tab goes down before Space comes up" {
  set_time_limit(120s)
  tab = open_floor()
  tab.press("c")
  tab.key_down("space")
  tab.press("tab")
  tab.key_up("space")
  chalked = chalk_count(tab)
  expect chalked > 0 and not tab.is_disabled("Undo")
  tab.reload()
  expect chalk_count(tab) == chalked
}

test "the help explains how to zoom and slide, and lists each zoom key once" {
  tab = open_floor()
  tab.press("?")
  for control in ["the wheel", "a pinch", "two fingers", "the right button", "plan"] {
    expect tab.has_text(role(:dialog, "How to play"), control)
  }

  for label in ["Zoom in", "Zoom out"] { expect tab.count(css(".shortcuts dt", text: label)) == 1 }
}

test "the help says what the notebook's Remove does" {
  tab = open_floor()
  tab.press("?")
  expect tab.has_text(role(:dialog, "How to play"), "Remove takes out a floor's row")
}

test "on a new floor, the keys' chalk stays where it was, and doesn't go back to the tree" {
  set_time_limit(120s)
  tab = open_floor()
  tab.press("c")
  for _ in 0..30 { tab.press("right") }

  tab.press_in("Skip this floor", "enter")
  for key in ["c", "space"] { tab.press(key) }

  yard = Courtyard(Plot { number: 2 })
  expect shows_mark(tab, yard, point(15, 20.55))
  expect not shows_mark(tab, yard, roots.entry(yard.branches))
}
