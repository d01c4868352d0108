import test_tabs { css, role }
import ./courtyard { Courtyard }
import ./plane { point }
import ./player {
  crest_of, drag_along, lift_unchalked, lift_with, listed_rows, open_floor, tap_chalk, tiles_where,
  trace_and_lift,
}

with test_tabs

test "an empty notebook says what it's for" {
  tab = open_floor()
  tab.click("Notebook")
  expect tab.is_visible("Each floor that you chalk is noted here.")
}

test "the notebook lists each floor's figures, newest first, and opens one again" {
  tab = trace_and_lift([crest_of(Courtyard(Plot {}), 0)])
  score = tab.texts(css(".score strong"))[0]
  bulge = tab.texts(css(".discoveries dd"))[1]
  tab.click("Next floor")
  tab.click("Chalk")
  drag_along(tab, [point(1, 1)])
  tab.click("Notebook")
  expect listed_rows(tab) == ["Fig 2 Not lifted", "Fig 1 {score} 1 of 5 {bulge}"]
  (table, frame) = (tab.bounding_box(css("table")), tab.bounding_box(css("dialog")))
  expect table.width < frame.width
  tab.click("Fig 1")
  expect tab.texts(css(".score strong")) == [score] and tab.count(css("dialog")) == 0
}

test "sorting by score leaves an unlifted floor last, and lasts until the notebook is closed" {
  set_time_limit(180s)
  yard = Courtyard(Plot {})
  tab = lift_with(yard, tiles_where(yard, bed => bed.is_raised()))
  tab.click("Olive subtle")
  tap_chalk(tab, point(35, 5))
  tab.click("Cypress faint")
  lift_unchalked(tab)
  tab.click("Notebook")
  floors = css("tbody .link")
  expect tab.texts(floors) == ["Cypress 1", "Olive 1", "Fig 1"]
  tab.click(role(:button, "Score"))
  expect tab.texts(floors) == ["Cypress 1", "Fig 1", "Olive 1"]
  tab.click(role(:button, "Score"))
  expect tab.texts(floors) == ["Fig 1", "Cypress 1", "Olive 1"]
  for button in ["Close", "Notebook"] { tab.click(button) }

  expect tab.texts(floors) == ["Cypress 1", "Olive 1", "Fig 1"]
}
