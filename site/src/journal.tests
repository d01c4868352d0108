import test_tabs { css }
import ./courtyard { Courtyard }
import ./plane { point }
import ./player { crest_of, drag_along, listed_rows, open_floor, trace_and_lift }

with test_tabs

test "an empty notebook says what it's for" {
  tab = open_floor()
  tab.click("Notebook")
  expect tab.is_visible("Each floor that you chalk is noted here.")
}

test "the notebook lists each floor's figures, newest first, and opens one again" {
  tab = trace_and_lift([crest_of(Courtyard(Plot {}), 0)])
  score = tab.texts(css(".score strong"))[0]
  bulge = tab.texts(css(".discoveries dd"))[1]
  tab.click("Next floor")
  tab.click("Chalk")
  drag_along(tab, [point(1, 1)])
  tab.click("Notebook")
  expect listed_rows(tab) == ["Fig 2 Not lifted", "Fig 1 {score} 1 of 5 {bulge}"]
  (table, frame) = (tab.bounding_box(css("table")), tab.bounding_box(css("dialog")))
  expect table.width < frame.width
  tab.click("Fig 1")
  expect tab.texts(css(".score strong")) == [score] and tab.count(css("dialog")) == 0
}
