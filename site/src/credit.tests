// What the page credits a player with, for chalk that's chosen tile by tile.
import test_tabs { css }
import ./courtyard { Courtyard, Plot }
import ./player { credit, lift_with, notebook_rows, tiles_where }

with test_tabs

test "chalking everything finds no branch, on the page, in the notebook or in a challenge" {
  set_time_limit(120s)
  yard = Courtyard(Plot { tree: :cypress, number: 3 })
  everything = tiles_where(yard, _ => true)
  tab = lift_with(yard, everything)
  expect everything.size == 1823 and tab.is_visible("More chalk than root")
  expect credit(tab) == ["23", "0 of 9", "None"]
  expect tab.texts(css(".excavation li")) == List<Text>.filled(9, "smudged") + ["too deep"]
  expect tab.count(css(".ring")) == 0
  expect notebook_rows(tab) == ["Cypress 3 23 0 of 9"]
  tab.click("Challenge a friend")
  expect (tab.copied() else "").starts_with("I found 0 of 9 branches")
}
