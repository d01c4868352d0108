import test_tabs { css, open_tab, wait }
import ./courtyard { Courtyard }
import ./player { crest_of, lift_unchalked, notebook_rows, open_floor, remove_row, trace_and_lift }

test "a challenge has the player's figures, and a link to the same floor" with test_tabs {
  tab = trace_and_lift([crest_of(Courtyard(Plot {}), 0)])
  score = tab.texts(css(".score strong"))[0]
  tab.click("Challenge a friend")
  copied = tab.copied() else ""
  expect copied.starts_with("I found 1 of 5 branches beneath The Dolphin, and scored {score}.")
  expect copied.contains(" http") and copied.ends_with("/?tree=fig&floor=1")
}

test "a challenge's link opens that floor in a friend's browser, with its tiles down"
    with test_tabs {
  set_time_limit(120s)
  tab = open_floor("/?tree=olive&floor=11")
  tab.click("Skip this floor")
  lift_unchalked(tab)
  wait(1s)
  tab.click("Challenge a friend")
  query = (tab.copied() else "").cut_last('?').1 else panic("no link was copied")
  friend = open_tab("/?{query}", browser: "friend")
  expect friend.is_visible("Floor 12 · The Whirlpool") and friend.is_visible("Lift the tiles")
  expect friend.attribute("Olive subtle", "aria-pressed") == "true"
}

test "a floor that has lost its row still gives a challenge, which doesn't bring the row back"
    with test_tabs {
  set_time_limit(120s)
  tab = open_floor("/?tree=cypress&floor=1")
  lift_unchalked(tab)
  tab.click("Notebook")
  remove_row(tab, "Cypress 1")
  for button in ["Close", "Challenge a friend"] { tab.click(button) }

  (boast, link) = (tab.copied() else "").cut_last(' ')
  expect boast == "I found 0 of 9 branches beneath The Dolphin, and scored 0. Can you do better?"
  expect link is some(it) and it.starts_with("http") and it.ends_with("/?tree=cypress&floor=1")
  expect tab.is_visible("Copied your score, and a link to this floor.") and notebook_rows(tab) == []
}
