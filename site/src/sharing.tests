import test_tabs { css }
import ./courtyard { Courtyard }
import ./player { crest_of, trace_and_lift }

test "a challenge has the player's figures, and a link to the same floor" with test_tabs {
  tab = trace_and_lift([crest_of(Courtyard(Plot {}), 0)])
  score = tab.texts(css(".score strong"))[0]
  tab.click("Challenge a friend")
  copied = tab.copied() else ""
  expect copied.starts_with("I found 1 of 5 branches beneath The Dolphin, and scored {score}.")
  expect copied.contains(" http") and copied.ends_with("/?tree=fig&floor=1")
}
