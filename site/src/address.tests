import test_tabs { css, open_blank_tab, open_tab }
import ./player { open_floor }

with test_tabs

test "the address names the floor, and one that makes no sense opens the latest" {
  set_time_limit(120s)
  tab = open_floor("/?tree=cypress&floor=7")
  expect tab.is_visible("Floor 7 · The Octopus")
  tab.click("Skip this floor")
  expect tab.address() == "/?tree=cypress&floor=8"
  tab.visit("/?tree=fig&floor=0")
  expect tab.is_visible("Floor 8 · The Whirlpool")
}

test "however the page was opened, its address gives a friend the floor that it shows" {
  set_time_limit(120s)
  tab = open_blank_tab()
  tab.store(:local, "notebook", `{"latest":{"tree":"olive","number":6}}`)
  tab.visit(
    each(
      "/",
      "/?tree=cypress",
      "/?tree=oak&floor=3",
      "/?tree=fig&floor=10000",
      "/?floor=03&tree=cypress",
    )
  )
  friend = open_tab(tab.address(), browser: "friend")
  for part in [".floor-name p", ".trees [aria-pressed=true]"] {
    expect friend.texts(css(part)) == tab.texts(css(part))
  }
}
