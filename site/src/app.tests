import test_tabs { css }
import ./courtyard { Courtyard, Plot }
import ./player { figures, lift_with, open_floor }

with test_tabs

test "the example in README.md goes as it says" {
  set_time_limit(120s)
  tab = open_floor("/?tree=fig&floor=1")
  tab.press("c")
  for _ in 0..40 { tab.press("shift+right") }

  expect tab.is_visible("43 tiles chalked")
  tab.click("Lift the tiles")
  expect figures(tab) == ["16", "0 of 5", "None", "35", "174", "8", "1,617"]
  expect tab.is_visible("The tree kept some secrets")
}

test "the floor and the main button fit a phone and a short laptop screen" {
  (width, height) = each((390, 900), (1280, 620))
  tab = open_floor()
  tab.resize(width, height)
  (floor, button) = (tab.bounding_box(css(".floor")), tab.bounding_box("Lift the tiles"))
  expect not tab.overflows_horizontally(css("html")) and floor.width.is_near(floor.height, 1.0)
  expect button.y + button.height <= F64(height) and not button.overlaps(floor)
}

test "the legend leaves room for the main button on a laptop screen" {
  set_time_limit(120s)
  tab = lift_with(Courtyard(Plot {}), [0])
  for height in [620, 720] {
    tab.resize(1280, height)
    button = tab.bounding_box("Next floor")
    expect button.y + button.height <= F64(height)
  }
}

test "clicking about at random breaks nothing" {
  set_time_limit(180s)
  tab = open_floor()
  tab.set_frame_rate(4)
  tab.run_random_steps(40)
}
