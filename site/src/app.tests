import test_tabs { css, open_tab, wait }

test "the floor is brightest near the lamp" with test_tabs {
  tab = open_tab("/")
  wait(100ms)
  far = tab.color_at(css("canvas"), 100.0, 100.0)
  for step in 0..40 {
    tab.point_at(css("canvas"), 500.0 - 10.0 * F64(step), 120.0)
    wait(20ms)
  }

  expect tab.color_at(css("canvas"), 100.0, 100.0).r > far.r + 40
}
