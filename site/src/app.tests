import test_tabs { css, open_blank_tab, wait }

test "drops are drawn on the gel in their own colors" with test_tabs {
  set_time_limit(3m)
  tab = open_blank_tab()
  tab.add_gpu()
  tab.resize(268, 208)
  tab.visit("/")
  wait(50ms)
  red = tab.color_at(css("canvas"), 79.0, 74.0)
  blue = tab.color_at(css("canvas"), 94.0, 139.0)
  expect red.r > red.b + 60 and blue.b > blue.r + 60
}
