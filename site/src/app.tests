import test_tabs { css, open_tab }

test "the night sky is printed in blue" with test_tabs {
  sky = open_tab("/").color_at(css("canvas"), 6.0, 6.0)
  expect sky.b > sky.r + 50
}
