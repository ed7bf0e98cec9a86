import test_tabs { css, open_tab, wait }

with test_tabs

test "the night sky is printed in blue" {
  sky = open_tab("/").color_at(css("canvas"), 6.0, 6.0)
  expect sky.b > sky.r + 50
}

test "the wombat turns its back to shuffle, and turns again to look" {
  tab = open_tab("/")
  expect tab.name_of(css("canvas")) == "The wombat faces The Loaf, and sees 0 cubes."
  tab.key_down("right")
  wait(200ms)
  tab.key_up("right")
  expect tab.name_of(css("canvas"))
    == "The wombat has its back to The Loaf, and believes in 0 cubes."
  tab.press("l")
  expect tab.name_of(css("canvas")) == "The wombat faces The Loaf, and sees 0 cubes."
}
