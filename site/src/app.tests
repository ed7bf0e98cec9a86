import test_tabs { css, open_tab, wait }
import ./helpers { cube_at, drop_cube, hold, open_game }

with test_tabs

test "the night sky is printed in blue" {
  sky = open_tab("/").color_at(css("canvas"), 6.0, 6.0)
  expect sky.b > sky.r + 50
}

test "the wombat turns its back to shuffle, and turns again to look" {
  tab = open_tab("/")
  expect tab.name_of(css("canvas")) == "The wombat faces The Loaf, and sees 0 cubes."
  tab.key_down("right")
  wait(200ms)
  tab.key_up("right")
  expect tab.name_of(css("canvas"))
    == "The wombat has its back to The Loaf, and believes in 0 cubes."
  tab.press("l")
  expect tab.name_of(css("canvas")) == "The wombat faces The Loaf, and sees 0 cubes."
}

test "an unseen cube is pink, a look adds the blue, and turning away fades it" {
  tab = open_game()
  expect cube_at(tab, 0.0, 44.0) == :neither
  drop_cube(tab, shuffle: 1s)
  expect cube_at(tab, 0.0, 44.0) == :pink
  tab.press("l")
  wait(2500ms)
  expect cube_at(tab, 0.0, 44.0) == :both
  hold(tab, "left", 1s)
  expect cube_at(tab, 0.0, 44.0) == :pink
}

test "a cube that missed stays on the pink pile until the wombat looks" {
  tab = open_game()
  drop_cube(tab)
  tab.press("l")
  wait(1s)
  expect cube_at(tab, 0.0, 44.0) == :pink
  wait(1500ms)
  expect cube_at(tab, 0.0, 44.0) == :neither
}
