import test_tabs { css, wait }
import ./helpers { drop_cube, hold, open_at, open_game }

with test_tabs

test "abandoning a night for another rock starts afresh, and records nothing" {
  tab = open_game()
  drop_cube(tab, shuffle: 1s)
  tab.click("The Thumb")
  tab.click("Abandon")
  expect tab.name_of(css("canvas")) == "The wombat faces The Thumb, and sees 0 cubes."
  expect tab.texts(css(".clock b")) == ["9:00 pm"]
  expect tab.texts(css(".caption")) == ["Hold Backward to begin."]
  expect tab.texts(css(".rocks p")) == ["Narrow, and the wind can't decide."]
  expect tab.texts(css(".rocks button"))
    == ["The Loaf", "The Bishop", "The Heap", "The Thumb", "The Hubris"]

  // A rock's button keeps the focus, and Space mustn't press it again.
  tab.click("The Thumb")
  drop_cube(tab)
  expect tab.texts(css(".believed, .question")) == ["Believed: 1 cube"]
}

test "Enter on the rock that was picked only asks, and the night goes on" {
  tab = open_game()
  tab.click("The Bishop")
  for _ in 0..3 { drop_cube(tab) }
  for _ in 0..3 { tab.press("enter") }
  expect tab.texts(css(".believed, .clock b")) == ["Believed: 3 cubes", "9:30 pm"]
  expect tab.texts(css(".question p")) == ["Start again on The Bishop?"]

  drop_cube(tab, raise: 2s)
  expect tab.texts(css(".believed, .clock b")) == ["Believed: 4 cubes", "9:40 pm"]
  expect tab.texts(css(".question button")) == ["Keep stacking", "Abandon"]
  tab.press("escape")
  expect tab.texts(css(".believed, .question")) == ["Believed: 4 cubes"]
}

test "no way of pressing a rock loses a night, even while its first cube is in the air" {
  set_time_limit(120s)
  (width, height) = each((1280, 720), (576, 360), (320, 480))
  tab = open_at(width, height)
  hold(tab, "space", 1200ms)
  for rock in Rock.all {
    tab.click(rock.title)
    tab.press("escape")
    tab.double_click(rock.title)
    for key in ["enter", "enter", "space", "ctrl+space", "shift+enter"] { tab.press(key) }
    tab.key_down("enter")
    for _ in 0..3 { tab.key_repeat("enter") }
    tab.key_up("enter")
  }

  wait(1s)
  expect tab.name_of(css("canvas"))
    == "The wombat has its back to The Loaf, and believes in 1 cube."
}

test "on a phone, picking a rock scrolls back to the game" {
  tab = open_at(360, 640)
  tab.click("The Hubris")
  expect tab.bounding_box(css("canvas")).y >= 0.0
}
