import test_tabs { BrowserTab, css, wait }
import ./helpers { drop_cube, hold, is_on_screen, open_at, open_game, wait_for_dawn }

with test_tabs

fn play_one_cube(width: Int = 1280, height: Int = 720) -> BrowserTab {
  tab = open_at(width, height)
  drop_cube(tab, shuffle: 1s)
  tab
}

test "Abandon starts a night on the rock that was named last, and records nothing" {
  tab = play_one_cube()
  tab.double_click("The Heap")
  expect tab.texts(css(".believed b, .question p")) == ["1 cube", "Start again on The Heap?"]
  tab.click("The Thumb")
  expect tab.texts(css(".believed b, .question p")) == ["1 cube", "Start again on The Thumb?"]

  tab.click("Abandon")
  expect tab.name_of(css("canvas")) == "The wombat faces The Thumb, and sees 0 cubes."
  expect tab.texts(css(".clock b")) == ["9:00 pm"] and tab.stored(:local, "records") is none
  drop_cube(tab)
  expect tab.texts(css(".believed b, .question")) == ["1 cube"]
}

test "a rock starts at once before the first cube, and again once the height is saved" {
  set_time_limit(120s)
  tab = open_game()
  hold(tab, "right", 2s)
  tab.click("The Heap")
  expect tab.name_of(css("canvas")) == "The wombat faces The Heap, and sees 0 cubes."

  drop_cube(tab)
  tab.click("The Loaf")
  expect tab.is_visible("Abandon")
  wait_for_dawn(tab)
  expect not tab.is_visible("Abandon")
  expect tab.stored(:local, "records") == `{"heights":{"heap":0}}`

  wait(1s)
  tab.click("The Loaf")
  expect tab.name_of(css("canvas")) == "The wombat faces The Loaf, and sees 0 cubes."
  drop_cube(tab)
  expect not tab.is_visible("Abandon")
}

test "Tab and Enter reach Keep stacking, and more of Enter does no harm" {
  tab = play_one_cube()
  tab.click("The Hubris")
  for _ in 0..2 { tab.press("tab") }
  expect tab.is_focused("Keep stacking")
  for _ in 0..3 { tab.press("enter") }
  expect tab.texts(css(".believed b, .question")) == ["1 cube"]
  drop_cube(tab)
  expect tab.texts(css(".believed b")) == ["2 cubes"]
}

test "the question is in view, moves nothing, and covers neither a rock nor the game" {
  set_time_limit(120s)
  (width, height) =
    each((1280, 720), (896, 600), (576, 360), (576, 464), (390, 844), (575, 591), (320, 480))
  tab = play_one_cube(width: width, height: height)

  // This scrolls down, which brings the rocks nearest to the question.
  tab.hover("Sound")
  rocks = tab.bounding_box(css(".rocks div"))
  tab.click("The Hubris")
  expect is_on_screen(tab, css(".question, .question *"), width, height)
  expect tab.bounding_box(css(".rocks div")) == rocks
  expect not tab.bounding_box(css(".question")).overlaps(rocks)

  tab.click("Look")
  tab.scroll_by(css("html"), 0.0, -2000.0)
  expect tab.name_of(css("canvas")) == "The wombat faces The Loaf, and sees 1 cube."
  expect is_on_screen(tab, css(".question, .stage"), width, height)
  expect not tab.bounding_box(css(".question")).overlaps(tab.bounding_box(css(".stage")))
}

test "on a phone, either answer scrolls back to the game" {
  tab = play_one_cube(width: 360, height: 640)
  tab.click("The Hubris")
  expect not is_on_screen(tab, css(".stage"), 360, 640)
  tab.click(each("Keep stacking", "Abandon"))
  expect is_on_screen(tab, css(".stage"), 360, 640)
}
