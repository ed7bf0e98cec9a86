import test_tabs { BrowserTab, css, wait }
import ./helpers {
  hold, is_on_screen, miss, miss_and_look_at_once, open_at, open_game, wait_for_dawn,
  wait_for_verdict,
}

with test_tabs

fn totals(tab: BrowserTab) -> Text { tab.texts(css(".tally")).join("") }

test "the totals take in a cube that lands during a look, and start again after it" {
  set_time_limit(120s)
  tab = open_game()
  expect totals(tab) == ""
  miss(tab, 2)
  miss_and_look_at_once(tab)
  expect totals(tab) == "Left 3, right 0, thuds 3"

  hold(tab, "space", 2s)
  expect totals(tab) == ""
  wait(1s)
  expect totals(tab) == "Left 1, right 0, thuds 1"
}

test "the tally ends with an abandoned night, or else at the verdict" {
  set_time_limit(120s)
  tab = open_game()
  miss(tab, 1)
  tab.click("The Loaf")
  tab.click("Abandon")
  expect totals(tab) == ""

  miss(tab, 1)
  wait_for_dawn(tab)
  wait(3s)
  expect totals(tab) == "Left 1, right 0, thuds 1"
  wait_for_verdict(tab)
  expect totals(tab) == ""
}

test "a full tally is in view with the whole game, and the picture is no smaller for it" {
  set_time_limit(120s)
  (width, height) = each((1280, 720), (576, 360), (320, 480))
  tab = open_at(width, height)
  picture = tab.bounding_box(css("canvas"))
  tab.set_frame_rate(4)
  miss(tab, 12)
  expect totals(tab) == "Left 12, right 0, thuds 12" and tab.bounding_box(css("canvas")) == picture
  expect is_on_screen(tab, css(".clock, canvas, .caption, .controls button"), width, height)
}

test "the breeze's gauge agrees with the forecast" {
  tab = open_game()
  expect tab.texts(css(".breeze, .rocks p")) == ["Breeze: still", "Low, broad and windless."]
  tab.click("The Bishop")
  expect tab.texts(css(".breeze, .rocks p"))
    == ["Breeze: fresh →", "A steady breeze blows to the right."]
}
