import test_tabs { BrowserTab, css, wait }
import ./helpers { hold, miss, miss_and_look_at_once, open_game, wait_for_dawn, wait_for_verdict }

with test_tabs

fn totals(tab: BrowserTab) -> Text { tab.texts(css(".tally")).join("") }

test "the totals take in a cube that lands during a look, and start again after it" {
  set_time_limit(120s)
  tab = open_game()
  expect totals(tab) == ""
  miss(tab, 2)
  miss_and_look_at_once(tab)
  expect totals(tab) == "Left 3, right 0, thuds 3"

  hold(tab, "space", 2s)
  expect totals(tab) == ""
  wait(1s)
  expect totals(tab) == "Left 1, right 0, thuds 1"
}

test "the tally ends with an abandoned night, or else at the verdict" {
  set_time_limit(120s)
  tab = open_game()
  miss(tab, 1)
  tab.click("The Loaf")
  tab.click("Abandon")
  expect totals(tab) == ""

  miss(tab, 1)
  wait_for_dawn(tab)
  wait(3s)
  expect totals(tab) == "Left 1, right 0, thuds 1"
  wait_for_verdict(tab)
  expect totals(tab) == ""
}
