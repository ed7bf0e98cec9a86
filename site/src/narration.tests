import test_tabs { BrowserTab, css, wait }
import ./helpers { hold, miss, open_at, wait_for_dawn }

with test_tabs

fn thinks(tab: BrowserTab, words: Str) -> Bool { tab.texts(css(".thought")) == ["“{words}”"] }

// README.md has this as its example. The waits let the cube go at four points round the sway.
test "the wombat's thoughts lead a newcomer through a first cube, whenever they start" {
  set_time_limit(120s)
  tab = open_at(1280, 720)
  expect thinks(tab, "A fine rock. But it lacks something.")
  wait(each(0s, 500ms, 1s, 1500ms))
  hold(tab, "left", 1s)
  expect thinks(tab, "I shuffle until the outline is over the rock.")

  tab.key_down("space")
  wait(2s)
  expect thinks(tab, "Steady. I let go as the cube sways over the rock.")
  tab.key_up("space")
  wait(1s)
  expect tab.texts(css(".caption")) == ["Cube 1: Whiff, wide to the left. Then a thud."]
  expect thinks(tab, "Perfect.")

  tab.press("l")
  expect thinks(tab, "Ah. I had counted 1, and I see 0.")
}

test "the wombat's praise comes round again after thirteen cubes, and gives way to dawn's" {
  set_time_limit(120s)
  tab = open_at(1280, 720)
  tab.set_frame_rate(4)
  miss(tab, 13)
  expect thinks(tab, "One almost wishes for a challenge.")
  miss(tab, 1)
  expect thinks(tab, "Perfect.")
  wait_for_dawn(tab)
  expect thinks(tab, "My masterpiece.")
}
