import test_tabs { css, open_blank_tab }
import ./helpers { is_on_screen, open_at, open_game, screen_sizes }

with test_tabs

test "the picture and the buttons fit a phone's screen together" {
  tab = open_at(360, 640)
  buttons = tab.bounding_box(css(".controls"))
  expect buttons.y + buttons.height <= 640.0 and tab.bounding_box(css("canvas")).height > 300.0
  expect not tab.overflows_horizontally(css("html, .controls button"))
}

test "the caption and the buttons are on the screen of a large phone held sideways" {
  tab = open_at(932, 400)
  buttons = tab.bounding_box(css(".controls"))
  expect buttons.y + buttons.height <= 400.0
}

const game_parts = ".gauges, .clock, canvas, .caption, .thought, .controls button"

test "on a small screen, the page opens with the whole game in view" {
  (width, height) = each((667, 375), (844, 390), (576, 360), (320, 480))
  tab = open_blank_tab()
  tab.resize(width, height)
  tab.visit("/")
  expect tab.count(css(game_parts)) == 9 and is_on_screen(tab, css(game_parts), width, height)
}

test "without scrolling, the whole game is on a screen of any shape, with a picture of full size" {
  set_time_limit(120s)
  tab = open_game()
  for (width, height) in screen_sizes() {
    tab.resize(width, height)
    expect is_on_screen(tab, css(game_parts), width, height)
    expect not tab.overflows_horizontally(css("html"))

    picture = tab.bounding_box(css("canvas"))
    expect picture.height > 160.0
    if width >= 896 { continue }
    least_height = if width < 576 { max(height - 291, 297) } else { max(height - 263, 197) }
    expect picture.width > F64(width - 29) and picture.height > F64(least_height)
  }
}

test "a button names its key only where there's likely to be a keyboard" {
  tab = open_game()
  expect tab.texts(css(".hold-raise small")) == ["hold Space, then let go"]
  tab.resize(360, 640)
  expect tab.texts(css(".hold-raise small")) == ["hold, then let go"]
}
