import test_tabs { BrowserTab, css }
import ../helpers { miss, open_at, play }
import ../plays { cubes_at }

with test_tabs

// The share of a mark's middle that's in both inks. On a phone, a mark is about 46 pixels wide.
fn darkness(tab: BrowserTab, position: Int) -> F64 {
  middle = 25.0 + 46.0 * F64(position)
  pixels = List.filled_by(20, i => tab.color_at(css("canvas"), middle + F64(i - 10), 4.5))
  F64(pixels.count(color => color.r < 130 and color.g < 80)) / 20.0
}

test "a mark with even a single thud is dark, so that its pale word shows" {
  tab = open_at(320, 480)
  play(tab, cubes_at([4]))
  miss(tab, 1)
  expect tab.texts(css(".tally")) == ["Left 1, right 1, thuds 1"]
  expect darkness(tab, 0) == 0.0 and darkness(tab, 1) > 0.7
}
