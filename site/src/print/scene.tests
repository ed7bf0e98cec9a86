import test_tabs { BrowserTab, TestColor, css, wait }
import ../helpers { hold, open_game, pixels_at }
import ../rules/rock { Rock }

with test_tabs

// An edge of each thing whose pink slips, while the wombat faces the rock from where it starts.
table Edge | x: F64 | height: F64 {
  back     | -185.0 | 82.0
  nose     | -108.0 | 43.0
  leg      | -217.0 | 6.0
  leaves   | -180.0 | 110.0
  hills    | 53.0   | 58.0
  grass    | 7.0    | -26.0
}

fn Edge.pixels(self, tab: BrowserTab) -> List<TestColor> { pixels_at(tab, @x, @height) }

fn has_pink_ink(color: TestColor) -> Bool { color.g < min(150, color.r + 15) }
fn is_pink_alone(color: TestColor) -> Bool { color.r > 235 and color.g < 150 }
fn is_overprinted(color: TestColor) -> Bool { color.r < 130 and color.g < 80 }

// Whether the moon with its middle there has both inks on its rim, to the left and to the right.
fn has_one_rim(tab: BrowserTab, x: F64, height: F64) -> Bool {
  [-15.8, 15.8].all(radius => pixels_at(tab, x + radius, height).any(is_overprinted))
}

// The pink moon's largest crater is the only flat pink in the sky. In register, it has blue dots.
fn has_pink_moon(tab: BrowserTab, x: F64, height: F64) -> Bool {
  pixels_at(tab, x - 5.6, height + 4.7).count(has_pink_ink) >= 7
}

// A tap of Space turns the wombat's back without moving it.
fn turn_away_for(tab: BrowserTab, time: Duration) {
  tab.set_frame_rate(4)
  hold(tab, "space", 250ms)
  wait(time - 250ms)
}

// The Loaf has no wind, so whatever is back in register is printed exactly as it was at dusk.
test "each look brings the wombat and the bush back into register" {
  set_time_limit(120s)
  tab = open_game()
  at_dusk = Edge.all.map(edge => edge.pixels(tab))
  expect Edge.grass.pixels(tab).any(is_overprinted)
    and not Edge.grass.pixels(tab).any(is_pink_alone)

  // Both sides of the nose have both inks.
  expect [-104.5, -94.5].all(x => pixels_at(tab, x, 40.0).count(is_overprinted) >= 7)

  for _ in 0..2 {
    turn_away_for(tab, 12s)
    tab.press("l")
    wait(1s)
    expect Edge.all.filter(edge => edge.pixels(tab) == at_dusk[Int(edge)]) == []
    wait(1250ms)
    expect Edge.all.filter(edge => edge.pixels(tab) != at_dusk[Int(edge)]) == []
  }
}

// The real moon's middle is at (-231, 170) at dusk, and at (-148, 191) by eleven.
test "the pink moon stays where it was last seen, until a look puts it on the blue one" {
  set_time_limit(120s)
  tab = open_game()
  turn_away_for(tab, 18s)
  tab.press("l")
  wait(1s)
  expect tab.texts(css(".clock b")) == ["11:00 pm"]
  expect has_pink_moon(tab, -231.0, 170.0) and not has_one_rim(tab, -148.0, 191.0)

  wait(1250ms)
  expect has_pink_moon(tab, -148.0, 191.0) and has_one_rim(tab, -148.0, 191.0)
  expect not has_pink_moon(tab, -231.0, 170.0)

  turn_away_for(tab, 3s)
  expect has_pink_moon(tab, -148.0, 191.0) and not has_one_rim(tab, -148.0, 191.0)
}

test "each rock's top is printed where it holds the cubes" {
  set_time_limit(120s)
  tab = open_game()
  tab.set_frame_rate(4)
  for rock in Rock.all {
    tab.click(rock.title)
    wait(2s)
    edge = F64(rock.crown)
    inked = [-edge - 7.0, 2.5 - edge, edge - 2.5, edge + 7.0].map(x => {
      row = pixels_at(tab, x, rock.height, ceiling: max(rock.height + 125.0, 230.0))
      row.count(is_overprinted) >= 7
    })

    expect inked == [false, true, true, false]
  }
}
