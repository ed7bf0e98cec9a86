import test_tabs { css, open_tab, wait }
import ./helpers {
  SilentSpeaker, cube_at, drop_cube, hold, is_bare_paper, is_free_of_blue, open_game,
}

with test_tabs

test "the night sky is printed in blue" {
  sky = open_tab("/").color_at(css("canvas"), 6.0, 6.0)
  expect sky.b > sky.r + 50
}

test "the wombat turns its back to shuffle, and turns again to look" {
  tab = open_tab("/")
  expect tab.name_of(css("canvas")) == "The wombat faces The Loaf, and sees 0 cubes."
  tab.key_down("right")
  wait(200ms)
  tab.key_up("right")
  expect tab.name_of(css("canvas"))
    == "The wombat has its back to The Loaf, and believes in 0 cubes."
  tab.press("l")
  expect tab.name_of(css("canvas")) == "The wombat faces The Loaf, and sees 0 cubes."
}

test "an unseen cube is pink, a look adds the blue, and turning away fades it" {
  tab = open_game()
  expect cube_at(tab, 0.0, 44.0) == :neither
  drop_cube(tab, shuffle: 1s)
  expect cube_at(tab, 0.0, 44.0) == :pink
  tab.press("l")
  wait(2500ms)
  expect cube_at(tab, 0.0, 44.0) == :both
  hold(tab, "left", 1s)
  expect cube_at(tab, 0.0, 44.0) == :pink
}

test "a cube that missed stays on the pink pile until the wombat looks" {
  tab = open_game()
  drop_cube(tab)
  tab.press("l")
  wait(1s)
  expect cube_at(tab, 0.0, 44.0) == :pink
  wait(1500ms)
  expect cube_at(tab, 0.0, 44.0) == :neither
}

test "the caption says which way each cube erred, whatever the wombat thinks" {
  tab = open_game()
  expect tab.texts(css(".caption")) == ["Hold Backward to begin."]
  drop_cube(tab)
  expect tab.texts(css(".caption")) == ["Cube 1: Whiff, wide to the left. Then a thud."]
  expect tab.texts(css(".thought")) == ["“Perfect.”"]
  drop_cube(tab, shuffle: 3s)
  expect tab.texts(css(".caption")) == ["Cube 2: Whiff, wide to the right. Then a thud."]
  expect tab.texts(css(".believed")) == ["Believed: 2 cubes"]

  tab.press("l")
  expect tab.texts(css(".thought")) == ["“Ah. I had counted 2, and I see 0.”"]
  expect tab.texts(css(".believed")) == ["Believed: 0 cubes"]
}

test "a cube that's watched as it lands gets its caption too" {
  tab = open_game()
  hold(tab, "space", 1200ms)
  tab.press("l")
  wait(500ms)
  expect tab.texts(css(".caption")) == ["Cube 1: Whiff, wide to the left. Then a thud."]
  expect tab.texts(css(".believed")) == ["Believed: 0 cubes"]
}

test "a cube that's in the air as the wombat turns still lands perfectly in pink" {
  (shuffle, thought) =
    each((0s, "“Ah. I had counted 1, and I see 0.”"), (1s, "“Exactly as I thought.”"))
  tab = open_game()
  hold(tab, "right", shuffle)
  hold(tab, "space", 1200ms)
  tab.press("l")
  wait(1s)
  expect tab.texts(css(".thought")) == [thought]
  expect cube_at(tab, 0.0, 44.0) == if shuffle == 0s { :pink } else { :both }
}

test "a look costs half an hour, however often it's asked for and however long it lasts" {
  tab = open_game()
  tab.press("l")
  wait(3s)
  expect tab.texts(css(".clock b")) == ["9:00 pm"]
  hold(tab, "right", 2100ms)
  expect tab.texts(css(".clock b")) == ["9:10 pm"]
  tab.press("l")
  tab.press("l")
  wait(5s)
  expect tab.texts(css(".clock b")) == ["9:40 pm"]
  expect tab.attribute(css("progress"), "value") == "16"
}

test "a tap drops nothing, and the wombat says why" {
  tab = open_game()
  hold(tab, "space", 300ms)
  wait(1s)
  expect tab.texts(css(".believed")) == ["Believed: 0 cubes"]
  expect tab.texts(css(".thought")) == ["“Too soon. I must hold until the cube appears.”"]
}

test "each landing sounds once, on its own side, unless sound is off"
    with Speaker = SilentSpeaker {} {
  tab = open_game()
  drop_cube(tab)
  drop_cube(tab, shuffle: 3s)
  expect Speaker.play.calls.map(call => call.args.sound.pan) == [-85, 85]

  tab.click("Sound")
  drop_cube(tab)
  expect tab.texts(css(".believed")) == ["Believed: 3 cubes"]
  expect Speaker.play.calls.size == 2
  tab.reload()
  expect tab.attribute("Sound", "aria-pressed") == "false"
}

test "turning sound on while the first cube falls wakes the speaker"
    with Speaker = SilentSpeaker {} {
  tab = open_game()
  tab.click("Sound")
  hold(tab, "space", 1200ms)
  tab.click("Sound")
  wait(1s)
  expect Speaker.play.calls.size == 1 and Speaker.wake.calls.size > 0
}

test "a cube that takes another with it is heard and captioned as two thuds"
    with Speaker = SilentSpeaker {} {
  tab = open_game()
  drop_cube(tab, shuffle: 1300ms)
  drop_cube(tab, shuffle: 900ms)
  expect tab.texts(css(".caption")) == ["Cube 2: Scrape, well to the right. Then two thuds."]
  expect Speaker.play.calls.map(call => call.args.sound.thuds) == [0, 2]
}

test "the canvas keeps up with a change of screen" {
  tab = open_game()
  tab.resize(1000, 700, pixel_ratio: 2.0)
  wait(200ms)
  width = tab.bounding_box(css("canvas")).width
  expect tab.attribute(css("canvas"), "width") == (2.0 * width).to_fixed(0)
}

test "a cube that's said to have erred left is found there, in blue" {
  tab = open_game()
  drop_cube(tab, shuffle: 800ms)
  expect tab.texts(css(".caption")) == ["Cube 1: Scrape, well to the left."]
  expect cube_at(tab, -13.0, 44.0) == :neither
  tab.press("l")
  wait(1s)
  expect cube_at(tab, -13.0, 44.0) == :blue and cube_at(tab, 13.0, 44.0) == :neither
  wait(1500ms)
  expect cube_at(tab, -13.0, 44.0) == :both
}

test "the noise's sign is printed on the side that the cube erred to" {
  tab = open_game()
  drop_cube(tab)
  expect is_bare_paper(tab, -52.0, 48.5) and not is_bare_paper(tab, 52.0, 48.5)
  drop_cube(tab, shuffle: 3s)
  expect is_bare_paper(tab, 52.0, 68.5) and not is_bare_paper(tab, -52.0, 68.5)
}

// After turning, three quarters of a second of shuffling takes the stance from -34 to -8.5.
test "the outline shows the stance, and the held cube shows where it will fall" {
  tab = open_game()
  hold(tab, "right", 1s)
  expect [-24.0, -12.0, -5.0, 7.0].map(x => is_free_of_blue(tab, x, 71.4))
    == [false, true, true, false]
  tab.key_down("space")
  wait(1200ms)
  expect [-12.0, 0.0, 12.0].map(x => cube_at(tab, x, 62.0)) == [:neither, :pink, :neither]
  tab.key_up("space")
  wait(500ms)
  expect tab.texts(css(".caption")) == ["Cube 1: Clack, dead centre."]
}

// Shuffling forward stops at a stance of -48.
test "after a miss, the outline still rises with the pink pile" {
  tab = open_game()
  drop_cube(tab)
  hold(tab, "left", 1s)
  expect [-63.5, -51.5, -44.5, -32.5].map(x => is_free_of_blue(tab, x, 91.4))
    == [false, true, true, false]
}

test "pressing things at random breaks nothing" {
  set_time_limit(120s)
  open_game().run_random_steps(40)
}
