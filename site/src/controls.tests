import test_tabs { BrowserTab, css, wait }
import ./helpers { hold, is_waiting_to_begin, open_at, open_game, wait_for_verdict }

with test_tabs

fn cubes_dropped(tab: BrowserTab) -> Text {
  wait(1s)
  tab.texts(css(".believed b"))[0]
}

test "the buttons play a cube, even if the pointer slides off before it lets go" {
  tab = open_game()
  tab.hover("Backward")
  tab.pointer_down()
  wait(1200ms)
  tab.pointer_up()
  expect tab.texts(css(".thought")) == ["“About here. Now I raise the rump, and hold it.”"]

  tab.hover("Raise rump")
  tab.pointer_down()
  wait(1s)
  tab.point_at(css("canvas"), 50.0, 50.0)
  tab.pointer_up()
  expect cubes_dropped(tab) == "1 cube"
  tab.click("Look")
  expect tab.name_of(css("canvas")) == "The wombat faces The Loaf, and sees 1 cube."
}

test "an interrupted touch drops nothing" {
  tab = open_game()
  tab.finger_down("Raise rump", 20.0, 20.0)
  wait(1200ms)
  expect tab.attribute("Raise rump", "aria-pressed") == "true"
  tab.cancel_touch()
  expect tab.attribute("Raise rump", "aria-pressed") == "false"
  expect cubes_dropped(tab) == "0 cubes"
}

test "leaving the tab with Space held drops nothing, and the night waits" {
  tab = open_game()
  tab.key_down("space")
  wait(1200ms)
  tab.hide()
  wait(10m)
  tab.show()
  expect tab.attribute("Raise rump", "aria-pressed") == "false"
  tab.key_up("space")
  expect cubes_dropped(tab) == "0 cubes"
  expect tab.texts(css(".clock b")) == ["9:10 pm"]
}

test "with both a key and a finger down, the cube waits for the last to let go" {
  tab = open_game()
  tab.finger_down("Raise rump", 20.0, 20.0)
  hold(tab, "space", 1200ms)
  expect cubes_dropped(tab) == "0 cubes"
  tab.finger_up()
  expect cubes_dropped(tab) == "1 cube"
}

test "Enter holds a focused button, and Space never presses one" {
  tab = open_game()
  tab.focus("Raise rump")
  hold(tab, "enter", 1200ms)
  expect cubes_dropped(tab) == "1 cube"
  tab.focus("Look")
  hold(tab, "space", 1200ms)
  expect cubes_dropped(tab) == "2 cubes"
}

fn caption_after_shuffling(backward: Str, forward: Str) -> Text {
  tab = open_at(1280, 720)
  hold(tab, backward, 1400ms)
  hold(tab, forward, 300ms)
  hold(tab, "space", 1200ms)
  wait(1s)
  caption = tab.texts(css(".caption"))[0]
  tab.close()
  caption
}

test "D and A shuffle just as the arrows do" {
  by_arrows = caption_after_shuffling("right", "left")
  expect by_arrows.starts_with("Cube 1: ") and caption_after_shuffling("d", "a") == by_arrows
}

// A third of a second either way would take the outline off the rock.
test "with both arrows held, the wombat stays put" {
  tab = open_at(1280, 720)
  tab.key_down("right")
  wait(1200ms)
  tab.key_down("left")
  wait(3s)
  expect tab.texts(css(".thought")) == ["“About here. Now I raise the rump, and hold it.”"]
}

fn clock(tab: BrowserTab) -> Text { tab.texts(css(".clock b"))[0] }

fn is_looking(tab: BrowserTab) -> Bool { tab.name_of(css("canvas")).contains("faces") }

fn looks_taken(tab: BrowserTab) -> Text {
  hold(tab, "left", 2500ms)
  wait_for_verdict(tab)
  tab.texts(css(".report dd"))[4]
}

const modifiers = ["ctrl", "alt", "meta"]

test "a key with Ctrl, Alt or Meta, or the right mouse button, does nothing" {
  tab = open_at(1280, 720)
  for modifier in modifiers {
    tab.key_down(modifier)
    hold(tab, "d", 500ms)
    tab.key_up(modifier)
  }

  tab.right_click("Backward")
  wait(500ms)
  expect is_waiting_to_begin(tab)

  // A right click is over too soon to shuffle, but on Raise rump it would be heard as "Too soon".
  hold(tab, "d", 500ms)
  tab.right_click("Raise rump")
  for modifier in modifiers { tab.press("{modifier}+l") }
  expect tab.texts(css(".clock b, .thought"))
    == ["9:00 pm", "“I shuffle until the outline is over the rock.”"]
}

// The held arrow ends the look as soon as it can, which leaves time to buy a second.
test "L buys one look with Shift, however long it repeats" {
  set_time_limit(120s)
  tab = open_at(1280, 720)
  tab.key_down("right")
  wait(500ms)
  tab.key_down("shift")
  tab.key_down("l")
  for _ in 0..10 {
    wait(500ms)
    tab.key_repeat("l")
  }

  for key in ["l", "shift", "right"] { tab.key_up(key) }
  expect looks_taken(tab) == "1"
}

test "a second finger on Look holds back the cube that the first has raised" {
  set_time_limit(120s)
  tab = open_at(390, 844)
  tab.finger_down("Raise rump", 20.0, 20.0)
  wait(1200ms)
  tab.finger_down("Look", 20.0, 20.0, finger: 2)
  tab.finger_up(finger: 2)
  expect is_looking(tab) and clock(tab) == "9:30 pm"
  wait(500ms)
  tab.finger_up()
  expect cubes_dropped(tab) == "0 cubes" and looks_taken(tab) == "1"
}

test "a tap on Look buys one look, beside another finger or alone, once the night has begun" {
  set_time_limit(120s)
  tab = open_at(390, 844)
  tab.tap("Look")
  expect clock(tab) == "9:00 pm" and tab.is_visible("Hold Backward to begin.")

  for (place, first_to_lift) in [("Backward", 2), (css("canvas"), 2), ("Backward", 1)] {
    hold(tab, "left", 2500ms)
    tab.finger_down(place, 20.0, 20.0)
    tab.finger_down("Look", 20.0, 20.0, finger: 2)
    wait(30ms)
    tab.finger_up(finger: first_to_lift)
    tab.finger_up(finger: 3 - first_to_lift)
    expect is_looking(tab)
  }

  hold(tab, "left", 2500ms)
  tab.tap("Look")
  expect looks_taken(tab) == "4"
}

// Another finger comes down at some `place`, and slides down by `slide` pixels.
data Thumb { place: Text, slide: F64 }

// What the page shows as Look is pressed, and then once everything has been let go. Space is held
// throughout, so a look ends as soon as it can, and a long press has time to buy a second.
fn story_of_look(tab: BrowserTab, thumb: Thumb?, length: Duration, by_key: Bool) -> List<Text> {
  tab.reload()
  tab.set_frame_rate(4)
  tab.key_down("space")
  if thumb is some(Thumb { place, slide }) {
    tab.finger_down(place, 10.0, 10.0)
    tab.finger_move(place, 10.0, 10.0 + slide)
  }

  wait(1500ms)
  if by_key { tab.press("l") } else { tab.finger_down("Look", 20.0, 20.0, finger: 2) }
  pressed = tab.screen()
  wait(length)
  if not by_key { tab.finger_up(finger: 2) }
  if thumb is not none { tab.finger_up() }
  tab.key_up("space")
  [pressed, tab.screen()]
}

// A finger that slides anywhere but on a button is taken over by the browser, to scroll.
test "a finger on Look does just what L does, wherever another is and however long it stays" {
  set_time_limit(180s)
  length = each(0s, 5s)
  tab = open_at(390, 844)
  var thumbs: List<Thumb?> = [none]
  for place in ["Forward", "Backward", "Raise rump", css("canvas"), css("h1")] {
    for slide in [0.0, 40.0] { thumbs.push(Thumb { place, slide }) }
  }

  for thumb in thumbs {
    story = story_of_look(tab, thumb, length, by_key: true)
    expect story[0].contains("9:30 pm")
      and story_of_look(tab, thumb, length, by_key: false) == story
  }
}
