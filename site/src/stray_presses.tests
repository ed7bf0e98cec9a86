import test_tabs { BrowserTab, css, wait }
import ./helpers {
  drop_cube, hold, is_waiting_to_begin, miss, open_at, open_game, wait_for_verdict,
}
import ./rules/rock { Rock }

with test_tabs

type Pointer = mouse | finger

// Presses for 100 ms at a point of the window, whatever is there.
fn press_at(tab: BrowserTab, pointer: Pointer, x: F64, y: F64) {
  page = tab.bounding_box(css("main"))
  if pointer == :finger {
    tab.finger_down(css("main"), x - page.x, y - page.y)
    wait(100ms)
    tab.finger_up()
  } else {
    tab.point_at(css("main"), x - page.x, y - page.y)
    tab.pointer_down()
    wait(100ms)
    tab.pointer_up()
  }
}

test "a double click or tap on Another night or Next rock leaves the new night waiting" {
  set_time_limit(180s)
  pointer = each(Pointer.mouse, Pointer.finger)
  tab = if pointer == :finger { open_at(390, 844) } else { open_game() }
  for label in ["Another night", "Next rock"] {
    hold(tab, "right", 100ms)
    wait_for_verdict(tab)
    button = tab.bounding_box(label)
    for _ in 0..2 {
      press_at(tab, pointer, button.x + button.width / 2.0, button.y + 20.0)
      wait(100ms)
    }

    tab.set_frame_rate(4)
    wait(20s)
    expect is_waiting_to_begin(tab)
    tab.set_frame_rate(10)
  }
}

test "after Another night, a press works a second later, and a key at once" {
  set_time_limit(120s)
  tab = open_at(390, 844)
  hold(tab, "right", 100ms)
  wait_for_verdict(tab)
  backward = (0.3 * 390.0, tab.bounding_box("Another night").y + 20.0)
  press_at(tab, :mouse, backward.0, backward.1)
  wait(1s)
  expect is_waiting_to_begin(tab)
  press_at(tab, :mouse, backward.0, backward.1)
  expect tab.is_visible("Not a sound in the bush.")

  wait_for_verdict(tab)
  tab.click("Another night")
  hold(tab, "right", 100ms)
  expect tab.is_visible("Not a sound in the bush.")
}

test "a press is the rest of a double click only within half a second and 100 pixels" {
  set_time_limit(180s)
  (delay, distance, begins) =
    each((400ms, 0.0, false), (200ms, 90.0, false), (600ms, 0.0, true), (200ms, 110.0, true))
  tab = open_at(1280, 720)
  hold(tab, "right", 100ms)
  wait_for_verdict(tab)
  tab.point_at("Another night", 10.0, 20.0)
  tab.pointer_down()
  tab.pointer_up()
  wait(delay)
  tab.point_at("Forward", 10.0 + distance, 20.0)
  tab.pointer_down()
  wait(2s)
  tab.pointer_up()
  expect is_waiting_to_begin(tab) == not begins
}

// On a phone, picking a rock scrolls the game's buttons under the finger. So each rock is first put
// at their level. A later press may stray a little from the first.
test "wherever a night is picked, the rest of a double or triple press doesn't begin it" {
  set_time_limit(180s)
  pointer = each(Pointer.mouse, Pointer.finger)
  tab = open_game()
  for (width, height) in [(390, 844), (320, 480), (576, 360)] {
    tab.resize(width, height)
    for i, label in ["Forward", "Backward", "Raise rump"] {
      rock = Rock.all[i + 1].title
      tab.click("The Loaf")
      wait(1s)
      button = tab.bounding_box(label)
      (x, y) = (button.x + button.width / 2.0, button.y + button.height / 2.0)
      tab.scroll_by(css("html"), 0.0, tab.bounding_box(rock).y + 20.0 - y)
      for stray in [0.0, 12.0, -12.0] {
        press_at(tab, pointer, x + stray, y)
        wait(100ms)
      }

      wait(1s)
      expect tab.attribute(rock, "aria-pressed") == "true" and is_waiting_to_begin(tab)

      // The same press, once it's meant.
      press_at(tab, pointer, x, y)
      expect tab.is_visible("Not a sound in the bush.")
    }
  }
}

test "a quick press is heard if it's far from the click that picked the night" {
  tab = open_game()
  tab.click("The Bishop")
  tab.hover("Backward")
  tab.pointer_down()
  wait(100ms)
  expect tab.is_visible("Not a sound in the bush.")
}

test "a double click or a held Enter opens or closes the inquest, and does nothing more" {
  set_time_limit(120s)
  tab = open_game()

  // With no next rock, the two rows of buttons don't line up.
  tab.click("The Hubris")
  hold(tab, "right", 100ms)
  tab.press("l")
  wait(2500ms)
  miss(tab, 2)
  wait_for_verdict(tab)
  for x in [5.0, 200.0] {
    tab.point_at("Inquest", x, 20.0)
    tab.double_click("Inquest")
    expect tab.is_visible("Page 1 of 3") and tab.is_visible("Worst moment")
    tab.double_click("Close")
    expect tab.is_focused("Inquest")
  }

  for (button, next) in [("Inquest", "Next"), ("Close", "Inquest")] {
    tab.focus(button)
    tab.key_down("enter")
    for _ in 0..3 {
      tab.key_repeat("enter")
      expect tab.is_focused(next) and (button == "Close" or tab.is_visible("Page 1 of 3"))
    }

    tab.key_up("enter")
  }

  tab.press("space")
  expect tab.is_visible("Page 1 of 3")
  tab.press("escape")
  expect tab.is_focused("Inquest") and tab.texts(css(".clock b")) == ["5:00 am"]
}

test "only a fresh Enter presses Abandon, and Space still raises the rump" {
  tab = open_at(1280, 720)
  drop_cube(tab, shuffle: 1s)
  tab.click("The Hubris")
  tab.key_down("enter")
  for _ in 0..3 { tab.press("tab") }
  expect tab.is_focused("Abandon")
  tab.key_repeat("enter")
  tab.key_up("enter")
  for key in ["space", "ctrl+space", "alt+space", "shift+space"] { tab.press(key) }
  drop_cube(tab)
  expect tab.texts(css(".believed b")) == ["2 cubes"]
  tab.press("enter")
  expect tab.name_of(css("canvas")) == "The wombat faces The Hubris, and sees 0 cubes."
}
