// Which presses the page refuses. A press may put a new button under the pointer or the focus, and
// the rest of a double click or a held Enter was meant for whatever was there before.

// A press that comes this soon after a click, and this near it, is the rest of a double click.
const double_click_ms = 500.0
const double_click_pixels = 100.0

// The click or tap that started this night, and so may have put a held button under the pointer.
var opening_click: PointerEvent? = none

pub fn ignore_rest_of(click: PointerEvent) { @opening_click = click }

// Stet drops a second click on a button that has just appeared, but not the press that begins it,
// which is what a held button goes by.
pub fn means_hold(press: PointerEvent) -> Bool {
  click = @opening_click else return true
  press.time_stamp - click.time_stamp > double_click_ms
    or (press.client_x - click.client_x).hypot(press.client_y - click.client_y)
      > double_click_pixels
}

// The press that begins a dropped click would also move the focus.
pub fn keep_focus_through_double_click(press: PointerEvent) {
  if press.click_count > 1 { press.prevent_default() }
}

// Abandon throws a night away, so it never takes the second half of a double click.
pub fn means_abandon(click: PointerEvent) -> Bool { click.click_count <= 1 }

// An Enter that repeats was pressed on another button.
pub fn ignore_held_enter(event: KeyEvent) {
  if event.key == "Enter" and event.repeat { event.prevent_default() }
}

// During a night, Space is the rump's key, whatever is held with it.
pub fn ignore_space_and_held_enter(event: KeyEvent) {
  if event.key == " " { event.prevent_default() }
  ignore_held_enter(event)
}
