// The parts of the page's layout that several views share.
import ./stray_presses

// On a phone the rocks and the report are below the game, which has to be brought back into view.
pub fn show_game() { Window.scroll_into_view("stage") }

// A row of buttons under the picture. One row takes another's place at a press.
pub view ButtonRow(children: view(), ...div) {
  <div
    class="controls choices"
    on.mousedown={stray_presses.keep_focus_through_double_click(event)}
    on.keydown={stray_presses.ignore_held_enter(event)}
    ...
  >
    children()
  </div>
}
