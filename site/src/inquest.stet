// The inquest, which goes back over the night's history a page at a time.
import ./game
import ./morning { ButtonRow }
import ./narration { findings }
import ./question { show_game }
import ./rules/history { Event, worst_moment }
import ./speaker { Speaker }

// Pages count from 0.
pub type Sitting = not_held | open(page: Int) | closed

pub var sitting = Sitting.not_held
pub live is_open = @sitting is :open(_)
pub live shown: Event? = if @sitting is :open(page) { game.night.history[page] } else { none }

live page_count = game.night.history.size

pub fn open() { @sitting = :open(0) }
pub fn forget() { @sitting = :not_held }

fn turn(by: Int) {
  if @sitting is :open(page) and 0 <= page + by < @page_count { @sitting = :open(page + by) }
}

pub fn key_down(event: KeyEvent) {
  claim never uses Speaker
  claim never uses Storage
  claim game.begin never called and game.advance never called

  if not @is_open or event.ctrl or event.meta or event.alt { return }
  match event.key {
    "ArrowLeft" => turn(-1)
    "ArrowRight" => turn(1)
    "Escape" => @sitting = :closed
    else => return
  }

  event.prevent_default()
}

pub view Findings() {
  :open(page) = @sitting else return

  <p class="findings" aria-live="polite" aria-atomic="true">
    <span>"Page {page + 1} of {@page_count}"</span>
    for finding in findings(game.night.history[page]) { " " <b>{finding}</b> }
  </p>
}

// A button that's really disabled would swallow the keys while it has the focus.
pub view Buttons() {
  claim never uses Speaker
  claim never uses Storage
  claim game.begin never called and game.advance never called

  :open(page) = @sitting else return

  <ButtonRow role="group" aria-label="Pages of the inquest" on.mount={show_game()}>
    <button aria-disabled={page == 0} on.click={turn(-1)}>"Previous"</button>
    <button autofocus aria-disabled={page == @page_count - 1} on.click={turn(1)}>"Next"</button>
    if worst_moment(game.night.history) is some(worst) {
      <button on.click={@sitting = :open(worst)}>"Worst moment"</button>
    }
    <button on.click={@sitting = :closed}>"Close"</button>
  </ButtonRow>
}
