// The inquest, which goes back over the night's history a page at a time.
import widgets/shortcuts { Command, Listener }
import ./game
import ./layout { ButtonRow, show_game }
import ./narration { findings }
import ./rules/history { Event, worst_moment }
import ./speaker { Speaker }

// Pages count from 0.
pub type Sitting = not_held | open(page: Int) | closed

pub var sitting = Sitting.not_held
pub live is_open = @sitting is :open(_)
pub live shown: Event? = if @sitting is :open(page) { game.night.history[page] } else { none }

live page_count = game.night.history.size

pub fn open() { @sitting = :open(0) }
pub fn forget() { @sitting = :not_held }

fn turn(by: Int) {
  if @sitting is :open(page) and 0 <= page + by < @page_count { @sitting = :open(page + by) }
}

type Motion = previous | next | close

const commands = [
  Command { id: Motion.previous, label: "Previous", keys: "left" },
  Command { id: Motion.next, label: "Next", keys: "right" },
  Command { id: Motion.close, label: "Close", keys: "escape" },
]

var listener = Listener()

pub fn key_down(event: KeyEvent) {
  claim never uses Speaker
  claim never uses Storage
  claim game.begin never called and game.advance never called

  if not @is_open { return }
  command = @listener.press(event, commands) else return
  match command {
    :previous => turn(-1)
    :next => turn(1)
    :close => @sitting = :closed
  }
}

pub view Findings() {
  :open(page) = @sitting else return

  <p class="findings" aria-live="polite" aria-atomic="true">
    <span>"Page {page + 1} of {@page_count}"</span>
    for finding in findings(game.night.history[page]) { " " <b>{finding}</b> }
  </p>
}

// A button that's really disabled would swallow the keys while it has the focus.
pub view Buttons() {
  claim never uses Speaker
  claim never uses Storage
  claim game.begin never called and game.advance never called

  :open(page) = @sitting else return

  <ButtonRow role="group" aria-label="Pages of the inquest" on.mount={show_game()}>
    <button aria-disabled={page == 0} on.click={turn(-1)}>"Previous"</button>
    <button autofocus aria-disabled={page == @page_count - 1} on.click={turn(1)}>"Next"</button>
    if worst_moment(game.night.history) is some(worst) {
      <button on.click={@sitting = :open(worst)}>"Worst moment"</button>
    }
    <button on.click={@sitting = :closed}>"Close"</button>
  </ButtonRow>
}
