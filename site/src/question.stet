// Asks before a night is abandoned. It isn't modal and doesn't take the focus, so play goes on.
import ./game

// On a phone the rocks are below the game, which has to be brought back into view.
pub fn show_game() { Window.scroll_into_view("stage") }

pub fn keep_stacking() {
  if game.question is none { return }
  game.keep_stacking()
  show_game()
}

// The second half of a double click was meant for whatever was there before the question.
fn means_abandon(press: PointerEvent) -> Bool { press.click_count <= 1 }

fn abandon(press: PointerEvent) {
  if not means_abandon(press) { return }
  game.abandon()
  show_game()
}

// Space is the rump's key, whatever is held with it, and a key that repeats was pressed elsewhere.
fn ignore_stray_key(event: KeyEvent) {
  if event.key == " " or (event.key == "Enter" and event.repeat) { event.prevent_default() }
}

pub view Question() {
  rock = game.question else return

  <div class="question" role="group" aria-labelledby="question">
    <p id="question" role="alert">"Start again on " <b>"{rock.title}?"</b></p>
    <button on.click={keep_stacking()}>"Keep stacking"</button>
    <button
      on.click={abandon(event)}
      on.keydown={ignore_stray_key(event)}
      on.keyup={ignore_stray_key(event)}
    >
      "Abandon"
    </button>
  </div>
}
