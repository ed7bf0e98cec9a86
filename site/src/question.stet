// Asks before a night is abandoned. It isn't modal and doesn't take the focus, so play goes on.
import ./game
import ./layout { show_game }
import ./stray_presses

pub fn keep_stacking() {
  if game.question is none { return }
  game.keep_stacking()
  show_game()
}

fn abandon(click: PointerEvent) {
  if not stray_presses.means_abandon(click) { return }
  game.abandon()
  show_game()
}

pub view Question() {
  rock = game.question else return

  <div class="question" role="group" aria-labelledby="question">
    <p id="question" role="alert">"Start again on " <b>"{rock.title}?"</b></p>
    <button on.click={keep_stacking()}>"Keep stacking"</button>
    <button
      on.click={abandon(event)}
      on.keydown={stray_presses.ignore_space_and_held_enter(event)}
      on.keyup={stray_presses.ignore_space_and_held_enter(event)}
    >
      "Abandon"
    </button>
  </div>
}
