// Turns what the player holds down into what the wombat means to do.
import ./audio
import ./game
import ./rules/night { Intent }

type Control = forward | backward | raise

// What's held, by the name of the key that's holding it.
var held = Map<Text, Control>()

pub live intent = Intent {
  shuffle: match (is_held(:forward), is_held(:backward)) {
    (true, false) => :left
    (false, true) => :right
    else => none
  },
  is_raising: is_held(:raise),
}

fn is_held(control: Control) -> Bool { @held.any((_, other) => other == control) }

fn let_go(holder: Str) {
  if @held.swap_remove(holder) == :raise and not is_held(:raise) {
    audio.wake()
    game.release()
  }
}

// A key that's let go in another window is never reported. The rump sinks without dropping a cube.
task forget_on_blur {
  loop {
    await Window.wait_for(["blur"])
    @held = Map<Text, Control>()
  }
}

table control_for(code: Str) -> Control? {
  "ArrowLeft" or "KeyA"  => :forward
  "ArrowRight" or "KeyD" => :backward
  "Space"                => :raise
  else                   => none
}

pub fn key_down(event: KeyEvent) {
  if event.ctrl or event.meta or event.alt { return }
  if event.key is "l" | "L" and not event.repeat { game.look() }
  control = control_for(event.code) else return
  event.prevent_default()
  @held[event.code] = control
}

pub fn key_up(event: KeyEvent) {
  // Otherwise Space would also press whichever button has the focus.
  if @held.has(event.code) { event.prevent_default() }
  let_go(event.code)
}
