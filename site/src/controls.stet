// Turns what the player holds down into what the wombat means to do.
import ./audio
import ./game
import ./rules/night { Intent, look_cost_ms, ms_per_minute }
import ./stray_presses

table Control | label: Str   | key_hint: Str             | touch_hint: Str {
  forward     | "Forward"    | "hold the ← key"          | "← hold"
  backward    | "Backward"   | "hold the → key"          | "hold →"
  raise       | "Raise rump" | "hold Space, then let go" | "hold, then let go"
}

// What's held, by the name of the key or the pointer that's holding it.
var held = Map<Text, Control>()

pub live intent = Intent {
  shuffle: match (is_held(:forward), is_held(:backward)) {
    (true, false) => :left
    (false, true) => :right
    else => none
  },
  is_raising: is_held(:raise),
}

fn is_held(control: Control) -> Bool { @held.any((_, other) => other == control) }

fn let_go(holder: Str) {
  audio.wake()
  if @held.swap_remove(holder) == :raise and not is_held(:raise) { game.release() }
}

// A key that's let go in another window is never reported. The rump sinks without dropping a cube.
task forget_on_blur {
  loop {
    await Window.wait_for(["blur"])
    @held = Map<Text, Control>()
  }
}

table control_for(code: Str) -> Control? {
  "ArrowLeft" or "KeyA"  => :forward
  "ArrowRight" or "KeyD" => :backward
  "Space"                => :raise
  else                   => none
}

pub fn key_down(event: KeyEvent) {
  if event.ctrl or event.meta or event.alt { return }

  // After the verdict the keys belong to the browser again, apart from any that are still held.
  if game.report is not none and not @held.has(event.code) { return }
  if event.key is "l" | "L" and not event.repeat { game.look() }
  control = control_for(event.code) else return
  event.prevent_default()
  audio.wake()
  @held[event.code] = control
}

pub fn key_up(event: KeyEvent) {
  // Otherwise Space would also press whichever button has the focus.
  if @held.has(event.code) { event.prevent_default() }
  let_go(event.code)
}

fn pointer_name(event: PointerEvent) -> Text { "pointer {event.id}" }

// These go away at the verdict, and so may never hear the end of a press from the night before.
pub view Buttons() {
  <div class="controls" on.mount={@held = Map<Text, Control>()}>
    for control in Control.all { <HoldButton control={control}/> }
    // A button that's really disabled would swallow the keys while it has the focus.
    // A second finger gets no click, nor even a pointer's events if the first has begun to scroll.
    // Preventing the touch stops a lone finger's click, which could buy another look.
    <button
      aria-label="Look"
      aria-disabled={not game.night.can_look()}
      on.click={game.look()}
      on.touchstart.prevent={game.look()}
    >
      "Look"
      <small><span class="keys">"L key, "</span>"costs {look_cost_ms / ms_per_minute} min"</small>
    </button>
  </div>
}

// The empty `on.pointermove` makes it follow a pointer that slides off it.
view HoldButton(control: Control) {
  <button
    class="hold-{control.name}"
    aria-label={control.label}
    aria-pressed={is_held(control)}
    on.pointerdown={
      if event.button == 0 and stray_presses.means_hold(event) {
        @held[pointer_name(event)] = control
      }
    }
    on.pointermove={}
    on.pointerup={let_go(pointer_name(event))}
    on.pointercancel={_ = @held.swap_remove(pointer_name(event))}
    on.contextmenu.prevent={}
    on.keydown.enter.prevent={@held[event.code] = control}
  >
    {control.label}
    <small class="keys">{control.key_hint}</small>
    <small class="touch">{control.touch_hint}</small>
  </button>
}
