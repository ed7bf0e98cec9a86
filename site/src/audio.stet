// Whether the player wants sound, and the switch for it.
import icons { Icon }
import storage
import ./rules/hearing { sound_of }
import ./rules/pile { Landing }
import ./speaker { Speaker }

live has_sound = storage.slot("has-sound", true)

// Browsers allow sound as a key goes down, but only as a finger comes up, so both call this.
pub fn wake() {
  if @has_sound.value { Speaker.wake() }
}

pub fn announce(landing: Landing) {
  wake()
  if @has_sound.value { Speaker.play(sound_of(landing)) }
}

fn switch_sound() {
  @has_sound.set(not @has_sound.value)
  wake()
}

pub view SoundSwitch() {
  <button class="small" aria-pressed={@has_sound.value} on.click={switch_sound()}>
    <Icon name={if @has_sound.value { icons.volume_2 } else { icons.volume_x }}/>
    "Sound"
  </button>
}
