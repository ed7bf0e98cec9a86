import ./motion { step_ms }
import ./night { Intent, Night }

pub fn spend(edit night: Night, ms: Int, intent: Intent = Intent {}) {
  for _ in 0..ms / step_ms { _ = night.step(intent) }
}

// Shuffles backward, raises the rump and lets go. The wombat starts too far from the rock to hit
// it.
pub fn drop_after(edit night: Night, shuffle_ms: Int = 0) {
  spend(edit night, shuffle_ms, Intent { shuffle: :right })
  while not night.wombat.is_ready() { _ = night.step(Intent { is_raising: true }) }
  expect night.release()
}
