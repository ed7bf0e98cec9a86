import ./motion { step_ms }
import ./night { Intent, Night }
import ./pile { top_of }
import ./rock { Rock }

pub fn spend(edit night: Night, ms: Int, intent: Intent = Intent {}) {
  for _ in 0..ms / step_ms { _ = night.step(intent) }
}

// Shuffles backward, raises the rump and lets go. The wombat starts too far from the rock to hit
// it.
pub fn drop_after(edit night: Night, shuffle_ms: Int = 0) {
  spend(edit night, shuffle_ms, Intent { shuffle: :right })
  while not night.wombat.is_ready() { _ = night.step(Intent { is_raising: true }) }
  expect night.release()
}

// A night in which cubes have landed at these places, and nobody has looked.
pub fn night_of(places: [Int], rock: Rock = :loaf) -> Night {
  var night = Night(rock)
  for place in places { land_at(edit night, place) }
  night
}

// Shuffles toward the place, and waits for the point in the sway that sends a cube just there.
pub fn land_at(edit night: Night, place: Int) {
  spend(edit night, 300)
  stance = F64(place).clamp(-48.0, 26.0)
  while (night.wombat.stance - stance).abs() > 1.0 {
    _ = night.step(Intent { shuffle: if night.wombat.stance < stance { :right } else { :left } })
    expect not night.is_dawn()
  }

  while place_if_let_go(night) != place {
    _ = night.step(Intent { is_raising: true })
    expect not night.is_dawn()
  }

  expect night.release()
  while night.world.falling is not none { spend(edit night, step_ms) }
}

fn place_if_let_go(take night: Night) -> Int? {
  if not night.release() { return none }
  top = top_of(night.world.pile.cubes)
  loop {
    if night.step(Intent {}) is some(landing) { return top + landing.error }
  }
}
