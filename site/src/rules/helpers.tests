import ./motion { step_ms }
import ./night { Intent, Night }
import ./pile { top_of }
import ./rock { Rock }

pub const raising = Intent { is_raising: true }

pub fn spend(edit night: Night, ms: Int, intent: Intent = Intent {}) {
  for _ in 0..ms / step_ms { _ = night.step(intent) }
}

// Shuffles backward, raises the rump and lets go. The wombat starts too far from the rock to hit
// it.
pub fn drop_after(edit night: Night, shuffle_ms: Int = 0) {
  spend(edit night, shuffle_ms, Intent { shuffle: :right })
  while not night.wombat.is_ready() { _ = night.step(raising) }
  expect night.release()
}

pub fn play_to_the_end(edit night: Night) {
  while not night.is_over() { spend(edit night, 1000, Intent { shuffle: :left }) }
}

// One cube of a generated night, a pause, and perhaps a look.
pub data Turn { shuffle: u8, pause: u8, then_looks: Bool }

// Any more might not fit in a night.
pub type Turns = List<Turn> where it.size <= 8

// A steady shuffle makes up for the last stagger, and a wild one may end anywhere.
pub type Aim = steady | wild

pub fn take_turn(edit night: Night, turn: Turn, aim: Aim, least_pause_ms: Int = 0) {
  shuffle = Int(turn.shuffle)
  drop_after(edit night, shuffle_ms: if aim == :steady { 300 + shuffle } else { 6 * shuffle })
  spend(edit night, least_pause_ms + 2 * Int(turn.pause))
  if turn.then_looks { night.look() }
}

// Two nights that the wombat can't tell apart. One cube has stayed on the rock, and one has missed.
pub fn hit_and_miss() -> (Night, Night) {
  var hit = Night(:loaf), miss = Night(:loaf)
  drop_after(edit hit, shuffle_ms: 1100)
  drop_after(edit miss)
  spend(edit hit, 1000)
  spend(edit miss, 1000)
  expect hit.world.pile.cubes.size == 1 and miss.world.pile.cubes.size == 0
  (hit, miss)
}

// A night in which cubes have landed at these places, and nobody has looked.
pub fn night_of(places: [Int], rock: Rock = :loaf) -> Night {
  var night = Night(rock)
  for place in places { land_at(edit night, place) }
  night
}

// Shuffles toward the place, and waits for the point in the sway that sends a cube just there.
pub fn land_at(edit night: Night, place: Int) {
  spend(edit night, 300)
  stance = F64(place).clamp(-48.0, 26.0)
  while (night.wombat.stance - stance).abs() > 1.0 {
    _ = night.step(Intent { shuffle: if night.wombat.stance < stance { :right } else { :left } })
    expect not night.is_dawn()
  }

  while place_if_let_go(night) != place {
    _ = night.step(raising)
    expect not night.is_dawn()
  }

  expect night.release()
  while night.world.falling is not none { spend(edit night, step_ms) }
}

fn place_if_let_go(take night: Night) -> Int? {
  if not night.release() { return none }
  top = top_of(night.world.pile.cubes)
  loop {
    if night.step(Intent {}) is some(landing) { return top + landing.error }
  }
}
