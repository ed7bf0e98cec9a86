fn Night.spend(edit self, ms: Int, intent: Intent = Intent {}) {
  for _ in 0..ms / step_ms { _ = @step(intent) }
}

const raising = Intent { is_raising: true }

// The wombat starts too far from the rock, so this cube misses.
fn Night.drop_without_aiming(edit self) {
  @spend(1500, raising)
  expect @release()
}

test "the night waits until the wombat turns its back" {
  var night = Night(:loaf)
  night.spend(3000)
  expect not night.has_begun() and not night.can_look()
  night.spend(1000, Intent { shuffle: :right })
  expect night.elapsed_ms == 1000 and night.can_look()
}

test "cubes that miss are remembered as perfect, until the wombat looks" {
  var night = Night(:loaf)
  for _ in 0..2 {
    night.drop_without_aiming()
    night.spend(1000)
  }

  expect night.memory.cubes == [0, 0] and night.world.pile.cubes == []
  night.look()
  expect night.gaze == :looking(Memory { cubes: [0, 0], as_of_ms: 0 })
  expect night.memory == Memory { cubes: [], as_of_ms: 11_000 }
}

test "a look can't be cut short, and holding on costs no more" {
  var night = Night(:loaf)
  night.spend(1500, raising)
  night.look()
  expect not night.release()
  night.spend(stare_ms - step_ms, raising)
  night.spend(20_000)
  expect night.is_looking() and night.elapsed_ms == 7500 and night.wombat.is_down()
}

test "letting go too soon drops nothing" {
  var night = Night(:loaf)
  night.spend(500, raising)
  expect not night.release()
  night.spend(1000)
  expect night.world.landed == 0 and night.wombat.is_down()
}

test "a cube that's in the air at dawn lands before the night is over" {
  var night = Night(:loaf)
  night.spend(night_ms - 50, raising)
  expect night.release()
  night.spend(50)
  expect night.is_dawn() and not night.is_over()
  night.spend(500, raising)
  expect night.is_over() and night.world.landed == 1 and not night.release()
}

test "a cube falls the same way whether or not it's watched" (rock: Rock, shuffle: u8, delay: u8) {
  var unseen = Night(rock)
  unseen.spend(Int(shuffle) * 8, Intent { shuffle: :right })
  unseen.spend(1500, raising)
  expect unseen.release()
  unseen.spend(delay)

  var seen = copy unseen
  seen.look()
  for _ in 0..20 {
    seen.spend(100)
    unseen.spend(100)
    expect seen.world == unseen.world
  }
}
