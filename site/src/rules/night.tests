import ./helpers { drop_after, raising, spend }

test "the night waits until the wombat turns its back" {
  var night = Night(:loaf)
  spend(edit night, 3000)
  expect not night.has_begun() and not night.can_look()
  spend(edit night, 1000, Intent { shuffle: :right })
  expect night.elapsed_ms == 1000 and night.can_look()
}

test "cubes that miss are remembered as perfect, until the wombat looks" {
  var night = Night(:loaf)
  for _ in 0..2 {
    spend(edit night, 1500, raising)
    expect night.release()
    spend(edit night, 1000)
  }

  expect night.memory.cubes == [0, 0] and night.world.pile.cubes == []
  night.look()
  expect night.gaze == :looking(Memory { cubes: [0, 0], as_of_ms: 0 })
  expect night.memory == Memory { cubes: [], fallen: 2, as_of_ms: 11_000 }
}

test "a look can't be cut short, and holding on costs no more" {
  var night = Night(:loaf)
  spend(edit night, 1500, raising)
  night.look()
  expect not night.release()
  spend(edit night, stare_ms - step_ms, raising)
  spend(edit night, 20_000)
  expect night.is_looking() and night.elapsed_ms == 7500 and night.wombat.is_down()
}

test "letting go too soon drops nothing" {
  var night = Night(:loaf)
  spend(edit night, 500, raising)
  expect not night.release()
  spend(edit night, 1000)
  expect night.world.landed == 0 and night.wombat.is_down()
}

test "a cube that's in the air at dawn lands before the night is over" {
  var night = Night(:loaf)
  spend(edit night, night_ms - 50, raising)
  expect night.release()
  spend(edit night, 50)
  expect night.is_dawn() and not night.is_over()
  spend(edit night, 500, raising)
  expect night.is_over() and night.world.landed == 1 and not night.release()
}

test "a cube falls the same way whether or not it's watched" (rock: Rock, shuffle: u8, delay: u8) {
  var unseen = Night(rock)
  drop_after(edit unseen, shuffle_ms: Int(shuffle) * 8)
  spend(edit unseen, delay)

  var seen = copy unseen
  seen.look()
  for _ in 0..20 {
    spend(edit seen, 100)
    spend(edit unseen, 100)
    expect seen.world == unseen.world
  }
}

type Move = hold(Intent, ticks: u8) | drop | let_go | look
type Moves = List<Move> where it.size <= 40

// A cube that began inside the pile would land at once, with no fall for the breeze to act on.
test "however the night is played, each cube is let go above the real pile" (
  rock: Rock,
  moves: Moves,
) {
  var night = Night(rock)
  drop_after(edit night, shuffle_ms: 1100)
  for move in moves {
    match move {
      :hold(intent, ticks) => spend(edit night, step_ms * Int(ticks), intent)
      :look => night.look()
      :drop | :let_go => {
        while move == :drop and not night.wombat.is_ready() and not night.is_dawn() {
          _ = night.step(raising)
        }

        if night.release() and night.world.falling is some(cube) {
          expect cube.height >= rock.height + F64(20 * night.world.pile.cubes.size + 18)

          // The rump goes by memory, or its height would give a collapse away.
          expect cube.height == rock.height + F64(20 * night.memory.cubes.size + 18)
        }
      }
    }
  }
}

test "a look with under half an hour left ends the night, and a cube in the air still counts" {
  var night = Night(:loaf)
  spend(edit night, night_ms - 1000, raising)
  expect night.release()
  night.look()
  expect night.elapsed_ms == 96_000 and not night.is_over()
  spend(edit night, 5000, raising)
  expect night.is_over() and night.is_looking() and night.memory.fallen == 1
}
