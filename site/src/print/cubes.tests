import ../rules/night { Intent, stare_ms }
import ../rules/helpers { drop_after, hit_and_miss, raising, spend }
import ./camera { camera_for }
import ./sheet { Frame }

type Shuffles = List<u8> where it.size <= 8

test "a look shows the illusion, and ends with the inks in register" (
  rock: Rock,
  shuffles: Shuffles,
  wait: u8,
) {
  var night = Night(rock)
  drop_after(edit night, shuffle_ms: 1200)
  for shuffle in shuffles { drop_after(edit night, shuffle_ms: 300 + Int(shuffle)) }
  spend(edit night, 3 * Int(wait))

  night.look()
  spend(edit night, 1000)
  expect impression.blue_strength(night) == 1.0 and impression.drift(night) > 0.0
  expect pink_cubes(night).map(cube => cube.x) == List.filled(shuffles.size + 1, 0.0)

  // The player is already trying to turn away again.
  spend(edit night, stare_ms - 1005, Intent { shuffle: :right })
  (pink, blue) = (pink_cubes(night), blue_cubes(night.world))
  expect pink.size == shuffles.size + 1 and blue.size == pink.size
  expect blue.all(cube => pink.has(cube))
  expect impression.drift(night) < 0.000_001
}

test "for a look's first second, the pink cubes do just what they'd have done unseen" (
  rock: Rock,
  shuffles: Shuffles,
  wait: u8,
) {
  var unseen = Night(rock)
  drop_after(edit unseen, shuffle_ms: 1200)
  for shuffle in shuffles { drop_after(edit unseen, shuffle_ms: 300 + Int(shuffle)) }
  spend(edit unseen, 3 * Int(wait))

  var seen = copy unseen
  seen.look()
  for _ in 0..20 {
    expect pink_cubes(seen) == pink_cubes(unseen)
    spend(edit seen, 50)
    spend(edit unseen, 50)
  }
}

test "with its back turned, a hit and a miss leave the same picture" {
  (hit, miss) = hit_and_miss()
  for night in [hit, miss] {
    expect pink_cubes(night) == [Cube { x: 0.0, height: 44.0 }]
    expect impression.blue_strength(night) == 0.0 and impression.mood(night) == :smug
  }

  expect camera_for(hit) == camera_for(miss)
}

test "a pink cube falls toward the pink pile, wherever the real one is" {
  var night = Night(:loaf)
  drop_after(edit night, shuffle_ms: 1100)
  spend(edit night, 1000)
  expect night.world.pile.cubes is [place] and place.abs() >= 2

  drop_after(edit night)
  spend(edit night, 200)
  cube = pink_cubes(night)[1]
  expect night.world.falling is not none
  expect cube.x.abs() < 0.5 and (cube.height - 64.0).abs() < 0.5
}

test "the blue pile has gone before there's time to drop a cube on it" {
  var night = Night(each(Rock.all))
  drop_after(edit night)
  expect impression.blue_strength(night) == 0.0
}

test "a fallen cube that has been seen is remembered where it lies" {
  var night = Night(:loaf)
  drop_after(edit night)
  spend(edit night, 1000)
  night.look()
  spend(edit night, stare_ms)
  seen = blue_cubes(night.world)
  drop_after(edit night)
  spend(edit night, 1000)
  expect night.world.strays.size == 2
  expect pink_cubes(night) == [Cube { x: 0.0, height: 44.0 }, seen[0]]
}

test "later misses change neither the fallen cubes that were seen, nor the camera's width" (
  play: Play,
) {
  var busy = Night(play.rock)
  for shuffle_ms in play.rounds() { drop_after(edit busy, shuffle_ms: shuffle_ms) }
  busy.look()
  spend(edit busy, stare_ms, raising)
  var idle = copy busy
  for _ in 0..100 {
    spend(edit busy, 50, raising)
    spend(edit idle, 50)
    if busy.wombat.is_ready() { expect busy.release() }
    seen = pink_cubes(busy)[busy.memory.cubes.size..][..busy.memory.fallen]
    expect seen == pink_cubes(idle)[idle.memory.cubes.size..]
    expect camera_for(busy).right == camera_for(idle).right
  }
}

// This is a little more than the cube, since it's printed with a margin of bare paper.
fn Cube.covers(self, x: F64, height: F64) -> Bool {
  (across, up) = (x - @x, height - @height)
  (sin, cos) = (@angle.sin(), @angle.cos())
  max((across * cos - up * sin).abs(), (across * sin + up * cos).abs()) < 11.2
}

// How many of a hundred points on a cube's face are in the frame, and under no other cube.
fn percent_showing(cubes: [Cube], index: Int, frame: Frame) -> Int {
  cube = cubes[index]
  (sin, cos) = (cube.angle.sin(), cube.angle.cos())
  List
    .filled_by(100, point => {
      (across, up) = (F64(point % 10 * 2 - 9), F64(point / 10 * 2 - 9))
      (x, height) = (cube.x + across * cos + up * sin, cube.height - across * sin + up * cos)
      0.0 <= x - frame.left <= frame.width
        and 0.0 <= -height - frame.top <= frame.height
        and cubes.count(other => other.covers(x, height)) == 1
    })
    .count(is_showing => is_showing)
}

test "twelve cubes that are dropped without shuffling can be counted on the ground" {
  var night = Night(:loaf)
  for _ in 0..12 {
    spend(edit night, 2000, raising)
    expect night.release()
    spend(edit night, 1000)
  }

  night.look()
  spend(edit night, 3000)
  (cubes, frame) = (blue_cubes(night.world), camera_for(night).frame(361.0, 553.0))
  showing = List.filled_by(cubes.size, i => percent_showing(cubes, i, frame))
  expect showing.count(percent => percent >= 50) == 12 and pink_cubes(night) == cubes
}

// Each round is one cube. `bias` sends them all to the left, onto the rock, or to the right.
data Play { rock: Rock, bias: u8, shuffles: [u8; 24], count: u8 }

fn Play.rounds(self) -> List<Int> {
  @shuffles[Int(@count) % 24..].map(shuffle => 4 * Int(@bias) + Int(shuffle))
}

// A cube that's still on the move passes behind those at rest. No sheet shows less than this frame.
fn expect_countable(night: Night) {
  camera = camera_for(night)
  frame = camera.frame(camera.right - camera.left, camera.ceiling - camera.floor + 40.0)
  var resting = List<Cube>()
  for i, cube in fallen(night.world) {
    if night.world.strays[i].is_resting { resting.push(cube) }
  }

  for i, cube in resting {
    neighbours = resting.count(other => other.x * cube.x > 0.0)
    expect neighbours > 12 or percent_showing(resting, i, frame) >= 50
  }
}

test "up to twelve cubes at rest on a side each show half a face, after a look and at dawn" (
  play: Play,
  wait: u8,
) {
  var night = Night(play.rock)
  for shuffle_ms in play.rounds() { drop_after(edit night, shuffle_ms: shuffle_ms) }
  spend(edit night, 5 * Int(wait))
  night.look()
  spend(edit night, stare_ms)
  expect_countable(night)
  while night.morning_ms < 1000 { spend(edit night, 1000, Intent { shuffle: :left }) }
  expect_countable(night)
}

// In one step, the longest fall covers 6 mm.
test "a fallen cube is never printed with a skip or a jerk, and once at rest it stays" (
  play: Play,
) {
  var night = Night(play.rock)
  for shuffle_ms in play.rounds() { drop_after(edit night, shuffle_ms: shuffle_ms) }
  for _ in 0..800 {
    (strays, before) = (copy night.world.strays, fallen(night.world))
    spend(edit night, step_ms)
    after = fallen(night.world)
    for i, cube in before {
      expect (after[i].x - cube.x).abs() < 3.0 and (after[i].height - cube.height).abs() < 6.0
      expect (after[i].angle - cube.angle).abs() < 0.2
      if strays[i].is_resting { expect after[i] == cube }
    }
  }
}
