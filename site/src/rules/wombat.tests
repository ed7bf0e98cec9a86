fn Wombat.spend(edit self, ms: Int, shuffle: Side? = none) {
  for _ in 0..ms / motion.step_ms { @step(shuffle) }
}

test "it shuffles both ways, within limits" {
  var wombat = Wombat()
  wombat.spend(1000, shuffle: :right)
  expect wombat.stance.abs() < 0.001
  wombat.spend(9000, shuffle: :right)
  expect wombat.stance == 26.0
  wombat.spend(9000, shuffle: :left)
  expect wombat.stance == -48.0
}

test "a raised rump sways about the stance, and the feet stay planted" {
  var wombat = Wombat()
  wombat.raise(100.0)
  wombat.spend(500)
  expect not wombat.is_ready()
  wombat.spend(500)
  expect wombat.is_ready() and wombat.rump_height() == 100.0

  var offsets = List<F64>()
  for _ in 0..25 {
    wombat.spend(100, shuffle: :right)
    offsets.push(wombat.rump_x() + 34.0)
  }

  expect wombat.stance == -34.0
  expect offsets.any(x => x > 6.0) and offsets.any(x => x < -6.0)

  // At this height the sway reaches 13.5 mm, and by now the strain has added two fifths.
  expect offsets.all(x => x.abs() < 18.9)
}

test "a cube leaves from the rump, and the wombat staggers forward and sinks" {
  var wombat = Wombat()
  wombat.spend(1000, shuffle: :right)
  wombat.raise(100.0)
  wombat.spend(1000)
  x = wombat.rump_x()
  cube = wombat.let_go()
  expect cube.x == x and cube.height == 100.0 and cube.speed > 0.0
  wombat.spend(600)
  expect wombat.is_down() and wombat.stance < -8.0
}
