import ./stray { is_blocked }

fn World.drop_and_wait(edit self, cube: Falling) -> Landing {
  if @falling is not none { panic("the last cube is still falling") }
  @drop(cube)
  loop {
    if @step() is some(landing) { return landing }
  }
}

test "in still air a cube lands below where it was dropped" {
  var world = World(:loaf, 0.0)
  expect world.drop_and_wait(Falling { x: -3.2, height: 200.0 }) == Landing { error: -3 }
  expect world.pile.cubes == [-3]
}

// A fall of 18 mm takes a fifth of a second.
test "a cube keeps the speed that it left with" {
  var world = World(:loaf, 0.0)
  expect world.drop_and_wait(Falling { x: 0.0, height: 52.0, speed: 20.0 }).error == 4
}

test "the breeze carries a cube further the further it falls" {
  var low = World(:bishop, 0.0), high = World(:bishop, 0.0)
  expect low.drop_and_wait(Falling { x: 0.0, height: 52.0 + 18.0 }).error == 3
  expect high.drop_and_wait(Falling { x: 0.0, height: 52.0 + 162.0 }).error == 8
}

type Place = Int where -25 <= it <= 25

test "fallen cubes come to rest on the ground, clear of the rock" (
  rock: Rock,
  places: List<Place>,
) {
  var world = World(rock, 0.0)
  for place in places {
    height = summit(rock, world.pile.cubes.size + 1)
    _ = world.drop_and_wait(Falling { x: F64(place), height })
  }

  // Five seconds is enough, unless the pile is several times taller than a night has time for.
  for _ in 0..max(1000, 15 * places.size) { _ = world.step() }
  expect world.strays.size + world.pile.cubes.size == places.size
  for stray in world.strays {
    expect stray.is_resting and stray.height == 10.0
    expect not is_blocked(stray.x, stray.height, rock, world.pile.cubes)
  }
}

// Each cube is let go on the rock itself, so the breeze moves it by under a fifth of a millimetre.
test "each rock holds a cube as far as the edge that's drawn, and no further" {
  (rock, edge) =
    each((Rock.loaf, 10.0), (:bishop, 9.0), (:heap, 8.0), (:thumb, 7.0), (:hubris, 5.0))
  expect rock.reach_at(rock.height) == edge
  for (x, lost) in [(-edge, 1), (1.0 - edge, 0), (edge - 1.0, 0), (edge, 1)] {
    var world = World(rock, 0.0)
    expect world.drop_and_wait(Falling { x, height: rock.height }).cubes_lost() == lost
  }
}

test "cubes tumble from where they stood, and come to rest on the side that gave way" {
  sign = each(-1.0, 1.0)
  var world = World(:loaf, 0.0)
  for x in [0.0, 5.0, 10.0, 15.0] {
    _ = world.drop_and_wait(Falling { x: sign * x, height: 200.0 })
  }

  expect world.strays.map(stray => (sign * stray.x, stray.height))
    == [(5.0, 64.0), (10.0, 84.0), (15.0, 104.0)]

  for _ in 0..1000 { _ = world.step() }
  expect world.strays.all(stray => stray.is_resting and sign * stray.x > Rock.loaf.foot)
}

// The column stands 9 mm off the rock's middle, and the cubes that lean further bring it all down.
test "a tall column that topples goes smoothly to the ground, and its first twelve lie apart" {
  (sign, count) = (each(-1.0, 1.0), each(10, 40))
  var world = World(:loaf, 0.0)
  while world.strays.is_empty() {
    x = sign * if world.landed < count { 9.0 } else { 16.0 }
    _ = world.drop_and_wait(Falling { x, height: summit(:loaf, world.landed) })
  }

  for _ in 0..1000 {
    before = copy world.strays
    _ = world.step()
    for i, stray in world.strays {
      expect (stray.x - before[i].x).abs() < 3.0 and (stray.height - before[i].height).abs() < 7.0
    }

    places = world.strays.filter(stray => stray.is_resting).map(stray => stray.x).sorted()
    if places.size > 12 { continue }
    for i in 1..places.size { expect places[i] - places[i - 1] >= 9.0 }
  }

  expect world.pile.cubes == [] and world.strays.all(stray => stray.is_resting)
}

// It has fallen 288 mm, at 720 mm a second by now, and has 112 mm to go.
test "a cube that misses everything doesn't stop in mid-air beside the rock" {
  var world = World(:hubris, 0.0)
  _ = world.drop_and_wait(Falling { x: -80.0, height: 400.0 })
  for _ in 0..20 { _ = world.step() }
  expect 40.0 < world.strays[0].height < 50.0
}

type Places = List<Place> where it.size <= 12

// A landing rounds the cube's place to a whole millimetre, which moves it by half of one at most.
test "a cube falls freely until it touches the pile, the rock or the ground" (
  rock: Rock,
  places: Places,
  start: i8,
  speed: Place,
  drop: u8,
) {
  var world = World(rock, 0.0)
  for place in places {
    height = summit(rock, world.pile.cubes.size)
    _ = world.drop_and_wait(Falling { x: F64(place) / 3.0, height })
  }

  standing = copy world.pile.cubes
  var x = F64(start), height = summit(rock, standing.size + 1) + F64(drop), climb = 0.0
  if world.falling is not none { panic("the last cube is still falling") }
  world.drop(Falling { x, height, speed: F64(speed) })
  loop {
    _ = world.step()
    x += (F64(speed) + world.breeze()) * 0.005
    height += climb * 0.005
    climb -= 900.0 * 0.005
    is_touching = [-1.0, 1.0].any(margin => is_blocked(x + margin, height + 9.0, rock, standing))
    if is_touching or height < 1.0 { break }

    (real_x, underside, angle) = if world.falling is some(cube) {
      (cube.x, cube.height, 0.0)
    } else {
      stray = world.strays.last() else panic("a cube came to rest on nothing")
      (stray.x, stray.height - 10.0, stray.angle)
    }

    expect (real_x - x).abs() < 0.501 and (underside - height).abs() < 0.001 and angle == 0.0
  }
}
