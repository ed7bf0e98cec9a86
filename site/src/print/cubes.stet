// Where each plate has its cubes. The blue plate is set from the world, and the pink from memory.
import ../rules/motion { ease, mix }
import ../rules/night { Night, clearance }
import ../rules/pile { half_cube, top_of }
import ../rules/rock { Rock }
import ../rules/world { World, summit }
import ./impression { correction }

// `x` and `height` are those of its middle, and `strength` is how much ink it has.
pub data Cube { x: F64, height: F64, angle: F64 = 0.0, strength: F64 = 1.0 }

fn stacked(rock: Rock, level: Int, place: Int) -> Cube {
  Cube { x: F64(place), height: summit(rock, level) + F64(half_cube) }
}

pub fn blue_cubes(world: World) -> List<Cube> {
  var cubes = List<Cube>()
  for level, place in world.pile.cubes { cubes.push(stacked(world.rock, level, place)) }
  if world.falling is some(cube) {
    cubes.push(Cube { x: cube.x, height: cube.height + F64(half_cube) })
  }

  cubes + world.strays.map(stray => Cube { x: stray.x, height: stray.height, angle: stray.angle })
}

// During a look, each remembered cube travels to where a real one is: first those on the pile, and
// then those that have fallen most recently.
pub fn pink_cubes(night: Night) -> List<Cube> {
  var cubes = List<Cube>()
  for level, place in night.last_belief().cubes {
    cubes.push(stacked(night.world.rock, level, place))
  }

  if not night.is_looking() {
    if imagined_fall(night) is some(cube) { cubes.push(cube) }
    return cubes
  }

  var real = blue_cubes(night.world)
  real[night.world.pile.cubes.size..].reverse()
  List.filled_by(real.size, i => {
    between(cubes.get(i) else Cube { ..real[i], strength: 0.0 }, real[i], correction(night))
  })
}

// In the wombat's mind, a falling cube swerves as much as it must to land perfectly.
fn imagined_fall(night: Night) -> Cube? {
  falling = try night.world.falling
  top = summit(night.world.rock, night.memory.cubes.size)
  Cube {
    x: mix(F64(top_of(night.memory.cubes)), falling.x, ease(falling.height - top, to: clearance)),
    height: max(falling.height, top) + F64(half_cube),
  }
}

fn between(from: Cube, to: Cube, share: F64) -> Cube {
  if share == 1.0 { return to }
  Cube {
    x: mix(from.x, to.x, share),
    height: mix(from.height, to.height, share * share),
    angle: mix(from.angle, to.angle, share),
    strength: mix(from.strength, to.strength, share),
  }
}
