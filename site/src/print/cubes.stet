// Where each plate has its cubes. The blue plate is set from the world, and the pink from memory.
import ../rules/history { Event }
import ../rules/motion { ease, mix, step_ms }
import ../rules/night { Night, clearance, stare_ms }
import ../rules/pile { half_cube, top_of }
import ../rules/rock { Rock }
import ../rules/world { World, summit }
import ./impression { correction }

// `x` and `height` are those of its middle, and `strength` is how much ink it has. One that
// `is_lying` is at rest on the ground.
pub data Cube { x: F64, height: F64, angle: F64 = 0.0, strength: F64 = 1.0, is_lying: Bool = false }

pub fn blue_cubes(world: World) -> List<Cube> {
  claim result.size == world.landed + (if world.falling is none { 0 } else { 1 })
  claim begins_with_pile(result, world.rock, world.pile.cubes)
  claim if world.falling is some(cube) {
    identical(result[world.landed], Cube { x: cube.x, height: cube.height + 10.0 })
  }

  var cubes = stacked(world.rock, world.pile.cubes) + fallen(world).reversed()
  if world.falling is some(cube) {
    cubes.push(Cube { x: cube.x, height: cube.height + F64(half_cube) })
  }

  cubes
}

// Both plates list the pile, and then the fallen cubes from the latest back. So during a look, each
// pink cube can travel to the blue one that has the same position in the list.
pub fn pink_cubes(night: Night) -> List<Cube> {
  claim if night.gaze is :away {
    begins_with_pile(result, night.world.rock, night.memory.cubes)
  }

  // Each cube is there once, so the plate has no room to show where an unseen one really went.
  claim result.size == night.world.landed + (if night.world.falling is none { 0 } else { 1 })

  // By the last step of even the shortest look, the two plates have the very same cubes.
  claim if night.gaze is :looking(_) and night.ms_since_turn >= stare_ms - step_ms {
    identical(result, blue_cubes(night.world))
  }

  belief = night.last_belief()
  var cubes =
    stacked(night.world.rock, belief.cubes) + fallen(night.world)[..belief.fallen].reversed()
  if imagined_fall(night) is some(cube) { cubes.push(cube) }
  if not night.is_looking() { return cubes }

  real = blue_cubes(night.world)
  List.filled_by(real.size, i => between(cubes[i], real[i], correction(night)))
}

// The cubes on a page of the inquest. Those that were `lost` are where they were as the cube
// landed.
pub data Exhibit { blue: List<Cube>, pink: List<Cube>, lost: List<Cube> }

pub fn exhibit_of(rock: Rock, event: Event) -> Exhibit {
  claim result.blue.size == event.pile.cubes.size
    and begins_with_pile(result.blue, rock, event.pile.cubes)
  claim result.pink.size == event.believed.size
    and begins_with_pile(result.pink, rock, event.believed)
  claim if event.cause is :landing(_, landing) and landing.spill is some(spill) {
    result.lost.size == spill.cubes.size
      and begins_with_pile(result.blue + result.lost, rock, event.pile.cubes + spill.cubes)
  } else {
    result.lost.is_empty()
  }

  standing = event.pile.cubes.size
  real = stacked(rock, event.pile.cubes + (event.spill()?.cubes else []))
  Exhibit { blue: real[..standing], pink: stacked(rock, event.believed), lost: real[standing..] }
}

spec fn begins_with_pile(cubes: [Cube], rock: Rock, places: [Int]) -> Bool {
  cubes.size >= places.size and every level, place in places {
    identical(cubes[level], Cube { x: F64(place), height: rock.height + F64(20 * level) + 10.0 })
  }
}

fn stacked(rock: Rock, places: [Int]) -> List<Cube> {
  List.filled_by(places.size, level => {
    Cube { x: F64(places[level]), height: summit(rock, level) + F64(half_cube) }
  })
}

// A cube that's nearer to the viewer is lower on the sheet.
fn fallen(world: World) -> List<Cube> {
  List.filled_by(world.strays.size, i => {
    stray = world.strays[i]
    height = stray.height - stray.nearness
    Cube { x: stray.x, height, angle: stray.angle, is_lying: stray.is_resting }
  })
}

// In the wombat's mind, a falling cube swerves as much as it must to land perfectly.
fn imagined_fall(night: Night) -> Cube? {
  falling = try night.world.falling
  believed = night.last_belief().cubes
  top = summit(night.world.rock, believed.size)
  Cube {
    x: mix(F64(top_of(believed)), falling.x, ease(falling.height - top, to: clearance)),
    height: max(falling.height, top) + F64(half_cube),
  }
}

fn between(from: Cube, to: Cube, share: F64) -> Cube {
  if share == 1.0 { return to }
  Cube {
    x: mix(from.x, to.x, share),
    height: mix(from.height, to.height, share * share),
    angle: mix(from.angle, to.angle, share),
    is_lying: from.is_lying,
  }
}
