// Things as they are. Nothing here knows which way the wombat faces, or what it believes.
import ./motion { gravity, step_seconds }
import ./pile { Landing, Pile, Side, Spill, cube_size, half_cube }
import ./rock { Rock }
import ./stray { Stray, step_strays }

// A cube on its way down. `height` is that of its underside, and `speed` is rightward.
pub data Falling { x: F64, height: F64, speed: F64 = 0.0, climb: F64 = 0.0 }

pub type World {
  pub readonly rock: Rock,
  pub readonly pile: Pile,
  pub readonly falling: Falling? = none,
  pub readonly strays: List<Stray> = [],
  pub readonly landed: Int = 0,
  // How far to the right the air has moved since dusk.
  pub readonly air_travel: F64 = 0.0,
  weather_seconds: F64,
}
  // Every cube that has come down is either on the pile or off it.
  claim @landed == @pile.cubes.size + @strays.size
  // The pile stands on this rock's own top, and not on the air beside it.
  claim @pile.crown == @rock.crown

// `weather_seconds` is where the night begins in the rock's pattern of gusts.
pub fn World.new(rock: Rock, weather_seconds: F64) -> World {
  claim result.rock == rock and result.landed == 0 and result.falling is none

  World { rock, pile: Pile(rock.crown), weather_seconds }
}

pub fn World.breeze(self) -> F64 { @rock.breeze(@weather_seconds) }

// How far above the ground a pile of this many cubes ends.
pub fn summit(rock: Rock, count: Int) -> F64 { rock.height + F64(count * cube_size) }

pub fn World.drop(edit self, cube: Falling) {
  proved require @falling is none
  claim identical(self, World { ..old self, falling: cube })

  @falling = cube
}

pub fn World.step(edit self) -> Landing? {
  claim @rock == old @rock

  // Only a landing changes the pile, and none goes unreported.
  claim if result is none { identical(@pile, old @pile) and @landed == old @landed }
  claim if result is not none { @landed == old @landed + 1 and old @falling is not none }
  claim @pile.cubes.size <= old @pile.cubes.size + 1

  // A falling cube goes where its own speed and the breeze take it, until it reaches the top of the
  // real pile. Its error is measured from there, to the nearest millimetre.
  claim if old @falling is some(cube) {
    spec x = cube.x + (cube.speed + @breeze()) * step_seconds
    spec height = cube.height + cube.climb * step_seconds
    if height > @rock.height + F64(20 * old @pile.cubes.size) {
      result is none
        and @falling is some(next)
        and identical((next.x, next.height, next.speed), (x, height, cube.speed))
    } else {
      @falling is none
        and result is some(landing)
        and landing.error == x.round().to_int_clamped() - (old @pile.cubes.last() else 0)
    }
  } else {
    @falling is none
  }

  // The cube joins the pile where the error says, whether or not it stays there.
  claim if result is some(landing) {
    spec stacked = old @pile.cubes + [(old @pile.cubes.last() else 0) + landing.error]
    match landing.spill {
      some(spill) => @pile.cubes + spill.cubes == stacked
      none => @pile.cubes == stacked
    }
  }

  // Each cube that comes off starts its tumble from its own place, toward the side that gave way.
  claim if result?.spill is some(spill) {
    @strays.size == old @strays.size + spill.cubes.size and every i, place in spill.cubes {
      spec stray = @strays[old @strays.size + i]
      identical(stray.x, F64(place)) and stray.side == spill.side
    }
  }

  // Nothing stirs a fallen cube that's at rest.
  claim every i, stray in old @strays { not stray.is_resting or identical(@strays[i], stray) }

  @weather_seconds += step_seconds
  breeze = @breeze()
  @air_travel += breeze * step_seconds
  step_strays(edit @strays, @rock, @pile.cubes, breeze)

  cube = blown(try @falling, breeze)
  if cube.height > summit(@rock, @pile.cubes.size) {
    @falling = cube
    return none
  }

  @falling = none
  @landed += 1
  landing = @pile.land(cube.x.round().to_int_clamped())
  if landing.spill is some(spill) {
    if @pile.is_cleared_by(landing.error) {
      @strays.push(passing(cube, spill.cubes[0], spill.side, @weather_seconds))
    } else {
      @strays.append(strays_from(spill, @rock, @pile.cubes.size, @weather_seconds))
    }
  }

  landing
}

fn blown(cube: Falling, breeze: F64) -> Falling {
  Falling {
    ..cube,
    x: cube.x + (cube.speed + breeze) * step_seconds,
    height: cube.height + cube.climb * step_seconds,
    climb: cube.climb - gravity * step_seconds,
  }
}

// A cube that clears the top carries on as it was going.
fn passing(cube: Falling, place: Int, side: Side, seconds: F64) -> Stray {
  Stray {
    x: F64(place),
    height: cube.height + F64(half_cube),
    side,
    speed: side.sign * cube.speed,
    glancing_speed: glancing_speed_of(0, seconds),
    climb: cube.climb,
    is_untouched: true,
  }
}

// The column swings out from where it broke, so its higher cubes leave faster.
fn strays_from(spill: Spill, rock: Rock, level: Int, seconds: F64) -> List<Stray> {
  claim result.size == spill.cubes.size

  List.filled_by(spill.cubes.size, i => Stray {
    x: F64(spill.cubes[i]),
    height: summit(rock, level + i) + F64(half_cube),
    side: spill.side,
    speed: 34.0 * F64(i + 1).sqrt(),
    glancing_speed: glancing_speed_of(i, seconds),
  })
}

// No two cubes bounce quite alike. `level` counts up from the lowest of those that fell together.
fn glancing_speed_of(level: Int, seconds: F64) -> F64 {
  85.0 + 35.0 * (9.0 * seconds + 2.4 * F64(level)).sin()
}
