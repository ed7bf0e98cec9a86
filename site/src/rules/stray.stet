// A cube that has missed the pile or come off it, and tumbles down its side to the ground.
import math { pi }
import ./motion { gravity, step_seconds }
import ./pile { Side, cube_size, half_cube }
import ./rock { Rock }

const radius = F64(half_cube)
const bounce = 0.35
const slowest_bounce = 60.0

// `x` and `height` are those of its middle, and `speed` is outward, toward `side`. Anything
// that it glances off sends it outward at `glancing_speed` or more.
pub data Stray {
  x: F64,
  height: F64,
  side: Side,
  speed: F64,
  glancing_speed: F64,
  climb: F64 = 0.0,
  angle: F64 = 0.0,
  // A cube that missed is still carried by the breeze, and doesn't spin, until it hits something.
  is_untouched: Bool = false,
  is_resting: Bool = false,
}

pub fn Stray.step(edit self, rock: Rock, standing: [Int], breeze: F64) {
  if @is_resting { return }
  @x += @side.sign * @speed * step_seconds
  if @is_untouched {
    @x += breeze * step_seconds
  } else {
    @angle += @side.sign * @speed / radius * step_seconds
  }

  next_height = @height + @climb * step_seconds
  @climb -= gravity * step_seconds
  if is_blocked(@x, next_height, rock, standing) {
    @is_untouched = false
    @climb *= 0.8
    @speed = max(@speed, @glancing_speed)
  } else if next_height > radius {
    @height = next_height
  } else {
    @hit_ground()
  }
}

fn Stray.hit_ground(edit self) {
  @is_untouched = false
  @height = radius
  @is_resting = -@climb < slowest_bounce
  @climb *= -bounce
  @speed *= 0.6
  if @is_resting { @angle = (@angle / (pi / 2.0)).round() * pi / 2.0 }
}

// Whether a cube with its middle there would be partly inside the rock or the pile.
pub fn is_blocked(x: F64, height: F64, rock: Rock, standing: [Int]) -> Bool {
  underside = height - radius
  if underside < rock.height and x.abs() < rock.reach_at(underside) + radius { return true }
  for level, place in standing {
    gap = underside - rock.height - F64(level * cube_size)
    if max(gap.abs(), (x - F64(place)).abs()) < F64(cube_size) { return true }
  }

  false
}
