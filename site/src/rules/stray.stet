// A cube that has missed the pile or come off it, and tumbles down its side to the ground.
import math { pi }
import ./berth { berth_after }
import ./motion { gravity, mix, step_ms, step_seconds }
import ./pile { Side, cube_size, half_cube }
import ./rock { Rock }

const radius = F64(half_cube)

// Every cube bounces for as long, so the first twelve to reach the ground are the first at rest.
const bouncing_ms = 900
const bounces = 3.0

// `nearness` is how far a cube has come toward the viewer.
pub data Pose { x: F64, nearness: F64 = 0.0, angle: F64 }

// The way from where a cube reached the ground to its berth, and how long it has been on it.
pub data Bounce { from: Pose, to: Pose, ms: Int = 0 }

// `x` and `height` are those of its middle, and `speed` is outward, toward `side`. Anything
// that it glances off sends it outward at `glancing_speed` or more.
pub data Stray {
  x: F64,
  height: F64,
  side: Side,
  speed: F64,
  glancing_speed: F64,
  climb: F64 = 0.0,
  angle: F64 = 0.0,
  nearness: F64 = 0.0,
  // A cube that missed is still carried by the breeze, and doesn't spin, until it hits something.
  is_untouched: Bool = false,
  bounce: Bounce? = none,
  is_resting: Bool = false,
}

pub fn step_strays(edit strays: [Stray], rock: Rock, standing: [Int], breeze: F64) {
  claim every i, stray in old strays { not stray.is_resting or identical(strays[i], stray) }

  for i in 0..strays.size {
    if strays[i].is_resting { continue }
    if strays[i].bounce is some(bounce) {
      strays[i].follow(Bounce { ..bounce, ms: bounce.ms + step_ms })
    } else if strays[i].tumble(rock, standing, breeze) {
      side = strays[i].side
      earlier = strays.count(other => other.side == side and other.bounce is not none)
      strays[i].hit_ground(rock, earlier)
    }
  }
}

// Returns whether it has reached the ground.
fn Stray.tumble(edit self, rock: Rock, standing: [Int], breeze: F64) -> Bool {
  @x += @side.sign * @speed * step_seconds
  if @is_untouched {
    @x += breeze * step_seconds
  } else {
    @angle += @side.sign * @speed / radius * step_seconds
  }

  next_height = @height + @climb * step_seconds
  @climb -= gravity * step_seconds
  if is_blocked(@x, next_height, rock, standing) {
    @is_untouched = false
    @climb *= 0.8
    @speed = max(@speed, @glancing_speed)
    return false
  }

  @height = max(next_height, radius)
  next_height <= radius
}

// It will roll a quarter turn for each cube's width that it has to go.
fn Stray.hit_ground(edit self, rock: Rock, earlier: Size) {
  berth = berth_after(earlier)
  x = @side.sign * (rock.foot + F64(berth.gap))
  quarter_turns = (@angle / (pi / 2.0) + (x - @x) / F64(cube_size)).round()
  @is_untouched = false
  @bounce = Bounce {
    from: Pose { x: @x, angle: @angle },
    to: Pose { x, nearness: F64(berth.nearness), angle: quarter_turns * pi / 2.0 + berth.tilt },
  }
}

// It slows as it goes, and each bounce is lower than the last. They're higher if it has far to go.
fn Stray.follow(edit self, bounce: Bounce) {
  Bounce { from, to, ms } = bounce
  time_left = 1.0 - F64(ms) / F64(bouncing_ms)
  way_left = time_left * time_left
  leap = 10.0 + 0.3 * (to.x - from.x).abs()
  @x = mix(to.x, from.x, way_left)
  @nearness = mix(to.nearness, from.nearness, way_left)
  @angle = mix(to.angle, from.angle, way_left)
  @height = radius + leap * way_left * (bounces * pi * time_left).sin().abs()
  @is_resting = ms >= bouncing_ms
  @bounce = bounce
}

// Whether a cube with its middle there would be partly inside the rock or the pile.
pub fn is_blocked(x: F64, height: F64, rock: Rock, standing: [Int]) -> Bool {
  underside = height - radius
  if underside < rock.height and x.abs() < rock.reach_at(underside) + radius { return true }
  for level, place in standing {
    gap = underside - rock.height - F64(level * cube_size)
    if max(gap.abs(), (x - F64(place)).abs()) < F64(cube_size) { return true }
  }

  false
}
