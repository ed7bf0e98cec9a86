// The sky, the bush and the rock.
import browser
import math { pi }
import random
import ../rules/motion { ease, mix }
import ../rules/rock { Rock }
import ./press { Press, box, disc, oval }
import ./sheet { Area, Frame }

const sky_bands = 36

// The trees stand at the back of the ground, whose front is below the foot of any frame.
const back_of_ground = -8.0
const front_of_ground = 50.0

pub fn ground_area(frame: Frame) -> Area {
  Area {
    left: frame.left,
    top: back_of_ground,
    right: frame.left + frame.width,
    bottom: front_of_ground,
  }
}

// `hour` goes from 0 at dusk to 1 at dawn.
pub fn draw_sky(press: Press, frame: Frame, hour: F64) {
  daylight = ease(hour, from: 0.8)
  band_height = -frame.top / F64(sky_bands)
  for band in 0..sky_bands {
    depth = F64(band) / F64(sky_bands)
    strip = box(frame.left, frame.top + F64(band) * band_height, frame.width, band_height)
    press.tint(strip, :blue, mix(1.0 - 0.72 * depth.powi(2), 0.3 - 0.42 * depth, daylight))
  }

  press.faded(1.0 - daylight, () => draw_stars(press, frame))
  press.faded(daylight, () => press.at(-130.0, mix(0.0, -112.0, daylight), () => draw_sun(press)))
}

fn draw_sun(press: Press) {
  for _ in 0..14 {
    press.pen.rotate(pi / 7.0)
    press.knock_out(Path2D("M0 0L1400-110V110Z"))
  }

  press.knock_out(disc(0.0, 0.0, 44.0), margin: 5.0)
  press.line(disc(0.0, 0.0, 44.0), :blue, 1.0)
}

fn draw_stars(press: Press, frame: Frame) {
  star = Path2D("M0-4Q.5-.5 4 0Q.5.5 0 4Q-.5.5-4 0Q-.5-.5 0-4")
  var rng = random.new(7)
  for _ in 0..46 {
    size = (0.35 + rng.float().powi(4)) * frame.width / 400.0
    press.at(frame.left + rng.float() * frame.width, frame.top * mix(0.4, 1.0, rng.float()), () => {
      press.pen.scale(size, size)
      press.knock_out(star)
    })
  }
}

// Curls of wind ride on the air, and are longer the harder it blows.
pub fn draw_wind(press: Press, frame: Frame, air_travel: F64, bend: F64) {
  tail = 14.0 + 50.0 * bend.abs()
  curl =
    Path2D("M{-tail} 2Q{-tail / 2.0}-3 0 0C11 1 11-11 4-10C0-9 0-5 3-5M{-0.7 * tail} 7Q-12 3 2 6")
  var rng = random.new(11)
  for lane in 0..9 {
    across = (rng.float() + air_travel / mix(70.0, 110.0, rng.float())).floor_mod(1.0)
    press.at(
      frame.left + mix(-80.0, frame.width + 80.0, across),
      frame.top * (0.3 + 0.07 * F64(lane)),
      () => {
        press.pen.scale(1.0.copysign(bend), 1)
        press.faded(ease(bend.abs(), to: 0.35), () => press.knock_out_line(curl, 1.5))
      },
    )
  }
}

// The pink moon stays wherever the wombat last saw it.
pub fn draw_moons(press: Press, frame: Frame, hour: F64, remembered_hour: F64) {
  face = disc(0.0, 0.0, 17.0)
  craters = [disc(-6.0, -5.0, 4.2), disc(6.0, 3.0, 3.0), disc(-3.0, 8.0, 2.0)]
  for shown in [hour, remembered_hour] {
    at_moon(press, frame, shown, () => press.knock_out(face, margin: 2.0))
  }

  at_moon(press, frame, hour, () => {
    press.line(face, :blue, 0.9)
    for crater in craters { press.tint(crater, :blue, 0.35) }
  })

  at_moon(press, frame, remembered_hour, () => {
    press.tint(face, :pink, 0.35)
    press.line(face, :pink, 1.2)
    for crater in craters { press.fill(crater, :pink) }
  })
}

fn at_moon(press: Press, frame: Frame, hour: F64, draw: fn()) {
  x = frame.left + frame.width * mix(0.1, 0.92, hour)
  press.at(x, frame.top * (0.74 + 0.13 * (hour * pi).sin()), () => {
    size = min(frame.width, frame.height) / 290.0
    press.pen.scale(size, size)
    draw()
  })
}

// `drift` is how far the pink plate has slipped, and `bend` how far the breeze pushes things over.
pub fn draw_bush(press: Press, frame: Frame, drift: F64, bend: F64) {
  hills = ridge(frame, x => 44.0 + 15.0 * (x / 83.0 + 2.0).sin() + 6.0 * (x / 31.0).sin())
  press.knock_out(hills)
  press.tint(hills, :blue, 0.1)
  press.line(hills, :blue, 0.7)
  press.slipped(drift, () => press.tint(hills, :pink, 0.07))

  for (x, size) in [(-520.0, 1.2), (-345.0, 0.8), (-232.0, 1.0), (238.0, 0.85), (370.0, 1.25)] {
    press.at(x, back_of_ground, () => draw_gum_tree(press, size, drift, bend))
  }

  ground = ridge(frame, x => 9.0 + 1.5 * (x / 23.0).sin())
  press.knock_out(ground)
  press.tint(ground, :blue, 0.04)
  press.line(ground, :blue, 1.1)
  press.line(grass(frame, bend), :blue, 0.9)
  press.slipped(drift, () => press.line(grass(frame, bend), :pink, 0.9))
}

fn ridge(frame: Frame, height_at: fn(F64) -> F64) -> Path2D {
  shape = Path2D()
  (left, right) = (frame.left - 20.0, frame.left + frame.width + 20.0)
  shape.move_to(left, 60)
  for step in 0..=80 {
    x = mix(left, right, F64(step) / 80.0)
    shape.line_to(x, -height_at(x))
  }

  shape.line_to(right, 60)
  shape
}

fn draw_gum_tree(press: Press, size: F64, drift: F64, bend: F64) {
  press.pen.transform(size, 0, -0.05 * bend, size, 0, 0)
  press.line(Path2D("M0 0C3-30-4-52 1-76"), :blue, 4.0)
  press.line(Path2D("M1-76Q8-100 3-128M0-62Q-18-78-24-104M1-76Q20-82 27-98"), :blue, 2.2)
  leaves = Path2D("M-20 4C-28-2-19-11-12-9C-10-19 8-20 12-10C23-12 28 1 19 5Q0 9-20 4")
  for (x, y) in [(3.0, -130.0), (-25.0, -106.0), (28.0, -99.0)] {
    press.at(x, y, () => press.fill(leaves, :blue))
    press.slipped(drift, () => press.tint(leaves, :pink, 0.6), x: x, y: y)
  }
}

fn grass(frame: Frame, bend: F64) -> Path2D {
  blades = Path2D()
  var rng = random.new(3)
  for tuft in -40..40 {
    (x, y) = (27.0 * (F64(tuft) + rng.float()), mix(20.0, 40.0, rng.float()))
    length = mix(7.0, 15.0, rng.float())
    if x < frame.left - 20.0 or x > frame.left + frame.width + 20.0 { continue }
    for splay in [-0.45, -0.1, 0.15, 0.5] {
      angle = splay + 0.8 * bend
      root = x + 3.0 * splay
      blades.move_to(root, y)
      blades.quadratic_curve_to(
        root,
        y - 0.6 * length,
        root + length * angle.sin(),
        y - length * angle.cos(),
      )
    }
  }

  blades
}

// The wombat is never wrong about the rock, so both inks always agree on it.
pub fn draw_rock(press: Press, rock: Rock) {
  whole = rock_slice(rock, from: -1.0)
  press.tint(oval(6.0, 1.0, rock.foot + 14.0, 5.0), :blue, 0.5)
  press.knock_out(whole, margin: 1.6)
  press.tint(whole, :pink, 0.4)
  press.tint(whole, :blue, 0.25)
  press.tint(rock_slice(rock, from: 0.35), :blue, 0.62)
  for (across, up) in [(-0.55, 0.2), (-0.3, 0.62), (0.0, 0.35)] {
    height = up * rock.height
    press.at(across * rock.reach_at(height), -height, () => {
      press.line(Path2D("M-4-2L0 0L1 4M0 0L4-2"), :blue, 0.8)
    })
  }

  press.line(whole, :blue, 1.4)
  press.line(whole, :pink, 1.4)
}

// The part of the rock from `from` to its right edge, where -1 is its left edge and 1 its right.
fn rock_slice(rock: Rock, from: F64) -> Path2D {
  shape = Path2D()
  heights = [0.0, 0.14, 0.3, 0.46, 0.62, 0.77, 0.88, 0.96, 1.0].map(share => share * rock.height)
  for i, height in heights {
    shape.line_to(from * rock.reach_at(height) + F64(i % 2), -height)
  }

  for i, height in reverse heights { shape.line_to(rock.reach_at(height) - F64(i % 2), -height) }
  shape.close_path()
  shape
}
