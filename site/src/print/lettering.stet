// The words that are printed in the picture itself.
import browser
import ../rules/hearing { noise_of, side_of }
import ../rules/motion { ease }
import ../rules/night { Night }
import ../rules/pile { top_of }
import ../rules/world { summit }
import ./press { Press }
import ./sheet { Area }

// These are measured from a sign's middle. A pointed end reaches as far as `tip`.
const half_width = 25.0
const half_height = 10.0
const tip = 35.0

// A landing's sign is enlarged, and tilted if it points.
const noise_scale = 1.2
const noise_tilt = 0.1

// One that points appears beside the top of the pink pile, and slides outward. Any other is above
// it.
const aside = 45.0
const slide = 7.0
const below = 14.0
const above = 56.0

// The room that a landing's sign may take, measured from the top of the pink pile. Each allows a
// few millimetres for the sign's margin, and any tilt.
pub const side_signs = Area.around(
  0.0,
  below,
  across: aside + slide + noise_scale * tip + 3.0,
  up: noise_scale * half_height + 6.0,
)

pub const centre_sign = Area.around(
  0.0,
  -above,
  across: noise_scale * half_width + 3.0,
  up: noise_scale * half_height + 4.0,
)

// The latest landing's noise, on a sign that points the way it erred.
pub fn draw_noise(press: Press, night: Night) {
  landing = night.last_landing else return
  age = F64(night.ms_since_landing)
  direction = side_of(landing.error)?.sign else 0.0
  (x, height) = noise_place(night, direction)
  press.faded(1.0 - ease(age, from: 1000.0, to: 1300.0), () => {
    press.at(x, -height, () => {
      press.pen.scale(noise_scale, noise_scale)
      press.pen.rotate(-noise_tilt * direction)
      draw_sign(press, noise_of(landing.error.abs()).word, direction)
    })
  })
}

// The sign's middle is near the top of the pink pile, since the real one's height is a secret.
pub fn noise_place(night: Night, direction: F64) -> (F64, F64) {
  believed = night.last_belief().cubes
  across = direction * (aside + slide * ease(F64(night.ms_since_landing), to: 200.0))
  up = if direction == 0.0 { above } else { -below }
  (F64(top_of(believed)) + across, summit(night.world.rock, believed.size) + up)
}

// It points left if `direction` is -1, right if it's 1, and neither way if it's 0.
pub fn draw_sign(press: Press, word: Str, direction: F64) {
  (left, right, top, bottom) = (-half_width, half_width, -half_height, half_height)
  (left_tip, right_tip) = (min(left, tip * direction), max(right, tip * direction))
  sign = Path2D("M{left}{top}H{right}L{right_tip} 0L{right} {bottom}H{left}L{left_tip} 0Z")
  press.knock_out(sign, margin: 1.8)
  press.line(sign, :blue, 1.2)
  press.letter(word, :blue, size: 11.0, room: 43.0)
}
