// The words that are printed in the picture itself.
import browser
import ../rules/hearing { noise_of, side_of }
import ../rules/motion { ease }
import ../rules/night { Night }
import ../rules/pile { top_of }
import ../rules/world { summit }
import ./press { Press }

// The latest landing's noise, on a sign that points the way it erred.
pub fn draw_noise(press: Press, night: Night) {
  landing = night.last_landing else return
  age = F64(night.ms_since_landing)
  direction = side_of(landing.error)?.sign else 0.0
  (x, height) = noise_place(night, direction)
  press.faded(1.0 - ease(age, from: 1000.0, to: 1300.0), () => {
    press.at(x, -height, () => {
      press.pen.scale(1.2, 1.2)
      press.pen.rotate(-0.1 * direction)
      draw_sign(press, noise_of(landing.error.abs()).word, direction)
    })
  })
}

// The sign's middle is near the top of the pink pile, since the real one's height is a secret.
pub fn noise_place(night: Night, direction: F64) -> (F64, F64) {
  believed = night.last_belief().cubes
  aside = direction * (45.0 + 7.0 * ease(F64(night.ms_since_landing), to: 200.0))
  above = if direction == 0.0 { 56.0 } else { -14.0 }
  (F64(top_of(believed)) + aside, summit(night.world.rock, believed.size) + above)
}

// It points left if `direction` is -1, right if it's 1, and neither way if it's 0.
pub fn draw_sign(press: Press, word: Str, direction: F64) {
  (left_tip, right_tip) = (min(-25.0, 35.0 * direction), max(25.0, 35.0 * direction))
  sign = Path2D("M-25-10H25L{right_tip} 0L25 10H-25L{left_tip} 0Z")
  press.knock_out(sign, margin: 1.8)
  press.line(sign, :blue, 1.2)
  press.letter(word, :blue, size: 11.0, room: 43.0)
}
