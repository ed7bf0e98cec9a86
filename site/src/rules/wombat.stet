// The wombat's body: how it shuffles, rises on its legs and sways. It stands to the left of the
// rock, so shuffling backward takes it to the right.
import ./motion { ease, mix, step_seconds }
import ./pile { Side }
import ./world { Falling }

// At full stretch, the rump leans this far back from where it rests.
pub const lean = 68.0

pub const furthest_stance = -48.0
pub const nearest_stance = 26.0
const shuffle_speed = 34.0
const stagger_speed = 45.0
const seconds_to_lower = 0.55

// The share of the rump's speed that a cube leaves with.
const fling = 0.3

pub type Wombat {
  // The middle of the rump's sway, once it's raised.
  pub readonly stance: F64 = -34.0,
  // This goes from 0 at rest to 1 at full stretch.
  pub readonly lift: F64 = 0.0,
  pub readonly is_raising: Bool = false,
  pub readonly is_walking: Bool = false,
  // This grows from 0 to 1 while the rump is held up, and widens the sway.
  pub readonly strain: F64 = 0.0,
  full_height: F64 = 0.0,
  stagger_left: F64 = 0.0,
  seconds: F64 = 0.0,
}

pub fn Wombat.new() -> Wombat { Wombat {} }

pub fn Wombat.is_down(self) -> Bool { @lift == 0.0 and not @is_raising }
pub fn Wombat.is_ready(self) -> Bool { @lift == 1.0 and @is_raising }

// The rump goes up first and back afterward, so that it clears the pile.
pub fn Wombat.rump_x(self) -> F64 {
  mix(@stance - lean, @stance + @sway_at(@seconds), ease(@lift, from: 0.45))
}

pub fn Wombat.rump_height(self) -> F64 { @full_height * ease(@lift, to: 0.85) }

// On tiptoe, the wombat needs this much more room above it.
pub const tiptoe_room = 26.0

// The same wombat for a small picture, in which it rises only a little and doesn't lean back.
pub fn Wombat.on_tiptoe(self) -> Wombat { Wombat { ..self, lift: 0.45 * @lift, full_height: 40.0 } }

// Two rhythms are mixed, so that one swing doesn't end where the last one did.
fn Wombat.sway_at(self, seconds: F64) -> F64 {
  width = (9.0 + @full_height / 22.0) * (1.0 + @strain)
  width * (0.75 * (seconds * 3.1).sin() + 0.25 * (seconds * 1.3).sin())
}

pub fn Wombat.raise(edit self, height: F64) {
  if not @is_down() { return }
  @is_raising = true
  @full_height = height
  @strain = 0.0
}

pub fn Wombat.lower(edit self) { @is_raising = false }

// The effort sends the wombat a step or two forward, so it has to line up each cube afresh.
pub fn Wombat.let_go(edit self) -> Falling {
  sway_speed = (@sway_at(@seconds + step_seconds) - @sway_at(@seconds)) / step_seconds
  @is_raising = false
  @stagger_left = 15.0 + 6.0 * (@seconds * 7.0).sin()
  Falling { x: @rump_x(), height: @rump_height(), speed: fling * sway_speed }
}

pub fn Wombat.step(edit self, shuffle: Side?) {
  @seconds += step_seconds
  if @is_ready() { @strain = min(@strain + step_seconds / 7.0, 1.0) }
  seconds_to_rise = 0.6 + @full_height / 600.0
  rate = if @is_raising { 1.0 / seconds_to_rise } else { -1.0 / seconds_to_lower }
  @lift = (@lift + rate * step_seconds).clamp(0.0, 1.0)
  @walk(if @is_raising { none } else { shuffle })
}

fn Wombat.walk(edit self, shuffle: Side?) {
  stagger = min(@stagger_left, stagger_speed * step_seconds)
  @stagger_left -= stagger
  stride = (shuffle?.sign else 0.0) * shuffle_speed * step_seconds - stagger
  @stance = (@stance + stride).clamp(furthest_stance, nearest_stance)
  @is_walking = stride != 0.0
}
