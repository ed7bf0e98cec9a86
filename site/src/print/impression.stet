// How the two plates sit on the paper at one moment of the night.
import ../rules/motion { ease, mix }
import ../rules/night { Night, night_ms, stare_ms, turn_ms }
import ./wombat_figure { Mood }

// A look shows both piles as they were for this long, and then the pink one slides into place.
const gawp_ms = 1300.0
const registered_ms = F64(stare_ms) - 200.0

const fade_ms = 900.0
const widest_drift = 5.5

// How far the night has gone, from 0 to 1.
pub fn hour(night: Night) -> F64 { F64(night.elapsed_ms) / F64(night_ms) }

// How far the pink plate has been moved back into register by the present look, from 0 to 1.
pub fn correction(night: Night) -> F64 {
  if not night.is_looking() { return 0.0 }
  ease(F64(night.ms_since_turn), from: gawp_ms, to: registered_ms)
}

pub fn remembered_hour(night: Night) -> F64 {
  mix(F64(night.last_belief().as_of_ms) / F64(night_ms), hour(night), correction(night))
}

// How far the pink scenery has slipped. It goes by time alone, and so gives nothing away.
pub fn drift(night: Night) -> F64 {
  widest_drift * (1.0 - (3.0 * (remembered_hour(night) - hour(night))).exp())
}

// How much ink the real cubes have. They're gone before there's time to drop another, and come
// back in the morning.
pub fn blue_strength(night: Night) -> F64 {
  claim if night.gaze is :looking(_) and night.ms_since_turn >= turn_ms { result == 1.0 }
  claim if night.gaze is :away and night.ms_since_turn >= 900 and not night.is_dawn() {
    result == 0.0
  }

  if night.is_looking() { return facing(night) }
  max(1.0 - ease(F64(night.ms_since_turn), to: fade_ms), ease(F64(night.morning_ms), to: fade_ms))
}

pub fn facing(night: Night) -> F64 {
  turned = ease(F64(night.ms_since_turn), to: F64(turn_ms))
  if night.is_looking() { turned } else { 1.0 - turned }
}

pub fn mood(night: Night) -> Mood {
  if night.wombat.is_raising { return :straining }
  if not night.is_looking() { return :smug }
  was_wrong = night.last_belief().cubes != night.memory.cubes
  if was_wrong and correction(night) < 1.0 { :aghast } else { :calm }
}
