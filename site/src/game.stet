// The night that's being played, and the loop that moves it on.
import ./audio
import ./inquest
import ./print/camera { camera_for }
import ./records
import ./rules/best { Best, announcement }
import ./rules/inspection { Report, inspect, verdict_ms }
import ./rules/motion { step_ms }
import ./rules/night { Intent, Night }
import ./rules/rock { Rock }
import ./stray_presses

// A hidden tab gets no frames, so a long gap counts as a short one and the night waits.
const longest_frame_ms = 250.0

pub var night = new_night(:loaf)
pub var camera = camera_for(@night)

// The height to beat, which is the rock's record as the night began. The record itself changes
// before the verdict.
pub var best = best_on(@night.world.rock)
pub var let_go_early = false
var unspent_ms = 0.0
var proposed: Rock? = none

// The rock that the player is being asked to abandon this night for.
pub live question: Rock? = if @night.is_at_stake() { @proposed } else { none }

// This is none until the inspector has spoken.
pub live report: Report? = if @night.morning_ms >= verdict_ms { inspect(@night) } else { none }

pub live new_best_words: Text? = if @report is some(report) {
  announcement(report, @best)
} else {
  none
}

// This doesn't wait for the inspector, since the player may not.
task keep_record {
  run while @night.is_over()

  records.enter(@night.world.rock, inspect(@night).height)
}

// Starts a night on the rock, or only asks if there are cubes to lose.
pub fn pick(rock: Rock, click: PointerEvent) {
  if @night.is_at_stake() {
    @proposed = rock
  } else {
    begin(rock)
    stray_presses.ignore_rest_of(click)
  }
}

pub fn keep_stacking() { @proposed = none }

pub fn abandon() {
  if @question is some(rock) { begin(rock) }
}

fn begin(rock: Rock) {
  @night = new_night(rock)
  @best = best_on(rock)
  @proposed = none
  @let_go_early = false
  inquest.forget()
}

fn new_night(rock: Rock) -> Night { Night(rock, weather_seconds: F64(Random.below(600))) }

fn best_on(rock: Rock) -> Best? { Best.of(try records.height_on(rock)) }

pub fn advance(frame_ms: F64, intent: Intent) {
  ms = min(frame_ms, longest_frame_ms)
  @unspent_ms += ms
  while @unspent_ms >= F64(step_ms) {
    @unspent_ms -= F64(step_ms)
    if @night.step(intent) is some(landing) { audio.announce(landing) }
  }

  if @night.wombat.is_raising { @let_go_early = false }
  @camera.glide(camera_for(@night), ms)
}

pub fn release() {
  if not @night.is_looking() { @let_go_early = not @night.release() }
}

pub fn look() { @night.look() }
