// The lines of type above and below the picture.
import ./game
import ./narration { describe_breeze, thought, time_of_night }
import ./rules/hearing { aftermath, caption }
import ./rules/inspection { shows_tally, verdict }
import ./rules/night { night_ms }

pub view Gauges() {
  <div class="gauges">
    <p class="believed">
      "Believed: " <b>{game.night.memory.cubes.size.with_noun("cube", "cubes")}</b>
    </p>
    <p class="breeze">"Breeze: " <b>{describe_breeze(game.night.world.breeze())}</b></p>
    <div class="clock">
      <b role="timer">{time_of_night(game.night.elapsed_ms)}</b>
      <progress
        aria-label="Night used up"
        max="200"
        value={200 * game.night.elapsed_ms / night_ms}
      ></progress>
      <span>"dawn"</span>
    </div>
  </div>
}

// The latest landing's caption stays up through a look, until another landing or the verdict.
pub view Captions() {
  <div class="captions">
    <p class="caption" role="status">
      if game.report is some(report) {
        "The inspector measures {report.height} mm, and says, “{verdict}”"
      } else if game.night.last_landing is some(landing) {
        <small>"Cube {game.night.world.landed}: "</small>
        "{caption(landing)} {aftermath(landing.cubes_lost())}"
      } else if game.night.has_begun() {
        "Not a sound in the bush."
      } else {
        "Hold Backward to begin."
      }
    </p>
    <p class="thought">"“{thought(game.night, game.let_go_early)}”"</p>
    // The tally is printed in the picture, where a screen reader can't get at it.
    <p class="tally sr-only" aria-live="polite" aria-atomic="true">
      if shows_tally(game.night) { {game.night.tally.totals()} }
    </p>
  </div>
}
