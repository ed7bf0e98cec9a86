// The lines of type above and below the picture.
import ./game
import ./inquest { Findings }
import ./narration { describe_breeze, thought, time_of_night }
import ./rules/best { tag_for }
import ./rules/hearing { aftermath, caption }
import ./rules/inspection { shows_tally, verdict }
import ./rules/night { night_ms }
import ./rules/pile { Landing }

pub view Gauges() {
  live believed = inquest.shown?.believed.size else game.night.memory.cubes.size
  live elapsed_ms = inquest.shown?.elapsed_ms else game.night.elapsed_ms

  <div class="gauges">
    <p class="believed">"Believed: " <b>{@believed.with_noun("cube", "cubes")}</b></p>
    if inquest.shown is some(event) {
      <p class="standing">"Standing: " <b>{event.pile.cubes.size.with_noun("cube", "cubes")}</b></p>
    } else {
      <p class="breeze">"Breeze: " <b>{describe_breeze(game.night.world.breeze())}</b></p>
    }
    <div class="clock">
      <b role="timer">{time_of_night(@elapsed_ms)}</b>
      <progress
        aria-label="Night used up"
        max="200"
        value={200 * @elapsed_ms / night_ms}
      ></progress>
      <span>"dawn"</span>
    </div>
  </div>
}

// The latest landing's caption stays up through a look, until another landing or the verdict.
pub view Captions() {
  <div class="captions">
    <p class="caption" role="status">
      if inquest.shown is some(event) {
        match event.cause {
          :look => "The wombat looked."
          :landing(cube, landing) => <Heard cube={cube} landing={landing}/>
        }
      } else if game.report is some(report) {
        "The inspector measures {report.height} mm, and says, “{verdict}”"
        if game.new_best_words is some(words) { " " <b>{words}</b> }
      } else if game.night.last_landing is some(landing) {
        <Heard cube={game.night.world.landed} landing={landing}/>
      } else if game.night.has_begun() {
        "Not a sound in the bush."
      } else {
        "Hold Backward to begin."
      }
    </p>
    if inquest.is_open {
      <Findings/>
    } else if game.new_best_words is none {
      <p class="thought">"“{thought(game.night, game.let_go_early)}”"</p>
    }
    // The tally and the tag are printed in the picture, where a screen reader can't get at them.
    <p class="tally sr-only" aria-live="polite" aria-atomic="true">
      if shows_tally(game.night) { {game.night.tally.totals()} }
    </p>
    <p class="best sr-only" aria-live="polite" aria-atomic="true">
      if tag_for(game.night, game.best) is some(tag) { {tag.words()} }
    </p>
  </div>
}

view Heard(cube: Int, landing: Landing) {
  <small>"Cube {cube}: "</small>
  "{caption(landing)} {aftermath(landing.cubes_lost())}"
}
