// The choice of rocks. Picking one starts a new night on it.
import ./game
import ./records
import ./rules/rock { Rock, weather_on }

// On a phone the list is below the game, which has to be brought back into view.
fn choose(rock: Rock) {
  game.begin(rock)
  Window.scroll_into_view("stage")
}

pub view RockList() {
  live chosen = game.night.world.rock

  <section class="rocks">
    <h2>"Tonight's rock"</h2>
    <div>
      for rock in Rock.all {
        <button aria-pressed={rock == @chosen} on.click={choose(rock)}>
          {rock.title}
          if records.best_on(rock) is some(height) { <small>" best {height} mm"</small> }
        </button>
      }
    </div>
    <p>{weather_on(@chosen).forecast}</p>
  </section>
}
