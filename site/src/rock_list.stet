// The choice of rocks. Picking one starts a new night on it, or asks if there are cubes to lose.
import ./game
import ./layout { show_game }
import ./records
import ./rules/rock { Rock, weather_on }

// Asking scrolls nothing, so a second click finds the same rock.
fn choose(rock: Rock, click: PointerEvent) {
  game.pick(rock, click)
  if game.question is none { show_game() }
}

pub view RockList() {
  live chosen = game.night.world.rock

  <section class="rocks">
    <h2>"Tonight's rock"</h2>
    <div>
      for rock in Rock.all {
        <button aria-pressed={rock == @chosen} on.click={choose(rock, event)}>
          {rock.title}
          if records.height_on(rock) is some(height) { <small>" best {height} mm"</small> }
        </button>
      }
    </div>
    <p>{weather_on(@chosen).forecast}</p>
  </section>
}
