// What the page shows once the inspector has spoken.
import browser
import ./controls
import ./game
import ./inquest
import ./rules/inspection { Report, verdict }
import ./rules/rock { Rock }
import ./stage { copy_of_scene }

pub view ReportCard(report: Report) {
  <section class="report">
    <h2>"Office of Prominent Rocks"</h2>
    <dl>
      <div><dt>"Height"</dt><dd>"{report.height} mm"</dd></div>
      <div class="claimed"><dt>"Cubes claimed"</dt><dd>{report.believed}</dd></div>
      <div><dt>"Cubes standing"</dt><dd>{report.standing}</dd></div>
      <div><dt>"Cubes elsewhere"</dt><dd>{report.fallen}</dd></div>
      <div><dt>"Looks taken"</dt><dd>{report.looks}</dd></div>
    </dl>
    if game.new_best is some(words) { <p class="new-best">{words}</p> }
    <p class="remark">{report.remark()}</p>
    <p class="stamp">{verdict}</p>
  </section>
}

action keep_print() {
  skip if running

  picture = await copy_of_scene().blob("image/png") else return
  Files.download(File([picture], "adequate.png"))
}

fn start_on(rock: Rock, click: PointerEvent) {
  game.pick(rock)
  controls.ignore_rest_of(click)
}

pub view Choices() {
  live rock = game.night.world.rock
  live is_after_inquest = inquest.sitting == :closed

  <ButtonRow>
    <button class="again" autofocus={not @is_after_inquest} on.click={start_on(@rock, event)}>
      "Another night"
    </button>
    if @rock.next() is some(next) {
      <button on.click={start_on(next, event)}>"Next rock"</button>
    }
    <button on.click={keep_print()}>"Keep the print"</button>
    if game.night.world.landed > 0 {
      <button autofocus={@is_after_inquest} on.click={inquest.open()}>"Inquest"</button>
    }
  </ButtonRow>
}

// One row takes another's place at a press. So the rest of a held Enter or a double click was meant
// for a button that has gone. Stet drops that second click, but would let it move the focus.
pub view ButtonRow(children: view(), ...div) {
  <div
    class="controls choices"
    on.mousedown={if event.click_count > 1 { event.prevent_default() }}
    on.keydown={if event.key == "Enter" and event.repeat { event.prevent_default() }}
    ...
  >
    children()
  </div>
}
