// What the page shows once the inspector has spoken.
import browser
import ./game
import ./inquest
import ./layout { ButtonRow }
import ./rules/inspection { Report, verdict }
import ./stage { copy_of_scene }

pub view ReportCard(report: Report) {
  <section class="report">
    <h2>"Office of Prominent Rocks"</h2>
    <dl>
      <div><dt>"Height"</dt><dd>"{report.height} mm"</dd></div>
      <div class="claimed"><dt>"Cubes claimed"</dt><dd>{report.believed}</dd></div>
      <div><dt>"Cubes standing"</dt><dd>{report.standing}</dd></div>
      <div><dt>"Cubes elsewhere"</dt><dd>{report.fallen}</dd></div>
      <div><dt>"Looks taken"</dt><dd>{report.looks}</dd></div>
    </dl>
    if game.new_best_words is some(words) { <p class="new-best">{words}</p> }
    <p class="remark">{report.remark()}</p>
    <p class="stamp">{verdict}</p>
  </section>
}

action keep_print() {
  skip if running

  picture = await copy_of_scene().blob("image/png") else return
  Files.download(File([picture], "adequate.png"))
}

pub view Choices() {
  live rock = game.night.world.rock
  live is_after_inquest = inquest.sitting == :closed

  <ButtonRow>
    <button class="again" autofocus={not @is_after_inquest} on.click={game.pick(@rock, event)}>
      "Another night"
    </button>
    if @rock.next() is some(next) {
      <button on.click={game.pick(next, event)}>"Next rock"</button>
    }
    <button on.click={keep_print()}>"Keep the print"</button>
    if game.night.world.landed > 0 {
      <button autofocus={@is_after_inquest} on.click={inquest.open()}>"Inquest"</button>
    }
  </ButtonRow>
}
