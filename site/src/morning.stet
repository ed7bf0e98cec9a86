// What the page shows once the inspector has spoken.
import browser
import ./game
import ./rules/inspection { Report, verdict }

pub view ReportCard(report: Report) {
  <section class="report">
    <h2>"Office of Prominent Rocks"</h2>
    <dl>
      <div><dt>"Height"</dt><dd>"{report.height} mm"</dd></div>
      <div class="claimed"><dt>"Cubes claimed"</dt><dd>{report.believed}</dd></div>
      <div><dt>"Cubes standing"</dt><dd>{report.standing}</dd></div>
      <div><dt>"Cubes elsewhere"</dt><dd>{report.fallen}</dd></div>
      <div><dt>"Looks taken"</dt><dd>{report.looks}</dd></div>
    </dl>
    <p class="remark">{report.remark()}</p>
    <p class="stamp">{verdict}</p>
  </section>
}

action keep_print() {
  skip if running

  canvas = document.element("canvas#scene")
  picture = await canvas.blob("image/png") else return
  Files.download(File([picture], "adequate.png"))
}

pub view Choices() {
  <div class="controls choices">
    <button autofocus on.click={game.pick(game.night.world.rock)}>"Another night"</button>
    if game.night.world.rock.next() is some(rock) {
      <button on.click={game.pick(rock)}>"Next rock"</button>
    }
    <button on.click={keep_print()}>"Keep the print"</button>
  </div>
}
