import ./audio { SoundSwitch }
import ./controls
import ./game
import ./inquest
import ./morning { Choices, ReportCard }
import ./question { Question }
import ./readouts { Captions, Gauges }
import ./rock_list { RockList }
import ./rules/night { Night }
import ./speaker { Speaker, WebAudio }
import ./stage { Stage }
import ./stray_presses

with Speaker = WebAudio {}

// A speaker that hasn't been woken plays nothing.
claim before WebAudio.play(_, _) { WebAudio.wake called }

// Nothing but Abandon replaces a night that has cubes to lose.
claim before game.begin(_) {
  Night.is_at_stake returned false or stray_presses.means_abandon returned true
}

view Page() {
  <main
    on.keydown={
      controls.key_down(event)
      inquest.key_down(event)
    }
    on.keydown.escape={question.keep_stacking()}
    on.keyup={controls.key_up(event)}
  >
    <header>
      <h1>"The Wombat Cannot Look"</h1>
      <p>
        "It wishes to leave a tall pile of cubes on a prominent rock. "
        "For anatomical reasons, it must do this facing away."
      </p>
    </header>
    <div id="stage" class="stage">
      <Gauges/>
      <Stage/>
      <Captions/>
      if game.report is none {
        <controls.Buttons/>
      } else if inquest.is_open {
        <inquest.Buttons/>
      } else {
        <Choices/>
      }
    </div>
    <aside>
      if game.report is some(report) { <ReportCard report={report}/> } else { <Legend/> }
      <RockList/>
      <SoundSwitch/>
    </aside>
    <Question/>
  </main>
}

view Legend() {
  <ul class="legend">
    <li class="real"><b>"Blue"</b>" is how things are."</li>
    <li class="remembered">
      <b>"Pink"</b>" is how the wombat remembers them. In pink, every cube lands perfectly."
    </li>
    <li>
      <b>"Listen."</b>" The note falls if a cube errs to the left, and rises if to the right."
    </li>
    <li>
      <b>"The tally"</b>" in the sky is what's been heard since the wombat turned away. "
      "The last six noises point the way they erred, and dark ones had thuds. "
      "A plus means “a great many”."
    </li>
    <li>
      <b>"A dashed line"</b>" marks your best on a rock. Its tag says how many more cubes would "
      "beat it. A pink tag is counting from memory."
    </li>
  </ul>
}
