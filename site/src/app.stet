import ./controls
import ./readouts { Captions, Gauges }
import ./stage { Stage }

view Page() {
  <main on.keydown={controls.key_down(event)} on.keyup={controls.key_up(event)}>
    <header>
      <h1>"The Wombat Cannot Look"</h1>
      <p>
        "It wishes to leave a tall pile of cubes on a prominent rock. "
        "For anatomical reasons, it must do this facing away."
      </p>
    </header>
    <div class="stage">
      <Gauges/>
      <Stage/>
      <Captions/>
    </div>
  </main>
}
