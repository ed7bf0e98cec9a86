// The canvas, which is printed afresh for every frame.
import browser
import ./controls
import ./game
import ./inquest
import ./print/exhibit { draw_exhibit }
import ./print/press { Press, lasting_pen }
import ./print/scene { draw_scene }

// Finer pixels than this cost time, and the grain would hide them.
const finest_pixel_ratio = 2.0

fn animate(canvas: HTMLCanvasElement) {
  pen = canvas.get_context("2d") else return
  var press = Press(pen, pixel_ratio())
  var last_frame: F64? = none
  loop {
    // The ratio changes when the page is zoomed, or is moved to another screen.
    if press.pixel_ratio != pixel_ratio() { press = Press(pen, pixel_ratio()) }
    fit(canvas)
    match inquest.shown {
      some(event) => draw_exhibit(press, game.night.world.rock, event)
      none => draw_scene(press, game.night, game.camera, game.best)
    }

    // The morning waits for the inquest, so that it comes back just as it was.
    now = await Window.next_frame()
    if not inquest.is_open { game.advance(now - (last_frame else now), controls.intent) }
    last_frame = now
  }
}

// The scene is printed again for this, since the stage is blank while the graphics are being reset.
pub fn copy_of_scene() -> HTMLCanvasElement {
  stage = document.element("canvas#scene")
  pen = lasting_pen(F64(stage.width), F64(stage.height))
  draw_scene(Press(pen, pixel_ratio()), game.night, game.camera, game.best)
  pen.canvas
}

fn pixel_ratio() -> F64 { window.device_pixel_ratio.clamp(1.0, finest_pixel_ratio) }

fn fit(canvas: HTMLCanvasElement) {
  width = (F64(canvas.client_width) * pixel_ratio()).to_int_clamped(low: 1)
  height = (F64(canvas.client_height) * pixel_ratio()).to_int_clamped(low: 1)
  if canvas.width != width { canvas.width = width }
  if canvas.height != height { canvas.height = height }
}

live description = {
  cubes = game.night.memory.cubes.size.with_noun("cube", "cubes")
  rock = game.night.world.rock.title
  if inquest.shown is some(event) {
    "{rock}, with {event.pile.cubes.size} standing and {event.believed.size} believed."
  } else if game.night.is_looking() {
    "The wombat faces {rock}, and sees {cubes}."
  } else {
    "The wombat has its back to {rock}, and believes in {cubes}."
  }
}

pub view Stage() {
  // Starting over prints without waiting for a frame, so the picture changes with the words.
  task print {
    restart on inquest.is_open

    await next_draw()
    await animate(document.element("canvas#scene"))
  }

  <canvas id="scene" role="img" aria-label={@description}></canvas>
}
