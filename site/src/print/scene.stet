// Prints the whole picture, from the back to the front.
import browser
import ../rules/night { Night, night_ms }
import ./camera { Camera }
import ./press { Press }
import ./scenery

pub fn draw_scene(press: Press, night: Night, camera: Camera) {
  frame = camera.frame(F64(press.pen.canvas.width), F64(press.pen.canvas.height))
  hour = F64(night.elapsed_ms) / F64(night_ms)
  press.run(() => {
    press.pen.scale(frame.scale, frame.scale)
    press.pen.translate(-frame.left, -frame.top)
    scenery.draw_sky(press, frame, hour)
    scenery.draw_moons(press, frame, hour, hour)
    scenery.draw_bush(press, frame, 0.0, night.world.breeze() / 30.0)
    scenery.draw_rock(press, night.world.rock)
  })
}
