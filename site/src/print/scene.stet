// Prints the whole picture, from the back to the front.
import ../rules/best { Best, tag_for }
import ../rules/inspection { shows_tally }
import ../rules/night { Night }
import ./best_line { draw_line_and_tag }
import ./camera { Camera }
import ./impression
import ./inset { draw_inset }
import ./inspector_figure { draw_inspection }
import ./lettering { draw_noise }
import ./piles { draw_aim, draw_piles }
import ./press { Press }
import ./scenery
import ./sheet { Frame }
import ./tally_marks { draw_tally }
import ./wombat_figure { draw_wombat }

pub fn draw_scene(press: Press, night: Night, camera: Camera, best: Best?) {
  sheet = press.sheet()
  frame = camera.frame(sheet.width, sheet.height)
  press.run(() => press.through(frame, () => draw_night(press, frame, night, best)))
}

fn draw_night(press: Press, frame: Frame, night: Night, best: Best?) {
  hour = impression.hour(night)
  drift = impression.drift(night)
  bend = night.world.breeze() / 30.0
  (mood, facing) = (impression.mood(night), impression.facing(night))
  scenery.draw_sky(press, frame, hour)
  scenery.draw_moons(press, frame, hour, impression.remembered_hour(night))
  scenery.draw_wind(press, frame, night.world.air_travel, bend)
  scenery.draw_bush(press, frame, drift, bend)

  // Whatever is printed from here on passes in front of the line, its tag and the tally.
  if tag_for(night, best) is some(tag) { draw_line_and_tag(press, frame, night, tag) }
  if shows_tally(night) { draw_tally(press, night.tally) }
  scenery.draw_rock(press, night.world.rock)
  draw_wombat(press, night.wombat, mood, facing, drift)

  // The inset has no cubes to give away, and goes under everything that the player aims by.
  draw_inset(press, frame, night, patch => {
    scenery.draw_bush(press, patch, drift, bend)
    scenery.draw_rock(press, night.world.rock)
    draw_wombat(press, night.wombat.on_tiptoe(), mood, facing, drift)
  })

  if night.is_over() { draw_inspection(press, night) }
  draw_piles(press, night)
  draw_aim(press, night)
  draw_noise(press, night)
}
