// The picture on a page of the inquest. It has no sky, so that fine lines can be read.
import browser
import ../rules/history { Event }
import ../rules/joint { Joint }
import ../rules/pile { half_cube }
import ../rules/rock { Rock }
import ../rules/world { summit }
import ./camera { camera_for_exhibit }
import ./cubes { exhibit_of }
import ./piles { draw_outline, draw_plates }
import ./press { Ink, Press, box, disc }
import ./scenery

pub fn draw_exhibit(press: Press, rock: Rock, event: Event) {
  exhibit = exhibit_of(rock, event)
  frame =
    camera_for_exhibit(exhibit).frame(F64(press.pen.canvas.width), F64(press.pen.canvas.height))

  // However tall the piles are, no line is thinner than a pixel.
  nib = max(0.7, press.pixel_ratio / frame.scale)
  press.run(() => {
    press.pen.scale(frame.scale, frame.scale)
    press.pen.translate(-frame.left, -frame.top)
    scenery.draw_bush(press, frame, 0.0, 0.0)
    scenery.draw_rock(press, rock)
    draw_plates(press, exhibit.blue, exhibit.pink)
    if event.marked_joint() is some(joint) { draw_joint(press, rock, joint, nib) }
    for cube in exhibit.lost { draw_outline(press, cube, 1.6 * nib) }
  })
}

// A bar spans the support, and a wedge points at its nearest edge. The plumb line hangs from the
// centre of mass, and goes either through the bar or past it.
fn draw_joint(press: Press, rock: Rock, joint: Joint, nib: F64) {
  (x, height) = (joint.centre_of_mass(), F64(joint.count * half_cube))
  size = min(2.8 * nib, 4.0)
  outward = if joint.nearest_edge() == joint.left_edge { -4.0 * size } else { 4.0 * size }
  bar = box(F64(joint.left_edge) - x, -nib, F64(joint.right_edge - joint.left_edge), 2.0 * nib)
  wedge = Path2D("M{F64(joint.nearest_edge()) - x} 0l{outward} {-size}v{2.0 * size}Z")
  cord = box(-0.5 * nib, -height, nib, height + 7.0)
  bob = Path2D("M0 7h{size}l{-size} {3.0 * size}L{-size} 7Z")
  parts = [bar, wedge, cord, bob, disc(0.0, -height, size)]
  press.at(x, -summit(rock, joint.level), () => {
    for part in parts { press.knock_out(part, margin: 1.1) }
    for ink in Ink.all {
      for part in parts { press.fill(part, ink) }
    }
  })
}
