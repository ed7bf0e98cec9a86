// The picture on a page of the inquest. It has no sky, so that fine lines can be read.
import browser
import ../rules/history { Event }
import ../rules/joint { Joint }
import ../rules/pile { half_cube }
import ../rules/rock { Rock }
import ../rules/world { summit }
import ./camera { camera_for_exhibit }
import ./close_up { Layout, lay_out }
import ./cubes { Exhibit, exhibit_of }
import ./piles { draw_outline, draw_plates }
import ./press { Ink, Press, box, disc }
import ./scenery
import ./sheet { Frame, Pane }

pub fn draw_exhibit(press: Press, rock: Rock, event: Event) {
  exhibit = exhibit_of(rock, event)
  marked = event.marked_joint()
  Layout { frame, close_up } = lay_out(press.sheet(), camera_for_exhibit(exhibit), rock, marked)
  press.run(() => {
    press.through(frame, () => {
      scenery.draw_bush(press, frame, 0.0, 0.0)
      if marked is some(joint) and close_up.first() is some(pane) {
        draw_leader(press, frame, rock, joint, pane)
      }

      draw_evidence(press, frame, rock, exhibit, marked)
    })

    // The joint is a real one, and pink cubes would only darken it.
    for pane in close_up {
      press.window(pane, margin: 3.0 * press.pixel_ratio, rule: 1.5 * press.pixel_ratio, () => {
        draw_evidence(press, pane.frame, rock, Exhibit { ..exhibit, pink: [] }, marked)
      })
    }
  })
}

fn draw_evidence(press: Press, frame: Frame, rock: Rock, exhibit: Exhibit, marked: Joint?) {
  // However tall the piles are, no line is thinner than a pixel.
  nib = max(0.7, press.pixel_ratio / frame.scale)
  scenery.draw_rock(press, rock)
  draw_plates(press, exhibit.blue, exhibit.pink)
  if marked is some(joint) { draw_joint(press, rock, joint, nib) }
  for cube in exhibit.lost { draw_outline(press, cube, 1.6 * nib) }
}

// It runs from the joint in the picture to the joint's level in the close-up.
fn draw_leader(press: Press, frame: Frame, rock: Rock, joint: Joint, pane: Pane) {
  y = pane.y + pane.height() / 2.0
  leader = Path2D()
  leader.move_to(F64(joint.right_edge), -summit(rock, joint.level))
  leader.line_to(frame.left + pane.x / frame.scale, frame.top + y / frame.scale)
  press.line(leader, :blue, 0.8 * press.pixel_ratio / frame.scale)
}

// A bar spans the support, and a wedge points at its nearest edge. The plumb line hangs from the
// centre of mass, and goes either through the bar or past it.
fn draw_joint(press: Press, rock: Rock, joint: Joint, nib: F64) {
  (x, height) = (joint.centre_of_mass(), F64(joint.count * half_cube))
  size = min(2.8 * nib, 4.0)
  outward = if joint.nearest_edge() == joint.left_edge { -4.0 * size } else { 4.0 * size }
  bar = box(F64(joint.left_edge) - x, -nib, F64(joint.right_edge - joint.left_edge), 2.0 * nib)
  wedge = Path2D("M{F64(joint.nearest_edge()) - x} 0l{outward} {-size}v{2.0 * size}Z")
  cord = box(-0.5 * nib, -height, nib, height + 7.0)
  bob = Path2D("M0 7h{size}l{-size} {3.0 * size}L{-size} 7Z")
  parts = [bar, wedge, cord, bob, disc(0.0, -height, size)]
  press.at(x, -summit(rock, joint.level), () => {
    for part in parts { press.knock_out(part, margin: 1.1) }
    for ink in Ink.all {
      for part in parts { press.fill(part, ink) }
    }
  })
}
