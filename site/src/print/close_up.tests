import ../rules/history { Event }
import ../rules/pile { Pile, top_of }
import ./camera { camera_for_exhibit }
import ./cubes { exhibit_of }
import ./helpers { sheets }

type Slip = Int where -4 <= it <= 4
type Slips = List<Slip> where it.size <= 34
type Misses = Int where 0 <= it <= 34

// No cube can be sent further than this.
type Error = Int where -160 <= it <= 160

// The page for a cube with this error, after some misses and then cubes that erred slightly.
fn page_after(rock: Rock, misses: Int, slips: [Slip], error: Int) -> Event {
  var pile = Pile(rock.crown)
  for slip in slips { _ = pile.land(top_of(pile.cubes) + slip) }
  landing = pile.land(top_of(pile.cubes) + error)
  count = misses + slips.size + 1
  Event { cause: :landing(count, landing), elapsed_ms: 0, pile, believed: List.filled(count, 0) }
}

fn shows(frame: Frame, x: F64, height: F64, reach: F64) -> Bool {
  frame.left + reach <= x <= frame.left + frame.width - reach
    and frame.top + reach <= -height <= frame.top + frame.height - reach
}

test "small cubes get a large close-up of the joint, which hides none of them" (
  rock: Rock,
  misses: Misses,
  slips: Slips,
  error: Error,
) {
  event = page_after(rock, misses, slips, error)
  exhibit = exhibit_of(rock, event)
  camera = camera_for_exhibit(exhibit)
  joint = event.marked_joint() else panic("every landing marks a joint")
  for sheet in sheets {
    Layout { frame, close_up } = lay_out(sheet, camera, rock, joint)
    expect close_up.is_empty() == (20.0 * frame.scale / sheet.pixel_ratio >= 20.0)
    if close_up.is_empty() {
      expect frame == camera.frame(sheet.width, sheet.height)
      continue
    }

    for pane in close_up {
      expect 20.0 * pane.frame.scale / sheet.pixel_ratio >= 30.0
      expect pane.x + pane.frame.width * pane.frame.scale < sheet.width
      expect 0.0 < pane.y and pane.y + pane.frame.height * pane.frame.scale < sheet.height
      for cube in exhibit.blue + exhibit.pink + exhibit.lost {
        expect shows(frame, cube.x, cube.height, 12.0)
        expect (cube.x + 20.0 - frame.left) * frame.scale < pane.x
      }
    }

    for x in [joint.centre_of_mass(), F64(joint.left_edge), F64(joint.right_edge)] {
      expect close_up.any(pane => shows(pane.frame, x, summit(rock, joint.level), 3.0))
    }
  }
}
