// How a page of the inquest shares its sheet between the piles and a close-up of the marked joint.
import ../rules/joint { Joint }
import ../rules/pile { cube_size, half_cube }
import ../rules/rock { Rock }
import ../rules/world { summit }
import ./camera { Camera }
import ./sheet { Frame, Pane, Sheet }

// These are cubes' widths in the page's pixels. A page whose cubes are too small gets a close-up.
const smallest_cube = 20.0
const smallest_close_cube = 32.0

// These are in the sheet's units.
const largest_close_cube = 52.0
const size = 128.0
const margin = 4.0

// The close-up takes in this many millimetres beyond the support and the cube over the plumb line.
const surround = 4.0

// `close_up` has no panes if none is needed. It has two if a cube fell too wide to fit in one.
pub data Layout { frame: Frame, close_up: List<Pane> = [] }

pub fn lay_out(sheet: Sheet, camera: Camera, rock: Rock, marked: Joint?) -> Layout {
  whole = camera.frame(sheet.width, sheet.height)
  joint = marked else return Layout { frame: whole }
  if whole.scale * F64(cube_size) >= smallest_cube * sheet.pixel_ratio {
    return Layout { frame: whole }
  }

  // The piles move aside only if they must.
  room = sheet.width - (size + 2.0 * margin) * sheet.unit()
  is_in_the_way = (camera.right - whole.left) * whole.scale > room
  beside = if is_in_the_way { camera.frame(room, sheet.height) } else { whole }
  Layout {
    frame: Frame { ..beside, width: sheet.width / beside.scale },
    close_up: panes_for(sheet, joint, -summit(rock, joint.level)),
  }
}

fn panes_for(sheet: Sheet, joint: Joint, y: F64) -> List<Pane> {
  (side, gap) = (size * sheet.unit(), margin * sheet.unit())
  (corner_x, corner_y) = (sheet.width - gap - side, (sheet.height - side) / 2.0)
  (plumb, support) = (joint.centre_of_mass(), F64(joint.left_edge + joint.right_edge) / 2.0)
  (left, right) = (min(plumb, support), max(plumb, support))

  fitting = side / (right - left + 2.0 * (F64(half_cube) + surround))
  least = smallest_close_cube * sheet.pixel_ratio / F64(cube_size)
  scale = max(min(fitting, largest_close_cube * sheet.unit() / F64(cube_size)), least)
  middles: List<F64> = if fitting >= least { [(left + right) / 2.0] } else { [left, right] }
  pitch = (side + gap) / F64(middles.size)
  (width, height) = ((pitch - gap) / scale, side / scale)
  List.filled_by(middles.size, i => Pane {
    x: corner_x + F64(i) * pitch,
    y: corner_y,
    frame: Frame { left: middles[i] - width / 2.0, top: y - height / 2.0, width, height, scale },
  })
}
