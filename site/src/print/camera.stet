// Which part of the world is on the sheet. Drawings are in millimetres, from a point on the ground
// below the rock's middle, and y runs downward.
import ../rules/motion { mix }
import ../rules/night { Night }
import ../rules/pile { top_of }
import ../rules/world { summit }
import ./cubes { Exhibit }
import ./inspector_figure
import ./lettering
import ./sheet { Frame }
import ./wombat_figure

const foreground = 40.0
const lowest_ceiling = 230.0

// The picture runs from just beyond the wombat's whiskers, and at dawn to beyond the verdict.
const left = wombat_figure.leftmost - 2.0
const right_at_dawn = inspector_figure.bubble_rightmost + 8.0

// It takes in a little more than a landing's sign, beside and above the top of the pink pile.
const sign_reach = lettering.side_signs.right + 3.0
const sign_headroom = -lettering.centre_sign.top + 3.0

// A look takes in this much beyond the middle of a fallen cube.
const berth_reach = 16.0

// The inquest takes in this much beyond the middle of any cube.
const exhibit_reach = 24.0

// While the player aims, the camera climbs rather than take in more than this and shrink the cubes.
const tallest_aiming_view = 370.0

// What has to be in view. A sheet of a different shape shows more than this.
pub data Camera { left: F64, right: F64, floor: F64 = 0.0, ceiling: F64 }

// It goes by the remembered pile, since following the real one would give a collapse away.
pub fn camera_for(night: Night) -> Camera {
  believed = night.last_belief().cubes
  top = summit(night.world.rock, believed.size)
  if night.is_dawn() {
    return Camera { left, right: right_at_dawn, ceiling: max(top + sign_headroom, lowest_ceiling) }
  }

  ceiling = max(top + wombat_figure.headroom, lowest_ceiling)
  right = F64(max(top_of(believed), 0)) + sign_reach
  if not night.is_looking() {
    return Camera { left, right, floor: max(ceiling - tallest_aiming_view, 0.0), ceiling }
  }

  furthest_berth = night.world.strays.filter_map(stray => stray.bounce?.to.x).max() else 0.0
  Camera { left, right: max(right, furthest_berth + berth_reach), ceiling }
}

// It takes in the rock and every cube. Low piles share one scale, which makes them easy to compare.
pub fn camera_for_exhibit(exhibit: Exhibit) -> Camera {
  var camera = Camera { left: -65.0, right: 65.0, floor: 26.0, ceiling: 140.0 }
  for cube in exhibit.blue + exhibit.pink + exhibit.lost {
    camera.left = min(camera.left, cube.x - exhibit_reach)
    camera.right = max(camera.right, cube.x + exhibit_reach)
    camera.ceiling = max(camera.ceiling, cube.height + exhibit_reach)
  }

  camera
}

pub fn Camera.glide(edit self, target: Camera, ms: F64) {
  share = 1.0 - (-ms / 280.0).exp()
  @left = mix(@left, target.left, share)
  @right = mix(@right, target.right, share)
  @floor = mix(@floor, target.floor, share)
  @ceiling = mix(@ceiling, target.ceiling, share)
}

pub fn Camera.frame(self, pixels_wide: F64, pixels_high: F64) -> Frame {
  scale = min(pixels_wide / (@right - @left), pixels_high / (@ceiling - @floor + foreground))
  (width, height) = (pixels_wide / scale, pixels_high / scale)
  spare = width - (@right - @left)
  Frame { left: @left - 0.4 * spare, top: foreground - @floor - height, width, height, scale }
}

test "a frame takes in all that's asked for, with the ground at its foot" {
  camera = Camera { left: -200.0, right: 100.0, ceiling: 260.0 }
  expect camera.frame(800.0, 600.0)
    == Frame { left: -240.0, top: -260.0, width: 400.0, height: 300.0, scale: 2.0 }
  expect camera.frame(300.0, 600.0)
    == Frame { left: -200.0, top: -560.0, width: 300.0, height: 600.0, scale: 1.0 }
}
