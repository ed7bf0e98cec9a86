// Both piles, and the marks that help the player to aim.
import browser
import ../rules/motion { ease }
import ../rules/night { Night, clearance }
import ../rules/pile { half_cube }
import ../rules/wombat { furthest_stance, nearest_stance }
import ../rules/world { summit }
import ./cubes { Cube, blue_cubes, pink_cubes }
import ./impression
import ./press { Ink, Press }

const outline = "M-7-9.4H7Q9.4-9.4 9.4-7V7Q9.4 9.4 7 9.4H-7Q-9.4 9.4-9.4 7V-7Q-9.4-9.4-7-9.4Z"
const margin = "M-7-11H7Q11-11 11-7V7Q11 11 7 11H-7Q-11 11-11 7V-7Q-11-11-7-11Z"
const shaded_side = "M5-9.4H7Q9.4-9.4 9.4-7V7Q9.4 9.4 7 9.4H-7Q-9.4 9.4-9.4 6H3Q5 6 5 4Z"
const plumb_line = "M0 13V27"
const fibres = "M-6-4l3-1.5M-1 1l3 1M-6 2.5l1.5.5M1-5l1 1"

pub fn draw_piles(press: Press, night: Night) {
  strength = impression.blue_strength(night)
  blue = blue_cubes(night.world).map(cube => Cube { ..cube, strength })
  draw_plates(press, blue, pink_cubes(night))
}

// The paper is cleared for both piles before either is inked, so that neither hides the other.
pub fn draw_plates(press: Press, blue: [Cube], pink: [Cube]) {
  for cube in blue + pink { clear_for(press, cube) }
  ink_plate(press, pink, :pink)
  ink_plate(press, blue, :blue)
}

// Each cube is cut away wherever a later one covers it, so no spot takes the same ink twice. Those
// on the ground come last, so that a cube on its way there hides none of them.
fn ink_plate(press: Press, plate: [Cube], ink: Ink) {
  cubes = plate.sorted_by(cube => cube.is_lying)
  for i, cube in cubes {
    if cube.strength == 0.0 { continue }
    covers = cubes[i + 1..].filter(other => may_overlap(cube, other)).map(cutout)
    press.outside(covers, cube.x, -cube.height, reach(cube) + 3.0, () => ink_cube(press, cube, ink))
  }
}

fn may_overlap(a: Cube, b: Cube) -> Bool {
  max((a.x - b.x).abs(), (a.height - b.height).abs()) < reach(a) + reach(b)
}

fn reach(cube: Cube) -> F64 {
  F64(half_cube) * (cube.angle.sin().abs() + cube.angle.cos().abs())
}

fn cutout(cube: Cube) -> Path2D {
  (sin, cos) = (cube.angle.sin(), cube.angle.cos())
  shape = Path2D()
  shape.add_path(Path2D(margin), a: cos, b: sin, c: -sin, d: cos, e: cube.x, f: -cube.height)
  shape
}

// The outline follows the stance, and with its dashes is a little wider than a cube.
const outline_reach = F64(half_cube) + 2.0
pub const outline_leftmost = furthest_stance - outline_reach
pub const outline_rightmost = nearest_stance + outline_reach

// An outline marks the middle of the sway while the wombat shuffles. Then the cube itself appears.
pub fn draw_aim(press: Press, night: Night) {
  wombat = night.wombat
  top = summit(night.world.rock, night.memory.cubes.size)
  can_aim = if night.is_dawn() { 0.0 } else { 1.0 - impression.facing(night) }
  ghost = Cube {
    x: wombat.stance,
    height: top + clearance + F64(half_cube),
    strength: can_aim * (1.0 - ease(wombat.lift, from: 0.3, to: 0.7)),
  }

  at_cube(press, ghost, () => {
    draw_dashes(press, Path2D(outline))
    draw_dashes(press, Path2D(plumb_line))
  })

  if not wombat.is_ready() { return }
  cube = Cube { x: wombat.rump_x(), height: wombat.rump_height() + F64(half_cube) }
  clear_for(press, cube)
  ink_cube(press, cube, :pink)
  at_cube(press, cube, () => draw_dashes(press, Path2D(plumb_line)))
}

pub fn draw_outline(press: Press, cube: Cube, width: F64) {
  at_cube(press, cube, () => press.line(Path2D(outline), :blue, width))
}

fn draw_dashes(press: Press, shape: Path2D) {
  press.knock_out_line(shape, 3.4)
  press.pen.set_line_dash([2.5, 2.8])
  press.line(shape, :pink, 1.7)
  press.pen.set_line_dash(List<F64>())
}

fn clear_for(press: Press, cube: Cube) {
  at_cube(press, cube, () => press.knock_out(Path2D(outline), margin: 1.8))
}

fn ink_cube(press: Press, cube: Cube, ink: Ink) {
  at_cube(press, cube, () => {
    press.faded(0.6, () => press.fill(Path2D(outline), ink))
    press.tint(Path2D(shaded_side), ink, 0.6)
    press.line(Path2D(outline), ink, 1.2)
    press.line(Path2D(fibres), ink, 0.8)
  })
}

fn at_cube(press: Press, cube: Cube, draw: fn()) {
  press.at(cube.x, -cube.height, () => {
    press.pen.rotate(cube.angle)
    press.faded(cube.strength, draw)
  })
}
