// The inspector, who deals only in things as they are, and so is printed only in blue.
import browser
import ../rules/inspection { arrived_ms, inspect, measured_ms, verdict, verdict_ms }
import ../rules/motion { ease, mix }
import ../rules/night { Night }
import ./lettering { draw_sign }
import ./press { Press, box, disc, oval }
import ./sheet { Area }

// The inspector walks in from the right, and stops at its post.
const post = 148.0
const entrance = post + 150.0

// The parts below, with their margin, take this much room round the point between the feet.
const room = Area { left: -58.0, top: -142.0, right: 52.0, bottom: 0.0 }

// The room that it needs for the whole walk.
pub const range = Area { ..room, left: post + room.left, right: entrance + room.right }

// Each part is an outline and a shade, from back to front. The inspector stands upright, facing
// left.
const parts: List<(Text, F64)> = [
  ("M-26-14L-25-6Q-35-6-34 0H-8L-6-14Z", 0.65),
  ("M8-14L9-6Q-1-6 0 0H26L28-14Z", 0.65),
  ("M-24-62Q-38-50-49-49C-57-48-57-37-49-37Q-34-36-24-44Z", 0.65),
  ("M10-108C12-122 26-122 25-112C25-106 22-102 18-100Z", 0.65),
  (
    "M-38-94C-32-108-14-114 2-112C18-110 26-98 27-84C42-66 48-30 32-14C20-4-20-4-31-15"
      + "C-42-28-36-56-23-71C-34-73-43-82-38-94Z",
    0.33,
  ),
  ("M-37-98C-29-99-26-93-27-88C-29-83-38-82-41-86C-43-91-41-96-37-98Z", 1.0),
  ("M-25-73Q0-68 27-84L31-78Q2-60-28-66Z", 0.0),
  ("M-22-66H-15L-16-61L-14-43L-21-36L-26-44L-21-61Z", 1.0),
  ("M-22-109C-25-138 12-140 12-111Z", 1.0),
  ("M-33-110Q-6-111 19-114Q20-108 12-107L-24-105Q-31-105-33-110Z", 1.0),
  ("M-8-58L19-54L14-20L-13-24Z", 0.0),
  ("M36-62C42-46 30-32 13-33C5-35 6-44 14-45C22-46 24-52 24-58", 0.33),
]

const details = "M-33-78Q-25-80-18-76M-22-95H-10M-9-92Q2-84-1-70M-4-49L9-47M-5-43L4-42M-6-37L2-36"
  + "M-7-31L7-29M2-58L10-57"

const bubble =
  "M-44-16H48Q58-16 58-6V6Q58 16 48 16H-20L-32 34L-33 16H-44Q-54 16-54 6V-6Q-54-16-44-16Z"

// The bubble reaches 58 mm to the right of where it's put.
const bubble_x = post + 8.0
pub const bubble_rightmost = bubble_x + 58.0

pub fn draw_inspection(press: Press, night: Night) {
  ms = F64(night.morning_ms)
  walked = ease(ms, to: F64(arrived_ms))
  press.faded(ease(walked, to: 0.15), () => {
    press.at(mix(entrance, post, walked), 0.0, () => {
      press.tint(oval(2.0, 1.0, 46.0, 5.0), :blue, 0.5)
      press.pen.rotate(0.09 * (ms / 90.0).sin() * (1.0 - ease(walked, from: 0.9)))
      draw_inspector(press)
    })
  })

  if night.morning_ms >= arrived_ms { draw_tape(press, night) }
  if night.morning_ms >= verdict_ms { press.at(bubble_x, -160.0, () => draw_verdict(press)) }
}

fn draw_inspector(press: Press) {
  for (outline, _) in parts { press.knock_out(Path2D(outline), margin: 2.2) }
  for (outline, shade) in parts {
    shape = Path2D(outline)
    press.knock_out(shape)
    if shade == 1.0 { press.fill(shape, :blue) } else { press.tint(shape, :blue, shade) }
    press.line(shape, :blue, 1.6)
  }

  monocle = disc(-16.0, -94.0, 7.0)
  press.knock_out(monocle)
  press.line(monocle, :blue, 1.6)
  press.fill(disc(-18.0, -93.0, 2.2), :blue)
  press.line(Path2D(details), :blue, 1.3)
}

// The tape runs from the inspector to the rock, and up beside the real pile.
fn draw_tape(press: Press, night: Night) {
  report = inspect(night)
  length =
    F64(report.height) * ease(F64(night.morning_ms), from: F64(arrived_ms), to: F64(measured_ms))
  x = F64(max(night.world.pile.cubes.max() else 0, night.memory.cubes.max() else 0)) + 16.0
  base = -night.world.rock.height
  press.line(Path2D("M{x + 4.0} {base}Q{x + 30.0} -10 {post - 53.0} -40"), :blue, 1.6)

  tape = box(x, base - length, 8.0, length)
  press.knock_out(tape, margin: 1.5)
  for mark in 0..=(length / 5.0).to_int_clamped() {
    tape.move_to(x, base - 5.0 * F64(mark))
    tape.line_to(x + (if mark % 4 == 0 { 8.0 } else { 3.0 }), base - 5.0 * F64(mark))
  }

  press.line(tape, :blue, 0.9)
  press.at(x + 46.0, base - length, () => draw_sign(press, "{length.to_fixed(0)} mm", -1.0))
}

fn draw_verdict(press: Press) {
  press.knock_out(Path2D(bubble), margin: 2.2)
  press.line(Path2D(bubble), :blue, 1.6)
  press.at(2.0, 0.0, () => press.letter(verdict, :blue, size: 17.0, room: 98.0))
}
