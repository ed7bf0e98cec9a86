// The wombat. Its body is drawn facing left, from the point under the rump where a cube is let go.
import browser
import math { pi }
import ../rules/motion { ease, mix }
import ../rules/night { clearance }
import ../rules/wombat { Wombat, furthest_stance, lean, nearest_stance }
import ./press { Press, disc, oval }
import ./sheet { Area }

pub type Mood = calm | smug | straining | aghast

// The middle of the body, which it turns about.
const waist = -58.0

// The shapes below reach from the tips of the whiskers to the rump, and up to the top of the back.
const extent = Area { left: -132.0, top: -83.0, right: 19.0, bottom: 0.0 }

// The whiskers get no further left than this.
pub const leftmost = furthest_stance - lean + extent.left

// The room that it needs with its rump down, measured from its stance. That allows for its margin
// of paper and the pink plate's slip.
pub const room = Area {
  left: extent.left - lean - 8.0,
  top: extent.top - 9.0,
  right: extent.right - lean + 7.0,
  bottom: 0.0,
}

// The room that it needs to shuffle from one end of its ground to the other.
pub const range = Area {
  ..room,
  left: furthest_stance + room.left,
  right: nearest_stance + room.right,
}

// The room that it needs above the pink pile with its rump up, and a little sky.
pub const headroom = clearance + room.height() + 15.0

const body = "M-124-44C-120-58-108-67-94-68C-88-68-84-68-80-70C-62-82-18-88 2-69C17-54 17-29 3-18"
  + "C-16-7-64-9-84-18C-96-19-112-19-120-26C-126-31-126-38-124-44Z"

const belly = "M14-40C13-31 9-23 3-18C-16-7-64-9-84-18C-80-22-78-27-77-32C-55-19-8-19 14-40Z"
const nose = "M-123-48C-115-50-110-44-111-37C-112-31-122-29-126-33C-128-38-127-45-123-48Z"
const ear = "M-7 3C-10-5-5-11 0-12C6-11 10-4 7 3"

const fur = "M-66-66l6-2M-58-60l6-1M-48-71l6-1M-38-63l6 1M-26-71l6 2M-17-60l5 3M-6-61l4 4M-1-49l3 5"
  + "M-30-51l5 2M-48-50l6 1M-64-49l5 0M-16-44l4 3M-40-39l5 1"

const whiskers = "M-113-30l-19 7M-111-28l-14 11"

// `facing` goes from 0 with its back to the pile to 1 when it's looking at it.
pub fn draw_wombat(press: Press, wombat: Wombat, mood: Mood, facing: F64, drift: F64) {
  middle = wombat.stance - lean + waist
  press.tint(oval(middle + 8.0, 1.0, 62.0, 5.0), :blue, 0.5)
  press.at(middle, 0.0, () => {
    press.pen.scale((facing * pi).cos(), 1)
    press.pen.translate(-middle, 0)
    for (hip, beat) in [(-84.0, 0.0), (-29.0, pi)] {
      draw_leg(press, wombat, hip, beat, 0.65, drift)
    }

    for (hip, beat) in [(-69.0, pi), (-13.0, 0.0)] {
      draw_leg(press, wombat, hip, beat, 0.35, drift)
    }

    press.at(wombat.rump_x(), -wombat.rump_height(), () => {
      press.pen.rotate(tilt(wombat))
      draw_body(press, drift)
      draw_face(press, mood, drift)
    })
  })
}

fn gait(wombat: Wombat) -> F64 { wombat.stance * 0.5 }

fn tilt(wombat: Wombat) -> F64 { -0.2 * ease(wombat.lift) + 0.012 * gait(wombat).sin() }

// A leg stays planted, and is as long as it needs to be. `beat` is its place in the gait.
fn draw_leg(press: Press, wombat: Wombat, hip: F64, beat: F64, shade: F64, drift: F64) {
  angle = tilt(wombat)
  top_x = wombat.rump_x() + hip * angle.cos() + 30.0 * angle.sin()
  top_y = -wombat.rump_height() + hip * angle.sin() - 30.0 * angle.cos()
  x = wombat.stance - lean + hip + 3.0 * (gait(wombat) + beat).sin()
  y = if wombat.is_walking { min(0.0, -3.0 * (gait(wombat) + beat).cos()) } else { 0.0 }
  (knee_x, knee_y) = (mix(x, top_x, 0.1), mix(y, top_y, 0.62))
  girth = mix(9.0, 3.5, ease(-top_y, from: 30.0, to: 160.0))

  leg = Path2D()
  leg.move_to(top_x - 13.0, top_y)
  leg.quadratic_curve_to(knee_x - girth, knee_y, x - 6.0, y - 6.0)
  leg.quadratic_curve_to(x - 13.0, y - 6.0, x - 12.0, y)
  leg.line_to(x + 7.0, y)
  leg.quadratic_curve_to(knee_x + girth, knee_y, top_x + 13.0, top_y)
  draw_hide(press, leg, shade, drift)
  press.at(x, y, () => press.line(Path2D("M-10-3l-5 3M-6-3l-3 3M-2-3l-2 3"), :blue, 1.0))
}

fn draw_hide(press: Press, shape: Path2D, shade: F64, drift: F64) {
  press.knock_out(shape, margin: 1.8)
  press.tint(shape, :blue, shade)
  press.line(shape, :blue, 1.6)
  press.slipped(drift, () => {
    press.tint(shape, :pink, 0.26)
    press.line(shape, :pink, 1.0)
  })
}

fn draw_body(press: Press, drift: F64) {
  press.at(-102.0, -66.0, () => {
    press.pen.rotate(-0.35)
    draw_hide(press, Path2D(ear), 0.65, drift)
  })

  press.at(-85.0, -68.0, () => {
    press.pen.rotate(0.2)
    draw_hide(press, Path2D(ear), 0.2, drift)
    press.fill(oval(0.0, -3.0, 3.0, 4.5), :pink)
  })

  draw_hide(press, Path2D(body), 0.3, drift)
  press.tint(Path2D(belly), :blue, 0.35)
  press.line(Path2D(fur), :blue, 1.0)
}

fn draw_face(press: Press, mood: Mood, drift: F64) {
  press.fill(Path2D(nose), :blue)
  press.line(Path2D(whiskers), :blue, 0.6)
  press.slipped(drift, () => {
    press.fill(Path2D(nose), :pink)
    press.tint(disc(-92.0, -38.0, if mood == :straining { 8.5 } else { 6.0 }), :pink, 0.9)
  })

  press.line(Path2D(mouth(mood)), :blue, 1.3)
  press.at(-100.0, -51.0, () => draw_eye(press, mood))
}

table mouth(mood: Mood) -> Str {
  :calm      => "M-117-26q7 2 12 0"
  :smug      => "M-117-26q10 4 16-4"
  :straining => "M-116-26l3 2l3-3l3 3l3-3l3 2"
  :aghast    => "M-113-24a4 5 0 1 1 8 0z"
}

fn draw_eye(press: Press, mood: Mood) {
  match mood {
    :smug => press.line(Path2D("M-4-1q4 5 9 0"), :blue, 1.8)
    :straining => press.line(Path2D("M4-4l-8 4l8 3"), :blue, 1.8)
    :calm => {
      press.fill(disc(0.0, 0.0, 3.2), :blue)
      press.fill(disc(0.0, 0.0, 3.2), :pink)
      press.knock_out(disc(-1.0, -1.0, 1.0))
    }
    :aghast => {
      press.knock_out(disc(0.0, 0.0, 7.0))
      press.line(disc(0.0, 0.0, 7.0), :blue, 1.3)
      press.fill(disc(-2.0, 0.0, 1.8), :blue)
      press.line(Path2D("M-3-12q6-2 11 3"), :blue, 1.3)
    }
  }
}
