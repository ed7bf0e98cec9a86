// The tally, as a row of small signs along the top of the sky, with the totals beneath.
import browser
import ../rules/tally { Mark, Tally, marks_shown }
import ./press { Press, box }
import ./sheet { Area, Frame }

const margin = 2.0
const spacing = 46.0

// It's measured on the sheet and not in the world, so it keeps its size as the camera moves.
pub fn draw_tally(press: Press, tally: Tally) {
  scale = press.sheet().unit()
  press.at(0.0, 0.0, () => {
    press.pen.reset_transform()
    press.pen.scale(scale, scale)
    for i, mark in tally.latest() {
      press.at(margin + spacing * (F64(i) + 0.5), 10.0, () => draw_mark(press, mark))
    }

    press.at(margin + 1.5 * spacing, 28.0, () => draw_totals(press, tally.totals()))
  })
}

// Where a full row of marks and the totals would be, if there are `unit` millimetres to a unit.
pub fn tally_areas(frame: Frame, unit: F64) -> List<Area> {
  Frame { left, top, .. } = frame
  [(F64(marks_shown), 19.0), (3.0, 37.0)].map(((marks, depth)) => {
    Area { left, top, right: left + unit * (margin + marks * spacing), bottom: top + unit * depth }
  })
}

// It points as the landing's own sign did, and is reversed out of both inks if thuds followed.
fn draw_mark(press: Press, mark: Mark) {
  sign = Path2D(match mark.side {
    some(:left) => "M-15-7H21V7H-15L-22 0Z"
    some(:right) => "M-21-7H15L22 0L15 7H-21Z"
    none => "M-21-7H21V7H-21Z"
  })

  press.knock_out(sign, margin: 1.5)
  press.line(sign, :blue, 0.8)
  if mark.thuds > 0 {
    press.fill(sign, :blue)
    press.fill(sign, :pink)
  }

  press.at(-1.5 * (mark.side?.sign else 0.0), 0.0, () => {
    press.letter(mark.noise.word, if mark.thuds > 0 { none } else { :blue }, size: 10.0, room: 34.0)
  })
}

fn draw_totals(press: Press, totals: Str) {
  press.knock_out(box(-67.0, -7.0, 134.0, 14.0), margin: 1.5)
  press.letter(totals, :blue, size: 11.0, room: 130.0)
}
