// The dashed line at the height to beat, and its tag.
import browser
import ../rules/best { Tag }
import ../rules/night { Night }
import ./press { Ink, Press, box }
import ./sheet { Frame }
import ./tag_place { Shape, line_y, place_tag, shape_for }

const margin = 1.5
const row_height = 12.0

// Both are measured in the sheet's units, so they keep their size as the camera moves.
pub fn draw_line_and_tag(press: Press, frame: Frame, night: Night, tag: Tag) {
  sheet = press.sheet()
  unit = sheet.unit() / frame.scale
  y = line_y(night, tag.best)
  press.at(frame.left, y, () => {
    press.pen.scale(unit, unit)
    dashes = Path2D("M0 0H{frame.width / unit}")
    press.knock_out_line(dashes, 3.4)
    press.pen.set_line_dash([5.0, 5.0])
    for ink in Ink.all { press.line(dashes, ink, 1.3) }
  })

  place = place_tag(sheet, frame, night, tag.best)
  middle = place.top + place.height() / 2.0
  press.at(place.left + place.width() / 2.0, middle, () => {
    press.pen.scale(unit, unit)

    // A string ties the tag to its line, or runs off the picture toward it.
    string = Path2D("M0 0V{(y.clamp(frame.top, frame.top + frame.height) - middle) / unit}")
    press.knock_out_line(string, 2.8)
    press.line(string, :blue, 0.8)
    draw_tag(press, tag, shape_for(sheet))
  })
}

fn draw_tag(press: Press, tag: Tag, shape: Shape) {
  (width, height) = (shape.width - 2.0 * margin, shape.height - 2.0 * margin)
  card = box(-width / 2.0, -height / 2.0, width, height)
  press.knock_out(card, margin: margin)
  if not tag.is_checked { press.faded(0.22, () => press.fill(card, :pink)) }
  press.line(card, :blue, 0.8)

  rows = rows_of(tag, shape)
  for i, row in rows {
    down = row_height * (F64(i) - F64(rows.size - 1) / 2.0)
    press.at(0.0, down, () => press.letter(row, :blue, size: 11.0, room: width - 3.0))
  }
}

fn rows_of(tag: Tag, shape: Shape) -> List<Text> {
  (label, height, progress) = tag.pieces()
  match shape {
    :wide => ["{label} {height}", progress]
    :narrow => [label, height, progress]
  }
}

expect rows_of(Tag { best: 60, more: 4, is_checked: true }, :wide) == ["Best 60 mm:", "4 more"]
expect rows_of(Tag { best: 60, more: 0, is_checked: true }, :narrow) == ["Best", "60 mm:", "beaten"]
