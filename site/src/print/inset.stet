// A small picture of the wombat, for when the camera has climbed too high to see its feet.
import browser
import ../rules/motion { ease }
import ./camera { Frame }
import ./press { Press, box }

// The ground that the wombat shuffles over.
const patch = Frame { left: -256.0, top: -118.0, width: 240.0, height: 126.0, scale: 1.0 }

const margin = 7.0

// The outline and the pile are always to the right of this.
const furthest_right = -80.0

// It sits in the bottom left corner, and has all its ink before the frame's edge gets to the feet.
pub fn draw_inset(press: Press, frame: Frame, draw: fn(Frame)) {
  bottom = frame.top + frame.height
  scale = min((furthest_right - frame.left - margin) / patch.width, 1.0)
  border = box(patch.left, patch.top, patch.width, patch.height)
  press.faded(1.0 - ease(bottom, from: 4.0, to: 10.0), () => {
    press.at(frame.left + margin, bottom - margin - scale * patch.height, () => {
      press.pen.scale(scale, scale)
      press.pen.translate(-patch.left, -patch.top)
      press.knock_out(border, margin: 4.0)
      press.inside(border, () => draw(patch))
      press.line(border, :blue, 1.6)
    })
  })
}
