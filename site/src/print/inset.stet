// A small picture of the wombat, for when the camera has climbed too high to see its feet.
import ../rules/motion { ease }
import ../rules/night { Night }
import ../rules/pile { half_cube }
import ../rules/wombat { tiptoe_room }
import ./press { Press }
import ./sheet { Area, Frame, Pane }
import ./wombat_figure

// It shows the wombat's range, with room for it to rise on tiptoe and a strip of ground in front.
const ground = Area {
  ..wombat_figure.range,
  top: wombat_figure.range.top - tiptoe_room,
  bottom: 8.0,
}

// The wombat needs this much of that, and has its middle this far from its stance.
const narrowest = wombat_figure.room.width()
const middle = wombat_figure.room.left + narrowest / 2.0

const margin = 7.0
const border_margin = 4.0

data Inset { pane: Pane, strength: F64 }

// It sits at the bottom right, with the pile between it and the wombat, and has all its ink before
// the frame's edge gets to the feet. Where there's little room, it follows the wombat, and keeps
// above the rock.
fn inset_for(frame: Frame, night: Night) -> Inset {
  (right, bottom) = (frame.left + frame.width - margin, frame.top + frame.height)
  room = right - F64(max(night.last_belief().cubes.max() else 0, 0) + half_cube) - margin
  patch = patch_round(night.wombat.stance + middle, room)
  left = right - patch.scale * patch.width

  rock = night.world.rock
  floor = max(-bottom, rock.height * (1.0 - ease(left, from: rock.foot, to: rock.foot + margin)))
  top = -floor - margin - patch.scale * patch.height
  Inset {
    pane: Pane { x: left, y: top, frame: patch },
    strength: 1.0 - ease(bottom, from: 4.0, to: 10.0),
  }
}

// As much of the ground round `x` as there's room for. It's shrunk if the wombat wouldn't fit.
fn patch_round(x: F64, room: F64) -> Frame {
  width = room.clamp(narrowest, ground.width())
  left = (x - width / 2.0).clamp(ground.left, ground.left + (ground.width() - width))
  Frame { left, top: ground.top, width, height: ground.height(), scale: min(room / width, 1.0) }
}

// This is none while it has no ink.
pub fn inset_area(frame: Frame, night: Night) -> Area? {
  Inset { pane, strength } = inset_for(frame, night)
  if strength <= 0.0 { return none }
  Frame { width, height, scale, .. } = pane.frame
  Area {
    left: pane.x - scale * border_margin,
    top: pane.y - scale * border_margin,
    right: pane.x + scale * (width + border_margin),
    bottom: pane.y + scale * (height + border_margin),
  }
}

pub fn draw_inset(press: Press, frame: Frame, night: Night, draw: fn(Frame)) {
  Inset { pane, strength } = inset_for(frame, night)
  scale = pane.frame.scale
  press.faded(strength, () => {
    press.window(pane, margin: scale * border_margin, rule: scale * 1.6, () => draw(pane.frame))
  })
}
