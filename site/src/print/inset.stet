// A small picture of the wombat, for when the camera has climbed too high to see its feet.
import browser
import ../rules/motion { ease }
import ../rules/night { Night }
import ../rules/pile { half_cube }
import ./camera { Frame }
import ./press { Press, box }
import ./sheet { Area }

// The ground that the wombat shuffles over.
const ground = Frame { left: -256.0, top: -118.0, width: 240.0, height: 126.0, scale: 1.0 }

// The wombat needs this much of it, and has its middle this far from its stance.
const narrowest = 166.0
const middle = -125.0

const margin = 7.0
const border_margin = 4.0

// It shows the `patch` of ground, shrunk by `scale`, with its corner at `left` and `top`.
data Inset { patch: Frame, scale: F64, left: F64, top: F64, strength: F64 }

// It sits at the bottom right, with the pile between it and the wombat, and has all its ink before
// the frame's edge gets to the feet. Where there's little room, it follows the wombat, and keeps
// above the rock.
fn inset_for(frame: Frame, night: Night) -> Inset {
  (right, bottom) = (frame.left + frame.width - margin, frame.top + frame.height)
  room = right - F64(max(night.last_belief().cubes.max() else 0, 0) + half_cube) - margin
  patch = patch_round(night.wombat.stance + middle, room.clamp(narrowest, ground.width))
  scale = min(room / patch.width, 1.0)
  left = right - scale * patch.width

  rock = night.world.rock
  floor = max(-bottom, rock.height * (1.0 - ease(left, from: rock.foot, to: rock.foot + margin)))
  top = -floor - margin - scale * patch.height
  Inset { patch, scale, left, top, strength: 1.0 - ease(bottom, from: 4.0, to: 10.0) }
}

// This is none while it has no ink.
pub fn inset_area(frame: Frame, night: Night) -> Area? {
  Inset { patch, scale, left, top, strength } = inset_for(frame, night)
  if strength <= 0.0 { return none }
  Area {
    left: left - scale * border_margin,
    top: top - scale * border_margin,
    right: left + scale * (patch.width + border_margin),
    bottom: top + scale * (patch.height + border_margin),
  }
}

pub fn draw_inset(press: Press, frame: Frame, night: Night, draw: fn(Frame)) {
  Inset { patch, scale, left, top, strength } = inset_for(frame, night)
  border = box(patch.left, patch.top, patch.width, patch.height)
  press.faded(strength, () => {
    press.at(left, top, () => {
      press.pen.scale(scale, scale)
      press.pen.translate(-patch.left, -patch.top)
      press.knock_out(border, margin: border_margin)
      press.inside(border, () => draw(patch))
      press.line(border, :blue, 1.6)
    })
  })
}

fn patch_round(x: F64, width: F64) -> Frame {
  left = (x - width / 2.0).clamp(ground.left, ground.left + (ground.width - width))
  Frame { ..ground, left, width }
}
