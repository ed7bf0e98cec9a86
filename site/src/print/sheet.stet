// The canvas's size in its own pixels, of which there are `pixel_ratio` to one of the page's.
pub data Sheet { width: F64, height: F64, pixel_ratio: F64 }

// The sheet is always at least this many units wide, which is room for the tally.
const fewest_units = 280.0

// How many pixels there are to a unit of whatever keeps its size as the camera moves.
pub fn Sheet.unit(self) -> F64 {
  min(@width / fewest_units, max(@height / 360.0, @pixel_ratio))
}

// The part of the world that's in view, in millimetres. `scale` is the size of a millimetre on
// whatever it's printed on.
pub data Frame { left: F64, top: F64, width: F64, height: F64, scale: F64 }

// A window onto the world, with its corner at `x` and `y`.
pub data Pane { x: F64, y: F64, frame: Frame }

pub fn Pane.width(self) -> F64 { @frame.width * @frame.scale }
pub fn Pane.height(self) -> F64 { @frame.height * @frame.scale }

// As on the canvas, `top` is less than `bottom`.
pub data Area { left: F64, top: F64, right: F64, bottom: F64 }

// It reaches `across` to each side of the point, and `up` both above and below it.
pub fn Area.around(x: F64, y: F64, across: F64, up: F64) -> Area {
  Area { left: x - across, top: y - up, right: x + across, bottom: y + up }
}

pub fn Area.width(self) -> F64 { @right - @left }
pub fn Area.height(self) -> F64 { @bottom - @top }

pub fn Area.moved(self, x: F64, y: F64) -> Area {
  Area { left: x + @left, top: y + @top, right: x + @right, bottom: y + @bottom }
}

pub fn Area.overlaps(self, other: Area) -> Bool {
  @left < other.right and other.left < @right and @top < other.bottom and other.top < @bottom
}
