// A two-colour printing press, made of a canvas. Its inks darken where they overlap, its tints are
// screens of dots, and flecks of paper show through everything.
import browser
import math { tau }
import random
import ./sheet { Frame, Pane, Sheet }

const paper = "#f7efdd"
const typeface = "Superclarendon, Rockwell, 'Bookman Old Style', 'DejaVu Serif', serif"
const tint_count = 32

// Each ink's screen is a square tile with `dots` dots, set at its own angle to avoid moiré.
pub table Ink | color: Str | tile: F64 | dots: Int | slope: Int {
  blue        | "#155fc7"  | 6.0       | 2         | 1
  pink        | "#ff4f9a"  | 10.0      | 5         | 2
}

pub type Press {
  pub readonly pen: CanvasRenderingContext2D,
  pub readonly pixel_ratio: F64,
  screens: List<List<CanvasPattern>>,
  grain: CanvasPattern,
}

pub fn Press.new(pen: CanvasRenderingContext2D, pixel_ratio: F64) -> Press {
  screens = Ink.all.map(ink => List.filled_by(tint_count, tint => {
    dot_screen(ink, F64(tint) / F64(tint_count), pixel_ratio)
  }))

  Press { pen, pixel_ratio, screens, grain: paper_grain(pixel_ratio) }
}

pub fn Press.sheet(self) -> Sheet {
  Sheet {
    width: F64(@pen.canvas.width),
    height: F64(@pen.canvas.height),
    pixel_ratio: @pixel_ratio,
  }
}

// Whatever `draw` does to the pen's position, scale or strength is undone afterward.
pub fn Press.at(self, x: F64, y: F64, draw: fn()) {
  @pen.save()
  @pen.translate(x, y)
  draw()
  @pen.restore()
}

// `draw` works in the world's millimetres, and the frame's corner is at `x` and `y`.
pub fn Press.through(self, frame: Frame, draw: fn(), x: F64 = 0.0, y: F64 = 0.0) {
  @at(x, y, () => {
    @pen.scale(frame.scale, frame.scale)
    @pen.translate(-frame.left, -frame.top)
    draw()
  })
}

// Like `at`, for the pink plate, which has slipped right by `drift` and a little upward.
pub fn Press.slipped(self, drift: F64, draw: fn(), x: F64 = 0.0, y: F64 = 0.0) {
  @at(x + drift, y - 0.6 * drift, draw)
}

pub fn Press.faded(self, strength: F64, draw: fn()) {
  if strength <= 0.0 { return }
  @pen.save()
  @pen.global_alpha = @pen.global_alpha * strength
  draw()
  @pen.restore()
}

// Prints the pane's view of the world, inside a blue `rule` and a `margin` of bare paper.
pub fn Press.window(self, pane: Pane, margin: F64, rule: F64, draw: fn()) {
  border = box(0.0, 0.0, pane.width(), pane.height())
  @at(pane.x, pane.y, () => {
    @knock_out(border, margin: margin)
    @inside(border, () => @through(pane.frame, draw))
    @line(border, :blue, rule)
  })
}

fn Press.inside(self, shape: Path2D, draw: fn()) {
  @pen.save()
  @pen.clip(shape)
  draw()
  @pen.restore()
}

// Nothing that `draw` prints falls inside any of the shapes. It has to keep within `reach` of `x`
// and `y`, and the smaller that is, the less each shape costs.
pub fn Press.outside(self, shapes: [Path2D], x: F64, y: F64, reach: F64, draw: fn()) {
  @pen.save()
  for shape in shapes {
    rest = box(x - reach, y - reach, 2.0 * reach, 2.0 * reach)
    rest.add_path(shape)
    @pen.clip(rest, :evenodd)
  }

  draw()
  @pen.restore()
}

pub fn Press.fill(self, shape: Path2D, ink: Ink) {
  @pen.global_composite_operation = :multiply
  @pen.fill_style = ink.color
  @pen.fill(shape)
}

// The dots belong to the paper, so they keep their size and place however the shape is moved.
pub fn Press.tint(self, shape: Path2D, ink: Ink, coverage: F64) {
  move = @pen.get_transform()
  placed = Path2D()
  placed.add_path(shape, a: move.a, b: move.b, c: move.c, d: move.d, e: move.e, f: move.f)
  tint = (coverage * F64(tint_count)).to_int_clamped(0, tint_count - 1)

  @pen.save()
  @pen.reset_transform()
  @pen.global_composite_operation = :multiply
  @pen.fill_style = @screens[Int(ink)][tint]
  @pen.fill(placed)
  @pen.restore()
}

pub fn Press.line(self, shape: Path2D, ink: Ink, width: F64) {
  @pen.global_composite_operation = :multiply
  @stroke(shape, ink.color, width)
}

// The words are centred on the pen's position, and squeezed if they're wider than `room`. With no
// ink, they're left as bare paper.
pub fn Press.letter(self, words: Str, ink: Ink?, size: F64, room: F64) {
  @pen.global_composite_operation = if ink is none { :source_over } else { :multiply }
  @pen.fill_style = ink?.color else paper
  @pen.font = "bold {size}px {typeface}"
  @pen.text_align = :center
  @pen.fill_text(words, 0, 0.34 * size, max_width: room)
}

// Leaves the shape, and a margin round it, as bare paper.
pub fn Press.knock_out(self, shape: Path2D, margin: F64 = 0.0) {
  @pen.global_composite_operation = :source_over
  @pen.fill_style = paper
  @pen.fill(shape)
  if margin > 0.0 { @knock_out_line(shape, 2.0 * margin) }
}

pub fn Press.knock_out_line(self, shape: Path2D, width: F64) {
  @pen.global_composite_operation = :source_over
  @stroke(shape, paper, width)
}

fn Press.stroke(self, shape: Path2D, color: Str, width: F64) {
  @pen.stroke_style = color
  @pen.line_width = width
  @pen.line_cap = :round
  @pen.line_join = :round
  @pen.stroke(shape)
}

// Prints one picture on a fresh sheet.
pub fn Press.run(self, draw: fn()) {
  sheet = @sheet()
  whole = box(0.0, 0.0, sheet.width, sheet.height)
  @knock_out(whole)
  @at(0.0, 0.0, draw)
  @pen.global_composite_operation = :source_over
  @pen.fill_style = @grain
  @pen.fill(whole)
}

pub fn box(x: F64, y: F64, width: F64, height: F64) -> Path2D {
  shape = Path2D()
  shape.rect(x, y, width, height)
  shape
}

pub fn oval(x: F64, y: F64, radius_x: F64, radius_y: F64) -> Path2D {
  shape = Path2D()
  shape.ellipse(x, y, radius_x, radius_y, 0, 0, tau)
  shape
}

pub fn disc(x: F64, y: F64, radius: F64) -> Path2D { oval(x, y, radius, radius) }

fn dot_screen(ink: Ink, coverage: F64, pixel_ratio: F64) -> CanvasPattern {
  size = (ink.tile * pixel_ratio.sqrt()).round()
  spacing = size / F64(ink.dots)
  radius = size * (2.0 * coverage / (tau * F64(ink.dots))).sqrt()
  tiled(size, pen => {
    pen.fill_style = ink.color
    for column in -1..=ink.dots + 1 {
      for row in -1..=ink.dots + 1 {
        if (row - column * ink.slope) % ink.dots != 0 { continue }
        pen.fill(disc(F64(column) * spacing, F64(row) * spacing, radius))
      }
    }
  })
}

fn paper_grain(pixel_ratio: F64) -> CanvasPattern {
  size = (256.0 * pixel_ratio).round()
  var rng = random.new(1)
  tiled(size, pen => {
    pen.fill_style = paper
    for _ in 0..9000 {
      fleck = (0.5 + rng.float().powi(4) * 1.3) * pixel_ratio
      pen.global_alpha = 0.15 + 0.55 * rng.float()
      pen.fill_rect(rng.float() * size, rng.float() * size, fleck, fleck)
    }
  })
}

fn tiled(size: F64, draw: fn(CanvasRenderingContext2D)) -> CanvasPattern {
  pen = lasting_pen(size, size)
  draw(pen)
  pen.create_pattern(pen.canvas, "repeat") else panic("a canvas is always ready to be a pattern")
}

// The pen of a new canvas that outlasts a reset of the browser's graphics. One that's to be read
// often is kept in main memory, and not on the GPU.
pub fn lasting_pen(width: F64, height: F64) -> CanvasRenderingContext2D {
  canvas = document.create_element("canvas")
  canvas.width = width
  canvas.height = height
  canvas.get_context("2d", will_read_frequently: true) else panic("a new canvas has a 2D context")
}
