// Follows what the page prints on its canvas, so that a script can ask what was put where.

const INKS = { "#155fc7": "blue", "#ff4f9a": "pink", "#f7efdd": "paper" }

// A shape is known by how its outline starts in site/src/print, so if one is redrawn, change it
// here. The first match wins. `box` is the tests' own measure of its left, top, width and height.
const SHAPES = [
  // piles.stet
  { kind: "cube", start: "M-7-9.4H7", box: [-10, -10, 20, 20] },
  // wombat_figure.stet
  { kind: "wombat", start: "M-124-44", box: [-132, -83, 151, 74] },
  { kind: "claws", start: "M-10-3l-5 3" },
  // inspector_figure.stet
  { kind: "inspector", start: "M-38-94", box: [-57, -140, 105, 140] },
  // lettering.stet
  { kind: "sign", side: "right", start: "M-25-10H25L35", box: [-25, -10, 60, 20] },
  { kind: "sign", side: "left", start: "M-25-10H25L25 0L25 10H-25L-35", box: [-35, -10, 60, 20] },
  { kind: "sign", side: "centre", start: "M-25-10H25", box: [-25, -10, 50, 20] },
  // tally_marks.stet
  { kind: "mark", side: "left", start: "M-15-7H21V7H-15L-22 0Z", box: [-22, -7, 44, 14] },
  { kind: "mark", side: "right", start: "M-21-7H15L22 0L15 7H-21Z", box: [-22, -7, 44, 14] },
  { kind: "mark", side: "centre", start: "M-21-7H21V7H-21Z", box: [-22, -7, 44, 14] },
  // exhibit.stet
  { kind: "plumb", start: "M0 7h" },
]

// The dashed line's outline has its length, and the wedge's has its tip's distance from the pen.
function shape_of(outline) {
  const length = outline.match(/^M0 0H(.+)/)?.[1], tip = outline.match(/^M([^ ]+) 0l/)?.[1]
  if (length) return { kind: "line", box: [0, 0, parseFloat(length), 0] }
  if (tip) return { kind: "wedge", tip: parseFloat(tip) }
  return SHAPES.find(({ start }) => outline.startsWith(start)) ?? {}
}

// A path keeps the `calls` that made it. One that's given a rectangle is a "box", and one that's
// given another path is a `copy` of it, as a tint's is.
window.Path2D = class extends Path2D {
  constructor(outline = "") {
    super(outline)
    Object.assign(this, { outline, shape: shape_of(outline), calls: [] })
  }
}
for (const name of ["moveTo", "lineTo", "quadraticCurveTo", "rect", "ellipse"])
  watch(Path2D.prototype, name, (path, args) => path.calls.push([name, ...args]))
watch(Path2D.prototype, "rect", (path, box) => path.shape = { kind: "box", box })
watch(Path2D.prototype, "addPath", (path, [of, move = new DOMMatrix()]) => path.copy = { of, move })

// This lists all that the latest frame has printed, in order. Each entry has:
//   act         "fill", "stroke", "letter" or "clip"
//   kind        its shape's, or else "box", "words" or "pane", with any `side`, `tip` or `words`
//   ink         "blue", "pink" or "paper", with its `strength` and whether it `is_dashed`
//   x, y        where the pen was, in pixels, of which there are `scale` to one of the shape's units
//   place       how far right and up the pen last moved, which is a cube's place in the world
//   left, top, right, bottom    its bounds in pixels, if it has a box
//   pane        the bounds of the inset or the close-up that it's inside
//   path, move  its Path2D, and the pen's whole transform
let sheet = []
before_frame.add(() => sheet = [])

// The entries that are wanted, as plain values that can be handed to Python.
const printed = is_wanted => sheet.filter(is_wanted).map(({ path, move, ...plain }) => plain)

const inked_cubes = () =>
  printed(({ act, kind, ink }) => act == "fill" && kind == "cube" && ink != "paper")

// A script that reads no pixels is much quicker if it turns this off.
let is_painting = true

{
  const pen = CanvasRenderingContext2D.prototype, saved_panes = []
  let place, pane

  const bounds = (move, [x, y, width, height]) => {
    const corners = [[x, y], [x + width, y], [x, y + height], [x + width, y + height]]
      .map(([x, y]) => move.transformPoint({ x, y }))
    const [xs, ys] = ["x", "y"].map(axis => corners.map(corner => corner[axis]))
    const [left, top] = [xs, ys].map(each => Math.min(...each))
    const [right, bottom] = [xs, ys].map(each => Math.max(...each))
    return { left, top, right, bottom }
  }

  const note = (context, act, style, { kind, side, tip, words, box }, path) => {
    const move = context.getTransform()
    sheet.push({
      act, kind, side, tip, words, place, pane, path, move,
      ink: INKS[style.color ?? style],
      strength: context.globalAlpha,
      is_dashed: act == "stroke" && context.getLineDash().length > 0,
      x: move.e,
      y: move.f,
      scale: Math.hypot(move.a, move.b),
      ...box && bounds(move, box),
    })
  }

  // Only the stage is spared. The tiles of ink and the kept print are always painted.
  for (const name of ["fill", "stroke", "fillText"]) {
    const paint = pen[name]
    pen[name] = function (...args) {
      if (is_painting || !this.canvas.isConnected) paint.apply(this, args)
    }
  }

  watch(pen, "createPattern", (tile, _, screen) => screen.color = tile.fillStyle)
  watch(pen, "translate", (_, [x, down]) => place = [x, -down])
  watch(pen, "save", () => saved_panes.push(pane))
  watch(pen, "restore", () => pane = saved_panes.pop())
  for (const [act, style] of [["fill", "fillStyle"], ["stroke", "strokeStyle"]])
    watch(pen, act, (context, [path]) => note(context, act, context[style], path.shape, path))

  watch(pen, "fillText", (context, [words, , , room]) => {
    const size = parseFloat(context.font.slice("bold ".length))
    const width = Math.min(room, context.measureText(words).width)
    const box = [-width / 2, -size / 2, width, size]
    note(context, "letter", context.fillStyle, { kind: "words", words, box })
  })

  // A clip with a rule only cuts one cube out of another.
  watch(pen, "clip", (context, [{ shape: { box } }, rule]) => {
    if (rule) return
    note(context, "clip", "", { kind: "pane", box })
    pane = bounds(context.getTransform(), box)
  })
}
