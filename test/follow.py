#!/usr/bin/env python3
"""Builds tall pink piles in the built page, and follows the wombat as it shuffles beneath them."""
from studio import open_studio

# A wombat is printed as four legs with their claws, and then a body. It's whole if the claws, and the
# body's whiskers, nose, ears, back, rump and belly, have full ink and aren't cut off. The inset is
# the window that a second wombat is printed in.
FOLLOWER = """
const inks = { "#155fc7": "blue", "#ff4f9a": "pink" }
const pen = CanvasRenderingContext2D.prototype
const extremes = [[-132, -23], [-128, -46], [-107, -79], [-30, -83], [19, -60], [19, -30], [-40, -9]]
let sheet = { wombats: [], cubes: [] }, points = [], windows = [], saved = []
let legs = [], hide = [], last_shape

run_dry()
window.Path2D = class extends Path2D {
  constructor(outline = "") { super(outline); this.outline = outline; this.curves = [] }
}
const on_sheet = (context, x, y) => context.getTransform().transformPoint({ x, y })
const gap = ({ x, y }, [from, to]) => Math.max(from.x - x, x - to.x, from.y - y, y - to.y)
watch(Path2D.prototype, "rect", (path, args) => path.box = args)
for (const name of ["moveTo", "lineTo"]) watch(Path2D.prototype, name, (path, to) => path.end = to)
watch(Path2D.prototype, "quadraticCurveTo", (path, args) => {
  path.curves.push([path.end, args.slice(0, 2), path.end = args.slice(2)])
})
const along = ([from, via, to]) => Array.from({ length: 11 }, (_, step) => step / 10).map(t =>
  [0, 1].map(axis => (1 - t) ** 2 * from[axis] + 2 * t * (1 - t) * via[axis] + t * t * to[axis]))
watch(pen, "save", () => saved.push(windows))
watch(pen, "restore", () => windows = saved.pop())
watch(pen, "clip", (context, [{ box: [x, y, width, height] }]) =>
  windows = [...windows, [on_sheet(context, x, y), on_sheet(context, x + width, y + height)]])

watch(pen, "stroke", (context, [path]) => {
  const { outline } = path
  const ink = inks[context.strokeStyle], { a, b } = context.getTransform(), scale = Math.hypot(a, b)
  if (ink && outline.startsWith("M-7-9.4H7")) sheet.cubes.push({ ink, scale })
  if (ink == "blue" && outline.startsWith("M-10-3l-5 3")) {
    points.push(on_sheet(context, 0, 1))
    for (const [x, y] of last_shape.curves.flatMap(along)) legs.push(on_sheet(context, x, y))
  }
  last_shape = path
  if (ink != "blue" || !outline.startsWith("M-124-44")) return
  for (const [x, y] of extremes) points.push(on_sheet(context, x, y))
  const edges = [...windows, [{ x: 0, y: 0 }, { x: context.canvas.width, y: context.canvas.height }]]
  if (windows.length) sheet.inset_gap = Math.min(...hide.map(point => gap(point, windows[0])))
  else hide = [...points, ...legs]
  legs = []
  const is_inside = points.splice(0).every(({ x, y }) =>
    edges.every(([from, to]) => from.x <= x && x <= to.x && from.y <= y && y <= to.y))
  sheet.wombats.push({
    is_whole: is_inside && context.globalAlpha == 1,
    is_behind_cubes: sheet.cubes.length == 0,
    length: 140 * scale,
  })
})

async function shuffle(key) {
  sheet = { wombats: [], cubes: [] }
  await hold(key, 100)
  const { width, height } = canvas()
  const believed = parseInt(text(".believed b"))
  return structuredClone({ ...sheet, width, height, believed })
}

// Each walk begins as a cube is let go, while the rump is still on its way down.
async function record({ rock, walks }) {
  await begin()
  press(rock)
  const frames = []
  for (let cube = 0; ; cube++) {
    await hold("Space", 1500 + 100 * Math.ceil(cube / 3))
    const [key, steps] = walks[cube % walks.length]
    for (let step = 0; step < steps; step++) {
      const frame = await shuffle(key)
      if (is_dawn()) return frames
      frames.push(frame)
    }
  }
}
"""

# One goes to each end of the wombat's range, and the other leaves time for the tallest pile.
TO_AND_FRO = [("ArrowRight", 28), ("ArrowLeft", 18)]
HARDLY = [("ArrowLeft", 2)]

NIGHTS = [
    ("The Hubris", (1280, 720), TO_AND_FRO),
    ("The Loaf", (1280, 720), TO_AND_FRO),
    ("The Loaf", (320, 480), TO_AND_FRO),
    ("The Thumb", (390, 844), HARDLY),
    ("The Heap", (576, 360), HARDLY),
]


def check(frame):
    assert any(each["is_whole"] and each["length"] > 40 for each in frame["wombats"]), frame

    # The pile, the outline and the sign are printed last, and no smaller than 350 by 410 mm allows.
    assert all(each["is_behind_cubes"] for each in frame["wombats"]), frame
    least_scale = 0.999 * min(frame["width"] / 350, frame["height"] / 410)
    for cube in frame["cubes"]:
        assert cube["ink"] == "pink" and cube["scale"] > least_scale, frame

    # The inset has a margin of 4 mm, and the pink wombat slips by up to 6. A wombat is 140 mm long.
    wombat, *in_inset = frame["wombats"]
    assert not in_inset or frame["inset_gap"] > 10 * wombat["length"] / 140, frame


def main():
    with open_studio(FOLLOWER) as record:
        for rock, size, walks in NIGHTS:
            frames = record({"rock": rock, "walks": walks}, size)
            assert {frame["believed"] for frame in frames} >= set(range(1, 21)), rock
            for frame in frames:
                check(frame)


main()
