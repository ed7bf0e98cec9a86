#!/usr/bin/env python3
"""Builds tall pink piles in the built page, and follows the wombat as it shuffles beneath them."""
from studio import open_studio

# A wombat is printed as four sets of claws, and then a body. It's whole if those, and a box round
# the body from whiskers to rump and from ears to belly, have full ink and aren't cut off.
FOLLOWER = """
const inks = { "#155fc7": "blue", "#ff4f9a": "pink" }
const pen = CanvasRenderingContext2D.prototype
let sheet = { wombats: [], cubes: [] }, points = [], windows = [], saved = []

window.Path2D = class extends Path2D {
  constructor(outline = "") { super(outline); this.outline = outline }
}
const on_sheet = (context, x, y) => context.getTransform().transformPoint({ x, y })
watch(Path2D.prototype, "rect", (path, args) => path.box = args)
watch(pen, "save", () => saved.push(windows))
watch(pen, "restore", () => windows = saved.pop())
watch(pen, "clip", (context, [{ box: [x, y, width, height] }]) =>
  windows = [...windows, [on_sheet(context, x, y), on_sheet(context, x + width, y + height)]])

watch(pen, "stroke", (context, [{ outline }]) => {
  const ink = inks[context.strokeStyle], { a, b } = context.getTransform(), scale = Math.hypot(a, b)
  if (ink && outline.startsWith("M-7-9.4H7")) sheet.cubes.push({ ink, scale })
  if (ink == "blue" && outline.startsWith("M-10-3l-5 3")) points.push(on_sheet(context, 0, 1))
  if (ink != "blue" || !outline.startsWith("M-124-44")) return
  for (const x of [-132, 19]) for (const y of [-83, -9]) points.push(on_sheet(context, x, y))
  const edges = [...windows, [{ x: 0, y: 0 }, { x: context.canvas.width, y: context.canvas.height }]]
  const is_inside = points.splice(0).every(({ x, y }) =>
    edges.every(([from, to]) => from.x <= x && x <= to.x && from.y <= y && y <= to.y))
  sheet.wombats.push({ is_whole: is_inside && context.globalAlpha == 1, length: 140 * scale })
})

async function shuffle(key) {
  sheet = { wombats: [], cubes: [] }
  await hold(key, 100)
  const { width, height } = document.querySelector("canvas")
  const believed = parseInt(document.querySelector(".believed b").textContent)
  return structuredClone({ ...sheet, width, height, believed })
}

window.record = async rock => {
  await begin();
  [...document.querySelectorAll("button")].find(button => button.textContent == rock).click()
  for (let cube = 0; cube < 17; cube++) {
    await hold("Space", 2000)
    await pass(1000)
  }
  return [await shuffle("ArrowRight")]
}
"""


def main():
    with open_studio(FOLLOWER) as record:
        [frame] = record("The Hubris", (1280, 720))
        assert frame["believed"] == 17 and any(each["is_whole"] for each in frame["wombats"]), frame


main()
