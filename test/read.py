#!/usr/bin/env python3
"""Plays a night on each rock of the built page, and reads the shapes and words that it prints.

A page test can only sample pixels. This sees everything that's put on the canvas, and in which ink.
"""
from studio import open_studio

ROCKS = ["The Loaf", "The Bishop", "The Heap", "The Thumb", "The Hubris"]

# The wombat's cheek and the inside of its ear are pink in life, and have no blue.
ALWAYS_PINK = 2

# Each shape is known by the calls that made it, and by where it was put.
READER = """
const inks = { "#155fc7": "blue", "#ff4f9a": "pink" }
const pen = CanvasRenderingContext2D.prototype
const blank = () => ({ blue: [], pink: [], words: [] })
const place = ({ a, b, c, d, e, f }) => [a, b, c, d, e, f].map(n => Math.round(1000 * n))
let sheet = blank()

window.Path2D = class extends Path2D {
  constructor(outline = "") { super(outline); this.calls = outline }
}
for (const name of ["moveTo", "lineTo", "quadraticCurveTo", "rect", "ellipse"])
  watch(Path2D.prototype, name, (path, args) => path.calls += name + args)
watch(Path2D.prototype, "addPath", (path, [shape, move = new DOMMatrix()]) =>
  path.placed = shape.calls + place(move))
watch(pen, "createPattern", (tile, _, screen) => screen.color = tile.fillStyle)
watch(pen, "fillText", (_, [words]) => sheet.words.push(words))
for (const name of ["fill", "stroke"])
  watch(pen, name, (context, [path]) => {
    const style = context[name + "Style"]
    sheet[inks[style.color ?? style]]?.push(path.placed ?? path.calls + place(context.getTransform()))
  })

async function read() {
  sheet = blank()
  await pass(100)
  return {
    words: [...sheet.words],
    pink_alone: sheet.pink.filter(shape => !sheet.blue.includes(shape)).length,
    caption: text(".caption"),
    totals: text(".tally"),
  }
}

async function record({ rock, until_verdict }) {
  await begin()
  press(rock)
  const landings = []
  for (const ms of [1000, 600, 0]) {
    await drop(ms, 1200, 800)
    landings.push(await read())
  }
  press("Look")
  await pass(1000)
  const turned = await read()
  await pass(1000)
  const corrected = await read()
  if (until_verdict) {
    await hold("ArrowLeft", 100)
    await wait_for_verdict()
  }
  return { landings, turned, corrected, last: await read() }
}
"""


def main():
    with open_studio(READER) as record:
        for rock in ROCKS:
            night = record({"rock": rock, "until_verdict": rock == "The Loaf"})
            marks = []
            for landing in night["landings"]:
                noise = landing["caption"].split(": ")[1].split(",")[0]
                marks.append(noise)
                assert landing["words"] == [*marks, landing["totals"], noise], (rock, landing)
            assert night["turned"]["pink_alone"] > ALWAYS_PINK, (rock, night)
            assert night["corrected"]["pink_alone"] == ALWAYS_PINK, (rock, night)
            if rock == "The Loaf":
                height = night["last"]["caption"].split("measures ")[1].split(",")[0]
                assert height != "0 mm" and night["last"]["words"] == [height, "Adequate."], night


main()
