#!/usr/bin/env python3
"""Plays a night on each rock of the built page, and reads the shapes and words that it prints.

A page test can only sample pixels. This sees everything that's put on the canvas, and in which ink.
"""
from studio import open_studio

ROCKS = ["The Loaf", "The Bishop", "The Heap", "The Thumb", "The Hubris"]

# The wombat's cheek and the inside of its ear are pink in life, and have no blue.
ALWAYS_PINK = 2

# Each shape is known by the calls that made it, and by where it was put.
READER = """
is_painting = false

function identity({ path, move }) {
  if (path.copy) return identity({ path: path.copy.of, move: path.copy.move })
  const rounded = [..."abcdef"].map(name => Math.round(1000 * move[name]))
  return `${path.outline} ${path.calls} ${rounded}`
}

const shapes_in = ink => sheet.filter(each => each.path && each.ink == ink).map(identity)

async function read() {
  await next_frame()
  const blue = shapes_in("blue")
  return {
    words: printed(each => each.kind == "words").map(each => each.words),
    pink_alone: shapes_in("pink").filter(shape => !blue.includes(shape)).length,
    caption: text(".caption"),
    totals: text(".tally"),
  }
}

async function record({ rock, until_verdict }) {
  await begin()
  press(rock)
  const landings = []
  for (const ms of [1000, 600, 0]) {
    await drop(ms, 1200, 800)
    landings.push(await read())
  }
  press("Look")
  await pass(1000)
  const turned = await read()
  await pass(1000)
  const corrected = await read()
  if (until_verdict) {
    await hold("ArrowLeft", 100)
    await wait_for_verdict()
  }
  return { landings, turned, corrected, last: await read() }
}
"""


def main():
    with open_studio(READER) as record:
        for rock in ROCKS:
            night = record({"rock": rock, "until_verdict": rock == "The Loaf"})
            marks = []
            for landing in night["landings"]:
                noise = landing["caption"].split(": ")[1].split(",")[0]
                marks.append(noise)
                assert landing["words"] == [*marks, landing["totals"], noise], (rock, landing)
            assert night["turned"]["pink_alone"] > ALWAYS_PINK, (rock, night)
            assert night["corrected"]["pink_alone"] == ALWAYS_PINK, (rock, night)
            if rock == "The Loaf":
                height = night["last"]["caption"].split("measures ")[1].split(",")[0]
                assert height != "0 mm" and night["last"]["words"] == [height, "Adequate."], night


main()
