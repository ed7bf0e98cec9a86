#!/usr/bin/env python3
"""Builds tall pink piles in the built page, and follows the wombat as it shuffles beneath them."""
from studio import open_studio

# A wombat is printed as four legs with their claws, and then a body. It's whole if the claws, and
# the body's whiskers, nose, ears, back, rump and belly, have full ink and aren't cut off. The inset
# is the pane that a second wombat is printed in.
FOLLOWER = """
const EXTREMES =
  [[-132, -23], [-128, -46], [-107, -79], [-30, -83], [19, -60], [19, -30], [-40, -9]]
is_painting = false

const on_sheet = ({ move }, points) => points.map(([x, y]) => move.transformPoint({ x, y }))

// How far a point is outside the bounds.
const gap = ({ x, y }, { left, top, right, bottom }) =>
  Math.max(left - x, x - right, top - y, y - bottom)

// Eleven points along each of a path's curves.
const along = ({ calls }) => calls.flatMap(([name, ...curve], i) => {
  if (name != "quadraticCurveTo") return []
  const [from, via, to] = [calls[i - 1].slice(-2), curve.slice(0, 2), curve.slice(2)]
  return Array.from({ length: 11 }, (_, step) => step / 10).map(t =>
    [0, 1].map(axis => (1 - t) ** 2 * from[axis] + 2 * t * (1 - t) * via[axis] + t * t * to[axis]))
})

function see() {
  const { width, height } = canvas()
  const whole_sheet = { left: 0, top: 0, right: width, bottom: height }
  const strokes = sheet.filter(({ act, ink }) => act == "stroke" && ink == "blue")
  const first_cube = sheet.findIndex(({ kind, ink }) => kind == "cube" && ink != "paper")
  const wombats = []
  let points = [], legs = [], hide, inset_gap
  for (const [i, each] of strokes.entries()) {
    if (each.kind == "claws") {
      points.push(...on_sheet(each, [[0, 1]]))
      const leg = strokes[i - 1]
      legs.push(...on_sheet(leg, along(leg.path)))
    }
    if (each.kind != "wombat") continue
    points.push(...on_sheet(each, EXTREMES))
    if (each.pane) inset_gap = Math.min(...hide.map(point => gap(point, each.pane)))
    else hide = [...points, ...legs]
    const is_inside = bounds => points.every(point => gap(point, bounds) <= 0)
    wombats.push({
      is_whole: is_inside(whole_sheet) && is_inside(each.pane ?? whole_sheet) && each.strength == 1,
      is_behind_cubes: first_cube < 0 || sheet.indexOf(each) < first_cube,
      length: 140 * each.scale,
    })
    ;[points, legs] = [[], []]
  }
  const cubes = printed(({ act, kind, ink }) => act == "stroke" && kind == "cube" && ink != "paper")
  return { wombats, cubes, inset_gap, width, height, believed: parseInt(text(".believed b")) }
}

// Each walk begins as a cube is let go, while the rump is still on its way down.
async function record({ rock, walks }) {
  await begin()
  press(rock)
  const frames = []
  for (let cube = 0; ; cube++) {
    await hold("Space", 1500 + 100 * Math.ceil(cube / 3))
    const [key, steps] = walks[cube % walks.length]
    for (let step = 0; step < steps; step++) {
      await hold(key, 100)
      if (is_dawn()) return frames
      frames.push(see())
    }
  }
}
"""

# One goes to each end of the wombat's range, and the other leaves time for the tallest pile.
TO_AND_FRO = [("ArrowRight", 28), ("ArrowLeft", 18)]
HARDLY = [("ArrowLeft", 2)]

NIGHTS = [
    ("The Hubris", (1280, 720), TO_AND_FRO),
    ("The Loaf", (1280, 720), TO_AND_FRO),
    ("The Loaf", (320, 480), TO_AND_FRO),
    ("The Thumb", (390, 844), HARDLY),
    ("The Heap", (576, 360), HARDLY),
]


def check(frame):
    assert any(each["is_whole"] and each["length"] > 40 for each in frame["wombats"]), frame

    # The pile, the outline and the sign are printed last, and no smaller than 350 by 410 mm allows.
    assert all(each["is_behind_cubes"] for each in frame["wombats"]), frame
    least_scale = 0.999 * min(frame["width"] / 350, frame["height"] / 410)
    for cube in frame["cubes"]:
        assert cube["ink"] == "pink" and cube["scale"] > least_scale, frame

    # The inset has a margin of 4 mm, and the pink wombat slips by up to 6. A wombat is 140 mm long.
    wombat, *in_inset = frame["wombats"]
    assert not in_inset or frame["inset_gap"] > 10 * wombat["length"] / 140, frame


def main():
    with open_studio(FOLLOWER) as record:
        for rock, size, walks in NIGHTS:
            frames = record({"rock": rock, "walks": walks}, size)
            assert {frame["believed"] for frame in frames} >= set(range(1, 21)), rock
            for frame in frames:
                check(frame)


main()
