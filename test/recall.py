#!/usr/bin/env python3
"""Lands cubes at known places in the built page, and reads what it prints about them afterward."""
from studio import open_studio

# Each cube is how many milliseconds to shuffle, and then to hold Space, to land at that place.
PLAYS = {
    (4, 11, 13, 14): [(1100, 1200), (900, 1300), (300, 1400), (900, 1700)],
    (0, -6, -14, 6, 14): [(1000, 1200), (400, 1300), (300, 1400), (200, 1300), (1100, 1700)],
    (3, 9): [(1100, 1300), (900, 1200)],
    (5, 14): [(1300, 1300), (1700, 2000)],
}
MISS = (0, 2000)

SIZES = [(1280, 720), (576, 360), (320, 480)]

# A sheet lists, in order, each word and each shape from the table, with where it was put in pixels.
READER = """
const inks = { "#155fc7": "blue", "#ff4f9a": "pink", "#f7efdd": "paper" }
const shapes = Object.entries({
  "M-15-7H21V7H-15L-22 0Z": "left", "M-21-7H15L22 0L15 7H-21Z": "right", "M-21-7H21V7H-21Z": "centre",
  "M-7-9.4H7": "cube", "M-124-44": "wombat", "M-25-10H25": "sign",
})
const pen = CanvasRenderingContext2D.prototype
let sheet = []

run_dry()
window.Path2D = class extends Path2D {
  constructor(outline = "") {
    super(outline)
    this.kind = shapes.find(([start]) => outline.startsWith(start))?.[1]
  }
}
function note(context, kind, style, more) {
  const { a, b, e, f } = context.getTransform(), { width, height } = context.canvas
  const room = [Math.min(e, width - e), Math.min(f, height - f)], scale = Math.hypot(a, b)
  if (kind) sheet.push({ kind, ink: inks[style], x: e, y: f, scale, room, ...more })
}
watch(pen, "stroke", (context, [path]) => note(context, path.kind, context.strokeStyle))
watch(pen, "fillText", (context, [words]) => note(context, "words", context.fillStyle, { words }))

async function read() {
  sheet = []
  await pass(100)
  return [...sheet]
}

window.record = async cubes => {
  await begin()
  for (const [shuffle, raise] of cubes) {
    await hold("ArrowRight", shuffle)
    await hold("Space", raise)
    await pass(1000)
  }
  const night = await read()
  while (!document.querySelector(".report")) await pass(100)
  return { night, dawn: await read() }
}
"""


def find(sheet, kinds, ink="blue"):
    return [each for each in sheet if each["kind"] in kinds and each["ink"] == ink]


def is_in_view(shape, across, down):
    return shape["room"][0] >= across * shape["scale"] and shape["room"][1] >= down * shape["scale"]


def tally_of(sheet):
    """It has to come before the wombat, the inset, the cubes and the sign, so that it hides none."""
    end = next(at for at, each in enumerate(sheet) if each["kind"] in ["wombat", "cube", "sign"])
    assert not find(sheet[end:], ["left", "right", "centre"]), sheet
    return sheet[:end]


def check_tally(sheet, expected_marks, expected_totals):
    marks = find(tally_of(sheet), ["left", "right", "centre"])
    *words, totals = [each for each in tally_of(sheet) if each["kind"] == "words"]
    printed = [
        f"{word['words']} {mark['kind']}" + (" dark" if word["ink"] == "paper" else "")
        for mark, word in zip(marks, words, strict=True)
    ]
    assert (printed, totals["words"]) == (expected_marks, expected_totals), (printed, totals)
    assert all(b["x"] - a["x"] >= 44 * a["scale"] for a, b in zip(marks, marks[1:])), marks
    assert all(is_in_view(mark, 22, 7) for mark in marks), marks
    assert is_in_view(totals, 65, 7) and totals["scale"] > 0.95, totals


def main():
    with open_studio(READER) as record:
        seen = record(PLAYS[4, 11, 13, 14])
        marks = ["Scuff right", "Scrape right", "Click right", "Click right dark"]
        check_tally(seen["night"], marks, "Left 0, right 4, thuds 4+")
        assert tally_of(seen["dawn"]) == [], seen["dawn"]

        seen = record(PLAYS[0, -6, -14, 6, 14])
        marks = ["Clack centre", "Scrape left", "Scrape left dark", "Scrape right", "Scrape right dark"]
        check_tally(seen["night"], marks, "Left 2, right 2, thuds 4")

        seen, other = record(PLAYS[3, 9]), record(PLAYS[5, 14])
        check_tally(seen["night"], ["Scuff right", "Scrape right"], "Left 0, right 2, thuds 0")
        assert tally_of(seen["night"]) == tally_of(other["night"]), other["night"]

        for size in SIZES:
            seen = record([MISS] * 12, size)
            check_tally(seen["night"], ["Whiff left dark"] * 6, "Left 12, right 0, thuds 12")


main()
