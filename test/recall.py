#!/usr/bin/env python3
"""Lands cubes at known places in the built page, and reads what it prints about them afterward."""
from studio import MISS, SIZES, cubes_at, open_studio

# These miss 28 times to the left, and then land at 4 and 12.
THIRTY = [(0, 1900)] * 28 + [(200, 1900), (100, 2900)]

# A sheet lists, in order, each thing of these kinds, and the `room` between it and the picture's
# edges. A fill counts only if it has all the ink that a cube takes. Whatever follows a pane is
# printed inside that part of a close-up.
READER = """
const KINDS = ["mark", "words", "cube", "wombat", "sign", "plumb", "wedge", "pane"]
is_painting = false

async function read() {
  await next_frame()
  const { width, height } = canvas()
  const room = ({ x, y }) => [Math.min(x, width - x), Math.min(y, height - y)]
  const is_faint = ({ act, strength }) => act == "fill" && strength <= 0.59
  return printed(each => KINDS.includes(each.kind) && !is_faint(each))
    .map(each => ({ ...each, room: room(each) }))
}

async function record({ cubes, then_looks, until_dawn = true }) {
  await begin()
  await play(cubes)
  if (then_looks) {
    press("Look")
    await hold("ArrowLeft", 2500)
  }
  const night = await read()
  if (!until_dawn) return { night }
  await wait_for_verdict()
  const dawn = await read()
  press("Inquest")
  await pass(100)
  const pages = [await read()]
  while (button("Next").ariaDisabled != "true") {
    press("Next")
    pages.push(await read())
  }
  const findings = texts(".findings > *")
  return { night, dawn, pages, findings }
}
"""


def find(sheet, act, kind, ink="blue"):
    wanted = (act, kind, ink)
    return [each for each in sheet if (each["act"], each["kind"], each.get("ink")) == wanted]


def is_in_view(shape, across, down):
    return shape["room"][0] >= across * shape["scale"] and shape["room"][1] >= down * shape["scale"]


def tally_of(sheet):
    """It has to come before the wombat, the inset, the cubes and the sign, so that it hides none."""
    end = [each["kind"] in ["wombat", "cube", "sign"] for each in sheet].index(True)
    assert not find(sheet[end:], "stroke", "mark"), sheet
    return sheet[:end]


def shade_of(sheet, mark, word):
    """A word is either blue on bare paper, or bare paper on both inks. Any other is hard to read."""
    beneath = sheet[:sheet.index(word)]
    fills = [each for ink in ["blue", "pink"] for each in find(beneath, "fill", "mark", ink)]
    inks = [each["ink"] for each in fills if (each["x"], each["side"]) == (mark["x"], mark["side"])]
    assert (word["ink"], inks) in [("blue", []), ("paper", ["blue", "pink"])], (word, inks)
    return " dark" if inks else ""


def check_tally(sheet, expected_marks, expected_totals):
    marks = find(tally_of(sheet), "stroke", "mark")
    *words, totals = [each for each in tally_of(sheet) if each["kind"] == "words"]
    printed = [
        f"{word['words']} {mark['side']}" + shade_of(sheet, mark, word)
        for mark, word in zip(marks, words, strict=True)
    ]
    assert (printed, totals["words"]) == (expected_marks, expected_totals), (printed, totals)
    assert all(b["x"] - a["x"] >= 44 * a["scale"] for a, b in zip(marks, marks[1:])), marks
    assert all(is_in_view(mark, 22, 7) for mark in marks), marks
    assert is_in_view(totals, 65, 7) and totals["scale"] > 0.95, totals


def column(places):
    return [[x, 44 + 20 * level] for level, x in enumerate(places)]


def parts_of(page):
    """The picture, and then each pane of any close-up."""
    starts = [i for i, each in enumerate(page) if each["kind"] == "pane"]
    return [page[start:end] for start, end in zip([0, *starts], [*starts, None])]


def check_piles(sheet, blue, pink, lost, plumb):
    def places(act, kind, ink="blue"):
        return [each["place"] for each in find(sheet, act, kind, ink)]

    assert places("fill", "cube") == column(blue), sheet
    assert places("stroke", "cube") == column(blue + lost), sheet
    assert places("fill", "cube", "pink") == column(pink), sheet
    [(x, height)] = places("fill", "plumb")
    assert abs(x - plumb[0]) < 0.001 and height == 34 + 20 * plumb[1], sheet


def check_page(page, blue, pink, lost, plumb):
    """`plumb` is the line's place, and the level of the joint that it marks."""
    picture, *close_up = parts_of(page)
    check_piles(picture, blue, pink, lost, plumb)
    assert all(is_in_view(each, 11, 11) for each in picture), picture
    assert bool(close_up) == (20 * picture[0]["scale"] < 20), page
    for pane, *shapes in close_up:
        check_piles(shapes, blue, [], lost, plumb)
        assert all(20 * each["scale"] >= 30 for each in shapes), shapes
        assert all(each["x"] + 11 * each["scale"] < pane["left"] for each in picture), (pane, picture)


def check_thirty(seen):
    assert seen["findings"] == ["Page 30 of 30", "8 mm right", "2.0 mm to spare"], seen["findings"]
    assert len(parts_of(seen["pages"][0])) == 1, seen["pages"][0]
    check_page(seen["pages"][29], [4, 12], [0] * 30, [], (12, 1))
    _, (pane, *shapes) = parts_of(seen["pages"][29])
    [wedge] = find(shapes, "fill", "wedge")
    assert wedge["place"][0] + wedge["tip"] == 14, wedge
    for each in shapes:
        reach = 10 * each["scale"]
        assert pane["left"] + reach < each["x"] < pane["right"] - reach, (each, pane)
        assert pane["top"] + reach < each["y"] < pane["bottom"] - reach, (each, pane)


def main():
    with open_studio(READER) as record:
        seen = record({"cubes": cubes_at(4, 11, 13, 14)})
        marks = ["Scuff right", "Scrape right", "Click right", "Click right dark"]
        check_tally(seen["night"], marks, "Left 0, right 4, thuds 4+")
        assert tally_of(seen["dawn"]) == [], seen["dawn"]
        check_page(seen["pages"][0], [4], [0], [], (4, 0))
        check_page(seen["pages"][1], [4, 11], [0] * 2, [], (7.5, 0))
        check_page(seen["pages"][2], [4, 11, 13], [0] * 3, [], (28 / 3, 0))
        check_page(seen["pages"][3], [], [0] * 4, [4, 11, 13, 14], (10.5, 0))

        seen = record({"cubes": cubes_at(0, -6, -14, 6, 14)})
        marks = ["Scrape left", "Scrape left dark", "Scrape right", "Scrape right dark"]
        check_tally(seen["night"], ["Clack centre", *marks], "Left 2, right 2, thuds 4")
        check_page(seen["pages"][2], [0], [0] * 3, [-6, -14], (-10, 1))

        seen = record({"cubes": cubes_at(4, 12), "then_looks": True})
        assert tally_of(seen["night"]) == [], seen["night"]
        check_page(seen["pages"][1], [4, 12], [0, 0], [], (12, 1))
        check_page(seen["pages"][2], [4, 12], [4, 12], [], (12, 1))

        plays = [cubes_at(3, 9), cubes_at(5, 14)]
        alike = [record({"cubes": cubes, "until_dawn": False}) for cubes in plays]
        check_tally(alike[0]["night"], ["Scuff right", "Scrape right"], "Left 0, right 2, thuds 0")
        assert tally_of(alike[0]["night"]) == tally_of(alike[1]["night"]), alike

        for size in SIZES:
            seen = record({"cubes": [MISS] * 12}, size)
            check_tally(seen["night"], ["Whiff left dark"] * 6, "Left 12, right 0, thuds 12")
            x = -int(seen["findings"][1].removesuffix(" mm left"))
            check_page(seen["pages"][11], [], [0] * 12, [x], (x, 0))

        check_thirty(record({"cubes": THIRTY}, (320, 480)))


main()
