#!/usr/bin/env python3
"""Plays nights with a height to beat in the built page, and watches its line and tag."""
from studio import SIZES, cubes_at, open_studio

UPRIGHT = cubes_at(0, 1, -1, 0, 1, 0)
PERFECT = cubes_at(*[0] * 20)

# The last of these brings them all down.
DOOMED = cubes_at(4, 11, 13, 14)

AXES = [("left", "right"), ("top", "bottom")]

# A frame lists, in order, each word and each of these outlines. The tag and the inset are the only
# boxes that are ruled round, but for the tape.
WATCHER = """
const OUTLINES = ["line", "box", "cube", "wombat", "inspector", "sign", "mark"]
const is_ruled = ({ act, kind, ink }) =>
  act == "stroke" && ink != "paper" && OUTLINES.includes(kind)
is_painting = false

// The rump takes 550 ms to sink.
let rump_down_at = 0
addEventListener("keydown", ({ code }) => { if (code == "Space") rump_down_at = Infinity })
addEventListener("keyup", ({ code }) => { if (code == "Space") rump_down_at = now + 550 })

function see() {
  const { width, height } = canvas(), [said, caption] = [".best", ".caption"].map(text)
  const under_tag = sheet[sheet.findIndex(each => is_ruled(each) && each.kind == "box") - 1]
  return {
    sheet: printed(each => is_ruled(each) || each.kind == "words"),
    is_tag_pink: under_tag?.kind == "box" && under_tag.ink == "pink",
    is_rump_up: now < rump_down_at,
    width, height, said, caption,
  }
}

async function record({ cubes, until_verdict }) {
  await begin()
  const frames = await film(see, () => play(cubes))
  if (!until_verdict) return { frames }
  await wait_for_dawn()
  frames.push(...await film(see, wait_for_verdict))
  const verdict = frames.pop(), report = text(".report dl"), saved = localStorage.records
  press("Inquest")
  await pass(200)
  return { frames, verdict, report, saved, inquest: see() }
}
"""


def find(frame, *kinds):
    return [each for each in frame["sheet"] if each["kind"] in kinds]


def overlap(a, b):
    return all(a[low] < b[high] and b[low] < a[high] for low, high in AXES)


def is_within(inner, outer):
    return all(outer[low] <= inner[low] and inner[high] <= outer[high] for low, high in AXES)


def take_apart(frame):
    """The line and the tag have to be printed before all the rest, so that they hide none of it."""
    line, line_again, tag, *rest = frame["sheet"]
    assert (line["kind"], line_again["kind"], tag["kind"]) == ("line", "line", "box"), frame
    count = [each["kind"] for each in rest].index("mark" if find(frame, "mark") else "wombat")
    return line, tag, rest[:count], rest[count:]


def check(frame, best):
    line, tag, rows, rest = take_apart(frame)
    assert " ".join(row["words"] for row in rows) == frame["said"], frame
    assert frame["said"].startswith(f"Best {best} mm: "), frame
    assert all(is_within(row, tag) and row["bottom"] - row["top"] > 10.5 for row in rows), frame
    assert is_within(tag, {"left": 0, "top": 0, "right": frame["width"], "bottom": frame["height"]})

    # Only a wombat that's rising or sinking may pass over the tag, and only on an upright phone.
    for each in rest:
        is_up = each["kind"] == "wombat" and frame["is_rump_up"]
        assert not overlap(each, tag) or (is_up and frame["width"] < frame["height"]), (each, tag)

    assert line["is_dashed"] and abs(line["left"]) + abs(line["right"] - frame["width"]) < 0.01, line


def check_height(frame, best):
    """It's measured from the underside of the lowest cube, which is the first to be printed."""
    cube = find(frame, "cube")[0]
    assert abs((cube["bottom"] - take_apart(frame)[0]["top"]) / cube["scale"] - best) < 0.01, frame


def check_night(record, size, best, cubes, until_verdict=False):
    night = record({"cubes": cubes, "until_verdict": until_verdict}, size, best)
    for frame in night["frames"]:
        check(frame, best)
        if frame["caption"].startswith("Cube"):
            check_height(frame, best)
    return night


def main():
    with open_studio(WATCHER) as record:
        for size in SIZES:
            last = check_night(record, size, 600, UPRIGHT)["frames"][-1]
            line, tag, _, _ = take_apart(last)
            assert last["said"] == "Best 600 mm: 25 more" and len(find(last, "mark")) == 6, last
            assert line["top"] < 0 and tag["top"] < 22 * tag["scale"], last

            last = check_night(record, size, 20, PERFECT)["frames"][-1]
            line, tag, _, _ = take_apart(last)
            assert last["caption"].startswith("Cube 20: Clack") and len(find(last, "box")) == 2, last
            assert last["said"] == "Best 20 mm: beaten" and line["top"] > last["height"], last
            assert tag["bottom"] > last["height"] - 3 * tag["scale"], last

            # The tag is pink for as long as it's wrong, and turns pale as it's put right at dawn.
            night = check_night(record, size, 60, DOOMED, until_verdict=True)
            told = [(frame["said"][12:], frame["is_tag_pink"]) for frame in night["frames"]]
            counts = [(f"{more} more", True) for more in [4, 3, 2, 1]]
            assert list(dict.fromkeys(told)) == [*counts, ("beaten", True), ("4 more", False)], told

        # With the line and the tag taken away, each frame is that of a night which never had them.
        plan = {"cubes": UPRIGHT[:4], "until_verdict": True}
        lined, plain = check_night(record, SIZES[0], 60, **plan), record(plan, SIZES[0])
        assert lined["frames"][-1]["said"] == "Best 60 mm: beaten", lined["frames"][-1]
        for with_line, without in zip(lined.pop("frames"), plain.pop("frames"), strict=True):
            assert take_apart(with_line)[3] == without["sheet"], (with_line, without)

        # The new best is all that the verdict gains, and it's only in the caption.
        plain["verdict"]["caption"] += " A new best, by 20 mm."
        assert lined == plain and plain["saved"] == '{"heights":{"loaf":80}}', (lined, plain)


main()
