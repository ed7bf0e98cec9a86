#!/usr/bin/env python3
"""Resets the browser's graphics under the built page, and compares it with one that's left alone."""
from studio import cubes_at, open_site

# These draw the canvas on a GPU, and start that again however often it's crashed.
FLAGS = """
    --enable-gpu --use-gl=angle --use-angle=swiftshader --enable-unsafe-swiftshader
    --ignore-gpu-blocklist --enable-gpu-rasterization --disable-gpu-process-crash-limit
""".split()

WITNESS = """
const next = type => new Promise(done => canvas().addEventListener(type, done, { once: true }))
let take_print, seed = 1

// This GPU is slow, so the stage is painted only for a frame that's seen.
is_painting = false

// Every night has the same weather, and nothing is really downloaded.
crypto.getRandomValues = numbers => {
  numbers.forEach((_, i) => numbers[i] = seed = seed * 48271 % 2147483647)
  return numbers
}
HTMLAnchorElement.prototype.click = () => {}
watch(URL, "createObjectURL", (_, [file]) => take_print(file))

async function digest(file) {
  return new Uint8Array(await crypto.subtle.digest("SHA-1", await file.arrayBuffer())).join()
}

let lost, restored
function expect_reset() { [lost, restored] = ["contextlost", "contextrestored"].map(next) }

function keep_print() {
  press("Keep the print")
  return new Promise(done => take_print = done).then(digest)
}

async function see() {
  // Calls left over from unpainted frames could split this one in two, and alter its rounding.
  canvas().getContext("2d").reset()
  is_painting = true
  await next_frame()
  is_painting = false
  const cubes = inked_cubes().map(({ ink, place: [x] }) => [ink, x])
  const picture = await digest(await new Promise(done => canvas().toBlob(done)))
  const [tally, report, words] = [text(".tally"), texts(".report dd"), text("main")]
  return { picture, cubes, tally, report, words, saved: localStorage.records ?? null }
}
"""

ONE_CUBE = f"play({cubes_at(4)})"
THREE_CUBES = f"play({cubes_at(4, 11, 13)})"

# These get to every kind of picture, and every way of starting one. A tuple is a change of screen.
WHOLE_GAME = [
    ONE_CUBE, (600, 400, 1.25), "press('Look'), pass(900)", "hold('Space', 3000)",
    "wait_for_verdict()", "keep_print()", "press('Inquest')", "press('Close')", "press('Next rock')",
]


class Reset:
    """The graphics are reset, and the player takes the step `meanwhile` before they're back."""

    def __init__(self, meanwhile="null"):
        self.meanwhile = meanwhile

    def __repr__(self):
        return f"Reset({self.meanwhile!r})"


def take(tab, step, has_resets):
    if isinstance(step, str):
        return tab.run(step)
    if isinstance(step, tuple):
        tab.resize(*step)
        return tab.run("pass(100)")
    if has_resets:
        tab.run("expect_reset()")
        tab.call("Browser.crashGpuProcess")
        tab.run("lost")
    result = take(tab, step.meanwhile, has_resets)
    if has_resets:
        tab.run("restored")
    return result


def play(tab, address, steps, has_resets):
    """Gives what each step returned, and what the next frame then showed."""
    tab.resize(576, 360)
    tab.load(address)
    tab.run("begin()")
    return [{"result": take(tab, step, has_resets), **tab.run("see()")} for step in steps]


def compare(tab, address, steps):
    """Everything has to be as it would have been with no reset, down to the pixel."""
    calm, troubled = (play(tab, address, steps, has_resets) for has_resets in [False, True])
    for step, expected, seen in zip(steps, calm, troubled, strict=True):
        assert seen == expected, (step, [key for key in seen if seen[key] != expected[key]])
    return troubled


def places(frame, ink):
    return [place for each, place in frame["cubes"] if each == ink]


def main():
    with open_site(WITNESS, FLAGS) as (tab, address):
        steps = [THREE_CUBES, Reset(), Reset(), "press('Look'), pass(2500)", "hold('KeyA', 100)"]
        _, once, twice, look, _, verdict = compare(tab, address, [*steps, "wait_for_verdict()"])
        for frame in [once, twice]:
            assert places(frame, "pink") == [0, 0, 0] and places(frame, "blue") == [], frame
            assert frame["tally"] == "Left 0, right 3, thuds 0", frame
        assert places(look, "blue") == [4, 11, 13], look
        assert verdict["report"] == ["60 mm", "3", "3", "0", "1"], verdict

        steps = [ONE_CUBE, "wait_for_verdict()", Reset(), "keep_print()", "press('Inquest')"]
        *_, dawn, _, _, page = compare(tab, address, [*steps, Reset()])
        assert "Adequate." in dawn["words"] and "Page 1 of 1" in page["words"], (dawn, page)
        assert places(dawn, "blue") == places(page, "blue") == [4], (dawn, page)

        # Whatever is done while the graphics are away comes out the same, and so does what follows.
        compare(tab, address, [Reset(step) for step in WHOLE_GAME])


main()
