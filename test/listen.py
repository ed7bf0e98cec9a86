#!/usr/bin/env python3
"""Plays the built page in Chromium, and listens to what comes out of Web Audio.

A page test can only see what's handed to the Speaker port. This hears the samples, and checks the
ear, the slide and the thuds against the caption that was printed.
"""
import cmath
import math

from studio import open_studio

RATE = 16000

# Each night is a list of cubes: how many milliseconds to shuffle, and the caption that results.
NIGHTS = [
    [(1000, "Clack, dead centre.")],
    [(900, "Scuff, a little to the left.")],
    [
        (0, "Whiff, wide to the left. Then a thud."),
        (3000, "Whiff, wide to the right. Then a thud."),
    ],
    [(800, "Scrape, well to the left."), (500, "Click, a whisker to the left. Then two thuds.")],
    [(1200, "Scrape, well to the right."), (800, "Click, a whisker to the right.")],
    [(1300, "Scrape, well to the right."), (0, "Clonk, over the edge to the left. Then a thud.")],
]

# The sound goes to a tape.
RECORDER = """
is_painting = false

let tape
window.AudioContext = class extends OfflineAudioContext {
  #state = "suspended"
  constructor() { super(2, 12 * RATE, RATE); tape = this }
  get currentTime() { return now / 1000 }
  get state() { return this.#state }
  async resume() { this.#state = "running" }
}

// The grit is too rough to have a pitch that can be measured, so its filter's is noted instead.
let grit
window.BiquadFilterNode = class extends BiquadFilterNode {
  constructor(...args) {
    super(...args)
    grit = []
    for (const name of ["setValueAtTime", "exponentialRampToValueAtTime"])
      watch(this.frequency, name, (_, [hertz]) => grit.push(hertz))
  }
}

async function record(shuffles) {
  await begin()
  const caption = () => text(".caption")
  const landings = []
  for (const ms of shuffles) {
    await drop(ms, 1200, 0)
    const before = caption(), end = now + 1000
    while (caption() == before && now < end) await next_frame()
    landings.push({ seconds: now / 1000, caption: caption(), grit })
    await pass(end - now)
  }
  if (tape?.state != "running") throw Error("the page never started its sound")
  const sound = await tape.startRendering()
  return { landings, ears: [0, 1].map(ear => [...sound.getChannelData(ear)]) }
}
""".replace("RATE", str(RATE))


def bursts(left, right):
    """The stretches of sound that have at least 10 ms of silence between them."""
    found = []
    for at, pair in enumerate(zip(left, right)):
        if max(map(abs, pair)) > 0.001:
            is_new = not found or at - found[-1].stop > RATE // 100
            found.append(slice(at if is_new else found.pop().start, at + 1))
    return [(left[burst], right[burst]) for burst in found]


def louder_ear(left, right):
    ratio = math.hypot(*left) / math.hypot(*right)
    if abs(ratio - 1) < 0.01:
        return "centre"
    return "left" if ratio > 2 else "right" if ratio < 0.5 else "unclear"


def pitch(samples):
    """The strongest frequency below the opening tick's, to the nearest 5 Hz."""

    def strength(hertz):
        turn = -2j * math.pi * hertz / RATE
        return abs(sum(sample * cmath.exp(turn * at) for at, sample in enumerate(samples)))

    return max(range(100, 1100, 5), key=strength)


def slide(left, right):
    """The side that the note tells through one speaker. As on a piano, left is low."""
    mono = [a + b for a, b in zip(left, right)]
    third = len(mono) // 3
    rise = pitch(mono[-third:]) - pitch(mono[:third])
    if abs(rise) <= 10:
        return "centre"
    return "left" if rise < -40 else "right" if rise > 40 else "unclear"


def check(landing, ears):
    caption, start = landing["caption"], round(landing["seconds"] * RATE)
    side = next(word for word in ["left", "right", "centre"] if word in caption)
    count = 2 if "two thuds" in caption else 1 if "a thud" in caption else 0
    note, *thuds = bursts(*(ear[start : start + 2 * RATE] for ear in ears))
    thud_ears = [louder_ear(*thud) for thud in thuds]
    heard = {"ear": louder_ear(*note), "slide": slide(*note), "thuds": thud_ears}
    assert heard == {"ear": side, "slide": side, "thuds": ["centre"] * count}, (caption, heard)

    first, last = landing["grit"]
    assert side == ("left" if last < first else "right" if last > first else "centre"), landing


def main():
    with open_studio(RECORDER) as record:
        for night in NIGHTS:
            tape = record([shuffle for shuffle, _ in night])
            printed = [landing["caption"].split(": ")[-1].strip() for landing in tape["landings"]]
            assert printed == [caption for _, caption in night], printed
            for landing in tape["landings"]:
                check(landing, tape["ears"])


main()
