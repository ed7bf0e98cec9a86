#!/usr/bin/env python3
"""Plays the built page in Chromium, and listens to what comes out of Web Audio.

A page test can only see what's handed to the Speaker port. This hears the samples, and checks the
ear, the slide and the thuds against the caption that was printed.
"""
import cmath
import contextlib
import functools
import http.server
import json
import math
import os
import shutil
import signal
import sys
import tempfile
import threading
from subprocess import PIPE, Popen

RATE = 16000

# Each night is a list of cubes: how many milliseconds to shuffle, and the caption that results.
NIGHTS = [
    [(1000, "Clack, dead centre.")],
    [(900, "Scuff, a little to the left.")],
    [
        (0, "Whiff, wide to the left. Then a thud."),
        (3000, "Whiff, wide to the right. Then a thud."),
    ],
    [(800, "Scrape, well to the left."), (500, "Click, a whisker to the left. Then two thuds.")],
    [(1200, "Scrape, well to the right."), (800, "Click, a whisker to the right.")],
    [(1300, "Scrape, well to the right."), (0, "Clonk, over the edge to the left. Then a thud.")],
]

# This runs before the page does. Frames come only when they're asked for, and the sound goes to a
# tape, so nothing depends on how fast the machine is.
STUDIO = """
let now = 0, waiting = [], tape
const settle = () => new Promise(done => setTimeout(done))
window.requestAnimationFrame = callback => waiting.push(callback)
window.AudioContext = class extends OfflineAudioContext {
  #state = "suspended"
  constructor() { super(2, 12 * RATE, RATE); tape = this }
  get currentTime() { return now / 1000 }
  get state() { return this.#state }
  async resume() { this.#state = "running" }
}

async function pass(ms) {
  for (const end = now + ms; now < end;) {
    now += 100
    for (const callback of waiting.splice(0)) callback(now)
    do await settle(); while (!waiting.length)
  }
}

async function hold(code, ms) {
  const send = type => document.querySelector("main")
    .dispatchEvent(new KeyboardEvent(type, { code, bubbles: true, cancelable: true }))
  send("keydown")
  await pass(ms)
  send("keyup")
}

window.record = async shuffles => {
  while (!waiting.length || !document.querySelector("canvas")) await settle()
  await pass(300)
  const caption = () => document.querySelector(".caption").textContent
  const landings = []
  for (const ms of shuffles) {
    await hold("ArrowRight", ms)
    await hold("Space", 1200)
    const before = caption(), end = now + 1000
    while (caption() == before && now < end) await pass(100)
    landings.push({ seconds: now / 1000, caption: caption() })
    await pass(end - now)
  }
  if (tape?.state != "running") throw Error("the page never started its sound")
  const sound = await tape.startRendering()
  return { landings, ears: [0, 1].map(ear => [...sound.getChannelData(ear)]) }
}
""".replace("RATE", str(RATE))


class Tab:
    """One tab, driven by the DevTools protocol over Chromium's pipes."""

    def __init__(self, chromium):
        self.chromium, self.unread, self.calls, self.session = chromium, b"", 0, {}
        target = self.call("Target.createTarget", url="about:blank")
        self.session = self.call("Target.attachToTarget", flatten=True, **target)
        self.call("Page.enable")

    def call(self, method, **params):
        self.calls += 1
        request = {"id": self.calls, "method": method, "params": params, **self.session}
        self.chromium.stdin.write(json.dumps(request).encode() + b"\0")
        reply = self.wait_for(lambda message: message.get("id") == self.calls)
        assert "error" not in reply and "exceptionDetails" not in reply["result"], reply
        return reply["result"]

    def wait_for(self, is_wanted):
        while True:
            while b"\0" not in self.unread:
                self.unread += self.chromium.stdout.read(1 << 20) or sys.exit("Chromium has gone")
            text, self.unread = self.unread.split(b"\0", 1)
            if is_wanted(message := json.loads(text)):
                return message

    def record(self, address, shuffles):
        self.call("Page.navigate", url=address)
        self.wait_for(lambda message: message.get("method") == "Page.loadEventFired")
        options = {"awaitPromise": True, "returnByValue": True}
        reply = self.call("Runtime.evaluate", expression=f"record({shuffles})", **options)
        return reply["result"]["value"]


@contextlib.contextmanager
def open_tab():
    program = (
        os.environ.get("CHROME_PATH")
        or shutil.which("chromium")
        or shutil.which("google-chrome")
        or sys.exit("this needs Chromium")
    )
    with tempfile.TemporaryDirectory(ignore_cleanup_errors=True) as profile:
        flags = ["--headless", "--remote-debugging-pipe", "--disable-background-networking"]
        if os.environ.get("STET_NO_BROWSER_SANDBOX") == "1":
            flags.append("--no-sandbox")

        # Chromium reads from descriptor 3, and writes to 4.
        shell = ["sh", "-c", 'exec "$@" 3<&0 4>&1 </dev/null >/dev/null 2>&1', "sh"]
        command = [*shell, program, f"--user-data-dir={profile}", *flags]
        with Popen(command, bufsize=0, stdin=PIPE, stdout=PIPE) as chromium:
            try:
                yield Tab(chromium)
            finally:
                chromium.terminate()


class QuietHandler(http.server.SimpleHTTPRequestHandler):
    def log_message(self, *_):
        pass


def serve(folder):
    handler = functools.partial(QuietHandler, directory=folder)
    server = http.server.ThreadingHTTPServer(("127.0.0.1", 0), handler)
    threading.Thread(target=server.serve_forever, daemon=True).start()
    return f"http://127.0.0.1:{server.server_port}/"


def bursts(left, right):
    """The stretches of sound that have at least 10 ms of silence between them."""
    found = []
    for at, pair in enumerate(zip(left, right)):
        if max(map(abs, pair)) > 0.001:
            is_new = not found or at - found[-1].stop > RATE // 100
            found.append(slice(at if is_new else found.pop().start, at + 1))
    return [(left[burst], right[burst]) for burst in found]


def louder_ear(left, right):
    ratio = math.hypot(*left) / math.hypot(*right)
    if abs(ratio - 1) < 0.01:
        return "centre"
    return "left" if ratio > 2 else "right" if ratio < 0.5 else "unclear"


def pitch(samples):
    """The strongest frequency below the opening tick's, to the nearest 5 Hz."""

    def strength(hertz):
        turn = -2j * math.pi * hertz / RATE
        return abs(sum(sample * cmath.exp(turn * at) for at, sample in enumerate(samples)))

    return max(range(100, 1100, 5), key=strength)


def slide(left, right):
    """The side that the note tells through one speaker. As on a piano, left is low."""
    mono = [a + b for a, b in zip(left, right)]
    third = len(mono) // 3
    rise = pitch(mono[-third:]) - pitch(mono[:third])
    if abs(rise) <= 10:
        return "centre"
    return "left" if rise < -40 else "right" if rise > 40 else "unclear"


def check(landing, ears):
    caption, start = landing["caption"], round(landing["seconds"] * RATE)
    side = next(word for word in ["left", "right", "centre"] if word in caption)
    count = 2 if "two thuds" in caption else 1 if "a thud" in caption else 0
    note, *thuds = bursts(*(ear[start : start + 2 * RATE] for ear in ears))
    thud_ears = [louder_ear(*thud) for thud in thuds]
    heard = {"ear": louder_ear(*note), "slide": slide(*note), "thuds": thud_ears}
    assert heard == {"ear": side, "slide": side, "thuds": ["centre"] * count}, (caption, heard)


def main():
    signal.signal(signal.SIGALRM, lambda *_: sys.exit("the page took too long"))
    signal.alarm(300)
    address = serve(os.environ["SITE"])
    with open_tab() as tab:
        tab.call("Page.addScriptToEvaluateOnNewDocument", source="{" + STUDIO + "}")
        for night in NIGHTS:
            tape = tab.record(address, [shuffle for shuffle, _ in night])
            printed = [landing["caption"].split(": ")[-1].strip() for landing in tape["landings"]]
            assert printed == [caption for _, caption in night], printed
            for landing in tape["landings"]:
                check(landing, tape["ears"])


main()
