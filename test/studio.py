"""Opens the built page in Chromium, for the scripts that listen to it and read it.

Each script has some JavaScript of its own, which plays the page with player.js, and finds what it
printed with tracer.js. Its Python then checks what comes back.
"""
import contextlib
import functools
import http.server
import json
import os
import pathlib
import shutil
import signal
import sys
import tempfile
import threading
from subprocess import PIPE, Popen

HERE = pathlib.Path(__file__).parent

# The three windows that the whole game is promised to fit.
SIZES = [(1280, 720), (576, 360), (320, 480)]

# A cube is how many milliseconds to shuffle backward, and then to hold Space. This one goes wide to
# the left.
MISS = [0, 2000]


def cubes_at(*places):
    """The cubes that begin a night on The Loaf by landing at these places."""
    plays = json.loads((HERE / "plays.json").read_text())
    play = next(each for each in plays if each["places"][:len(places)] == list(places))
    return play["drops"][:len(places)]


class Tab:
    """One tab, driven by the DevTools protocol over Chromium's pipes."""

    def __init__(self, chromium):
        self.chromium, self.unread, self.calls, self.session = chromium, b"", 0, {}
        target = self.call("Target.createTarget", url="about:blank")
        self.session = self.call("Target.attachToTarget", flatten=True, **target)
        self.call("Page.enable")

    def call(self, method, **params):
        self.calls += 1
        request = {"id": self.calls, "method": method, "params": params, **self.session}
        self.chromium.stdin.write(json.dumps(request).encode() + b"\0")
        reply = self.wait_for(lambda message: message.get("id") == self.calls)
        assert "error" not in reply and "exceptionDetails" not in reply["result"], reply
        return reply["result"]

    def wait_for(self, is_wanted):
        while True:
            while b"\0" not in self.unread:
                self.unread += self.chromium.stdout.read(1 << 20) or sys.exit("Chromium has gone")
            text, self.unread = self.unread.split(b"\0", 1)
            if is_wanted(message := json.loads(text)):
                return message

    def resize(self, width, height, pixel_ratio=1):
        screen = {"width": width, "height": height, "deviceScaleFactor": pixel_ratio}
        self.call("Emulation.setDeviceMetricsOverride", mobile=False, **screen)

    def load(self, address):
        self.call("Page.navigate", url=address)
        self.wait_for(lambda message: message.get("method") == "Page.loadEventFired")

    def run(self, code):
        reply = self.call("Runtime.evaluate", expression=code, awaitPromise=True, returnByValue=True)
        return reply["result"].get("value")

    def record(self, address, plan, size=(800, 600), best=None):
        """The browser has nothing saved, apart from any `best` on The Loaf."""
        self.resize(*size)
        self.load(f"{address}?{best}" if best else address)
        return self.run(f"record({json.dumps(plan)})")


@contextlib.contextmanager
def open_tab(more_flags):
    program = (
        os.environ.get("CHROME_PATH")
        or shutil.which("chromium")
        or shutil.which("google-chrome")
        or sys.exit("this needs Chromium")
    )
    with tempfile.TemporaryDirectory(ignore_cleanup_errors=True) as profile:
        flags = ["--headless", "--remote-debugging-pipe", "--disable-background-networking"]
        if os.environ.get("STET_NO_BROWSER_SANDBOX") == "1":
            flags.append("--no-sandbox")

        # Chromium reads from descriptor 3, and writes to 4.
        shell = ["sh", "-c", 'exec "$@" 3<&0 4>&1 </dev/null >/dev/null 2>&1', "sh"]
        command = [*shell, program, f"--user-data-dir={profile}", *flags, *more_flags]
        with Popen(command, bufsize=0, stdin=PIPE, stdout=PIPE) as chromium:
            try:
                yield Tab(chromium)
            finally:
                chromium.terminate()


class QuietHandler(http.server.SimpleHTTPRequestHandler):
    def log_message(self, *_):
        pass


def serve(folder):
    handler = functools.partial(QuietHandler, directory=folder)
    server = http.server.ThreadingHTTPServer(("127.0.0.1", 0), handler)
    threading.Thread(target=server.serve_forever, daemon=True).start()
    return f"http://127.0.0.1:{server.server_port}/"


@contextlib.contextmanager
def open_site(script, flags=()):
    """Gives a tab that runs the tools and `script` before each page, and the site's address."""
    signal.signal(signal.SIGALRM, lambda *_: sys.exit("the page took too long"))
    signal.alarm(300)
    address = serve(os.environ["SITE"])
    with open_tab(flags) as tab:
        tools = "".join((HERE / name).read_text() for name in ["player.js", "tracer.js"])
        tab.call("Page.addScriptToEvaluateOnNewDocument", source=tools + script)
        yield tab, address


@contextlib.contextmanager
def open_studio(script):
    """Gives a function that loads the page afresh, after `script`, and calls its `record`."""
    with open_site(script) as (tab, address):
        yield functools.partial(tab.record, address)
