"""This serves the built site and drives Chromium, for the scripts beside it."""
import contextlib
import functools
import http.server
import json
import os
import shutil
import signal
import subprocess
import sys
import tempfile
import threading
import time


class Tab:
    """A tab that's driven by the DevTools protocol."""

    def __init__(self, browser, address):
        self.browser, self.last_id, self.session = browser, 0, {}
        target = self.send("Target.createTarget", url="about:blank")
        self.session = self.send("Target.attachToTarget", **target, flatten=True)
        self.send("Page.navigate", url=address)

    def post(self, method, **params):
        """Makes a call without waiting for its reply."""
        self.last_id += 1
        call = {"id": self.last_id, "method": method, "params": params, **self.session}
        self.browser.stdin.write(json.dumps(call).encode() + b"\0")
        self.browser.stdin.flush()

    def send(self, method, **params):
        self.post(method, **params)
        while (reply := self.receive()).get("id") != self.last_id:
            pass
        assert "result" in reply, reply
        return reply["result"]

    def receive(self):
        message = b""
        while (byte := self.browser.stdout.read(1)) != b"\0":
            assert byte, "Chromium has stopped"
            message += byte
        return json.loads(message)

    def read(self, expression):
        """Gives the value of some JavaScript, once the page has drawn what it was last sent."""
        frame = "await new Promise(requestAnimationFrame);"
        code = f"(async () => {{ {frame} {frame} return {expression} }})()"
        reply = self.send("Runtime.evaluate", expression=code, awaitPromise=True, returnByValue=True)
        assert "exceptionDetails" not in reply, reply
        return reply["result"].get("value")

    def find(self, selector):
        """Waits for an element, and gives its middle."""
        element = f"document.querySelector({selector!r})"
        deadline = time.monotonic() + 30
        while self.read(f"{element} == null"):
            assert time.monotonic() < deadline, f"nothing matches {selector}"
        self.read(f"{element}.scrollIntoView({{block: 'center'}})")
        box = self.frame(selector)
        return box["x"] + box["width"] / 2, box["y"] + box["height"] / 2

    def frame(self, selector):
        return self.read(f"document.querySelector({selector!r}).getBoundingClientRect().toJSON()")

    def draw(self, places, pointer, **options):
        """Puts a pointer down at the first place, and lifts it at the last."""
        for step in steps_of(places, pointer, **options):
            self.send(**step)

    def press(self, selector, pointer, slide, **options):
        x, y = self.find(selector)
        self.draw([(x, y), (x, y + slide)], pointer, **options)

    def click(self, selector):
        self.press(selector, "mouse", slide=0)

    def open_lesson(self, tile):
        """Waits until the lesson has slid into place."""
        self.click(tile)
        self.read("await Promise.allSettled(document.getAnimations().map(it => it.finished))")

    def text(self, selector):
        return self.read(f"document.querySelector({selector!r}).textContent")

    def enter(self, selector, text):
        field = f"document.querySelector({selector!r})"
        self.read(f"({field}.value = {json.dumps(text)}, {field}.dispatchEvent("
                  "new Event('input', {bubbles: true})))")

    def places_in(self, box, spots):
        """Gives where some spots, in a box's own units, are in the window."""
        frame = self.frame(f'[aria-label="Sample {box}"]')
        scale = frame["width"] / 360
        return [(frame["x"] + x * scale, frame["y"] + (y + 260) * scale) for x, y in spots]

    def strokes(self):
        """Gives the strokes that each of the lesson's boxes shows, as lists of spots."""
        paths = self.read("[...document.querySelectorAll('.dry')].map(it => it.getAttribute('d'))")
        return [[[tuple(map(int, spot.split(","))) for spot in stroke.split()]
                 for stroke in path.split("M")[1:]] for path in paths]


def steps_of(places, pointer, radius=1, button="left"):
    """Gives the calls that draw one stroke, with a "mouse", a "pen" or a "touch" of some radius."""
    if pointer == "touch":
        moves = [("touchMove" if i else "touchStart",
                  [{"x": x, "y": y, "radiusX": radius, "radiusY": radius}])
                 for i, (x, y) in enumerate(places)]
        return [dict(method="Input.dispatchTouchEvent", type=step, touchPoints=points)
                for step, points in [*moves, ("touchEnd", [])]]
    moves = [("mouseMoved" if i else "mousePressed", place) for i, place in enumerate(places)]
    return [dict(method="Input.dispatchMouseEvent", type=step, x=x, y=y, button=button,
                 clickCount=1, pointerType=pointer)
            for step, (x, y) in [*moves, ("mouseReleased", places[-1])]]


def give_up_after(seconds):
    signal.signal(signal.SIGALRM, lambda *_: sys.exit("This took too long."))
    signal.alarm(seconds)


def serve(folder):
    files = functools.partial(http.server.SimpleHTTPRequestHandler, directory=folder)
    server = http.server.ThreadingHTTPServer(("127.0.0.1", 0), files)
    threading.Thread(target=server.serve_forever, daemon=True).start()
    return f"http://127.0.0.1:{server.server_port}/"


@contextlib.contextmanager
def chromium():
    names = [os.getenv("CHROME"), os.getenv("CHROME_PATH"),
             "chrome-headless-shell", "chromium", "chromium-browser", "google-chrome"]
    program = next((name for name in names if name and shutil.which(name)), None)
    assert program, "Chromium wasn't found. Set CHROME_PATH."
    with tempfile.TemporaryDirectory(ignore_cleanup_errors=True) as profile:
        # Chromium reads calls from descriptor 3, and writes its replies to 4. Its sandbox won't
        # start as root, and it only opens this site.
        command = ["sh", "-c", 'exec "$@" 3<&0 4>&1 >/dev/null 2>&1', "sh", program, "--headless",
                   "--no-sandbox", "--disable-background-networking", "--remote-debugging-pipe",
                   "--window-size=1280,900", f"--user-data-dir={profile}"]
        with subprocess.Popen(command, stdin=subprocess.PIPE, stdout=subprocess.PIPE) as browser:
            try:
                yield browser
            finally:
                browser.terminate()
