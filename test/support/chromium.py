"""Drives the built page in Chromium, for what no page test can do."""
import contextlib
import copy
import functools
import http.server
import itertools
import json
import os
import shutil
import signal
import subprocess
import sys
import tempfile
import threading
import time


class Chromium:
    """Drives one tab by the DevTools protocol, which Chromium speaks on descriptors 3 and 4."""

    def __init__(self, program, profile, site, more_flags):
        flags = ["--headless", "--remote-debugging-pipe", f"--user-data-dir={profile}", *more_flags]
        flags += ["--disable-background-networking", "--disable-audio-output"]
        if os.geteuid() == 0:
            flags.append("--no-sandbox")  # Chromium won't start as root without this.
        self.command = [program, *flags]
        self.site = site
        self.start()

    def start(self):
        self.process = subprocess.Popen(
            ["sh", "-c", 'exec "$@" 3<&0 4>&1 </dev/null >/dev/null 2>&1', "sh", *self.command],
            stdin=subprocess.PIPE,
            stdout=subprocess.PIPE,
            start_new_session=True,
        )
        self.ids = itertools.count(1)
        self.attach()

    def attach(self, **options):
        self.session = {}
        tab = self.call("Target.createTarget", url="about:blank", **options)
        self.session = self.call("Target.attachToTarget", flatten=True, **tab)
        self.call("Page.enable")

    def other_tab(self):
        """Opens a second window of this browser, so that neither tab is hidden."""
        other = copy.copy(self)
        other.attach(newWindow=True)
        return other

    def call(self, method, **params):
        message = {"id": next(self.ids), "method": method, "params": params, **self.session}
        self.process.stdin.write(json.dumps(message).encode() + b"\0")
        self.process.stdin.flush()
        while (reply := self.receive()).get("id") != message["id"]:
            pass
        return reply["result"]

    def receive(self):
        message = bytearray()
        while (byte := self.process.stdout.read(1)) not in (b"\0", b""):
            message += byte
        return json.loads(message)

    def evaluate(self, code):
        reply = self.call("Runtime.evaluate", expression=code, returnByValue=True)
        return reply["result"].get("value")

    def visit(self, address):
        self.arrive(lambda: self.call("Page.navigate", url=self.site + address))

    def go(self, offset):
        """Moves through the history, where 0 reloads, and returns whether the page there was woken."""
        return self.arrive(lambda: self.evaluate(f"history.go({offset})"))

    def arrive(self, step):
        here = self.evaluate("window.mark ??= Math.random()")
        step()
        wait_for("another page", lambda: self.evaluate("window.mark"), lambda mark: mark != here)

        # Chromium won't keep a page for Back if it's left while it's still opening its storage.
        wait_for("the shelf", lambda: self.texts(".kept, .none-kept"), bool)
        return self.evaluate("'mark' in window")

    def texts(self, selector):
        matches = f"[...document.querySelectorAll({json.dumps(selector)})]"
        return self.evaluate(f"{matches}.map(match => match.textContent)")

    def click(self, label, at=None):
        """Clicks now, or else returns at once and clicks at that time, as `time.time` gives it."""
        buttons = "[...document.querySelectorAll('button')]"
        name = "(button.ariaLabel ?? button.textContent)"
        click = f"{buttons}.find(button => {name} == {json.dumps(label)}).click()"
        self.evaluate(f"setTimeout(() => {click}, {at * 1000} - Date.now())" if at else click)

    def resize(self, width, height):
        """Gives the tab a touch screen of this size."""
        size = {"width": width, "height": height, "deviceScaleFactor": 1}
        self.call("Emulation.setDeviceMetricsOverride", mobile=True, **size)
        self.call("Emulation.setTouchEmulationEnabled", enabled=True, maxTouchPoints=5)

    def box_of(self, selector):
        return self.evaluate(f"document.querySelector({json.dumps(selector)}).getBoundingClientRect().toJSON()")

    def middle_of(self, selector):
        box = self.box_of(selector)
        return {"x": box["x"] + box["width"] / 2, "y": box["y"] + box["height"] / 2}

    def mouse(self, kind, point, button="left"):
        self.call("Input.dispatchMouseEvent", type=kind, button=button, clickCount=1, **point)

    def touch(self, kind, *points):
        self.call("Input.dispatchTouchEvent", type=kind, touchPoints=points)

    def key(self, kind, typed, code, shift=False, repeat=False):
        held = {"modifiers": 8 * shift, "autoRepeat": repeat}
        self.call("Input.dispatchKeyEvent", type=kind, key=typed, code=code, **held)

    def press(self, typed, code=None, shift=False):
        for kind in ("keyDown", "keyUp"):
            self.key(kind, typed, code or f"Key{typed.upper()}", shift)

    def close(self):
        self.process.terminate()
        self.process.wait()

    def kill(self):
        """Ends all of this browser's processes at once, so that none can finish a write."""
        os.killpg(self.process.pid, signal.SIGKILL)
        self.process.wait()


class Files(http.server.SimpleHTTPRequestHandler):
    def log_message(self, *_):
        pass


@contextlib.contextmanager
def open_tab(*flags):
    """Serves the built site to a blank tab in a new browser."""
    program = os.environ.get("CHROME_PATH") or shutil.which("chromium")
    if not program:
        with open(os.environ["SKIP_FILE"], "w") as reason:
            reason.write("Chromium isn't installed.")
        sys.exit()

    files = functools.partial(Files, directory=os.environ["SITE"])
    server = http.server.ThreadingHTTPServer(("127.0.0.1", 0), files)
    threading.Thread(target=server.serve_forever, daemon=True).start()
    with tempfile.TemporaryDirectory(ignore_cleanup_errors=True) as profile:
        tab = Chromium(program, profile, f"http://127.0.0.1:{server.server_port}", flags)
        try:
            yield tab
        finally:
            tab.close()


def wait_for(what, look, is_right):
    deadline = time.monotonic() + 40
    while not is_right(seen := look()):
        if time.monotonic() > deadline:
            sys.exit(f"Expected {what}, but got {seen}.")
        time.sleep(0.2)


def expect_texts(tab, selector, expected):
    wait_for(expected, lambda: tab.texts(selector), lambda texts: texts == expected)
