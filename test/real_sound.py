#!/usr/bin/env python3
"""Listens to the built page in Chromium, since no page test can hear the audio thread."""
import functools
import http.server
import json
import os
import shutil
import subprocess
import sys
import tempfile
import threading
import time

# This puts an analyser on whatever the page connects to the loudspeaker.
WIRETAP = """
const connect = AudioNode.prototype.connect;
AudioNode.prototype.connect = function (target) {
  window.tap = new AnalyserNode(this.context, { fftSize: 16384, smoothingTimeConstant: 0 });
  connect.call(this, tap);
  return connect.call(this, target);
};
window.peaks = () => {
  if (!window.tap) return [];
  const bins = new Float32Array(tap.frequencyBinCount);
  tap.getFloatFrequencyData(bins);
  return [...bins.keys()]
    .filter(i => bins[i] > -62 && bins[i] > bins[i - 1] && bins[i] >= bins[i + 1])
    .map(i => i * tap.context.sampleRate / tap.fftSize);
};
"""


class Chromium:
    """Drives one tab by the DevTools protocol, which Chromium speaks on descriptors 3 and 4."""

    def __init__(self, program, profile):
        flags = ["--headless", "--remote-debugging-pipe", f"--user-data-dir={profile}"]
        flags += ["--disable-background-networking", "--disable-audio-output"]
        if os.geteuid() == 0:
            flags.append("--no-sandbox")  # Chromium won't start as root without this.
        self.process = subprocess.Popen(
            ["sh", "-c", 'exec "$@" 3<&0 4>&1 </dev/null >/dev/null 2>&1', "sh", program, *flags],
            stdin=subprocess.PIPE,
            stdout=subprocess.PIPE,
        )
        self.last_id = 0
        self.session = {}
        tab = self.call("Target.createTarget", url="about:blank")
        self.session = self.call("Target.attachToTarget", flatten=True, **tab)

    def call(self, method, **params):
        self.last_id += 1
        message = {"id": self.last_id, "method": method, "params": params, **self.session}
        self.process.stdin.write(json.dumps(message).encode() + b"\0")
        self.process.stdin.flush()
        while (reply := self.receive()).get("id") != self.last_id:
            pass
        return reply["result"]

    def receive(self):
        message = bytearray()
        while (byte := self.process.stdout.read(1)) not in (b"\0", b""):
            message += byte
        return json.loads(message)

    def evaluate(self, code):
        reply = self.call("Runtime.evaluate", expression=code, returnByValue=True)
        return reply["result"].get("value")

    def press(self, letter):
        for kind in ("keyDown", "keyUp"):
            self.call("Input.dispatchKeyEvent", type=kind, key=letter, code=f"Key{letter.upper()}")

    def close(self):
        self.process.terminate()
        self.process.wait()


def wait_for(what, look, is_right):
    deadline = time.monotonic() + 40
    while not is_right(seen := look()):
        if time.monotonic() > deadline:
            sys.exit(f"Expected {what}, but got {seen}.")
        time.sleep(0.2)


def expect_to_hear(tab, expected):
    def is_right(peaks):
        return len(peaks) == len(expected) and all(abs(a - b) < 3 for a, b in zip(peaks, expected))

    wait_for(f"peaks at {expected} Hz", lambda: tab.evaluate("peaks()"), is_right)


def listen(tab, port):
    tab.call("Page.enable")
    tab.call("Page.addScriptToEvaluateOnNewDocument", source=WIRETAP)
    tab.call("Page.navigate", url=f"http://127.0.0.1:{port}/?beads=p0_660&voice=flute")
    wait_for("beads", lambda: tab.evaluate("document.querySelectorAll('.bead').length"), bool)

    # A flute has three harmonics. Middle C's third and the fifth's second are both at 785 Hz.
    tab.press("m")
    expect_to_hear(tab, [261.6, 392.4, 523.3, 784.9, 1177.3])
    tab.press("m")
    expect_to_hear(tab, [])


def main():
    program = os.environ.get("CHROME_PATH") or shutil.which("chromium")
    if not program:
        with open(os.environ["SKIP_FILE"], "w") as reason:
            reason.write("Chromium isn't installed.")
        return

    files = functools.partial(http.server.SimpleHTTPRequestHandler, directory=os.environ["SITE"])
    server = http.server.ThreadingHTTPServer(("127.0.0.1", 0), files)
    threading.Thread(target=server.serve_forever, daemon=True).start()
    with tempfile.TemporaryDirectory(ignore_cleanup_errors=True) as profile:
        tab = Chromium(program, profile)
        try:
            listen(tab, server.server_port)
        finally:
            tab.close()


main()
