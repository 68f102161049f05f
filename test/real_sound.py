#!/usr/bin/env python3
"""Listens to the built page in Chromium, since no page test can hear the audio thread."""
from support.chromium import open_tab, wait_for

# This puts an analyser on whatever the page connects to the loudspeaker.
WIRETAP = """
const connect = AudioNode.prototype.connect;
AudioNode.prototype.connect = function (target) {
  window.tap = new AnalyserNode(this.context, { fftSize: 16384, smoothingTimeConstant: 0 });
  connect.call(this, tap);
  return connect.call(this, target);
};
window.peaks = () => {
  if (!window.tap) return [];
  const bins = new Float32Array(tap.frequencyBinCount);
  tap.getFloatFrequencyData(bins);
  return [...bins.keys()]
    .filter(i => bins[i] > -62 && bins[i] > bins[i - 1] && bins[i] >= bins[i + 1])
    .map(i => i * tap.context.sampleRate / tap.fftSize);
};
"""


def expect_to_hear(tab, expected):
    def is_right(peaks):
        return len(peaks) == len(expected) and all(abs(a - b) < 3 for a, b in zip(peaks, expected))

    wait_for(f"peaks at {expected} Hz", lambda: tab.evaluate("peaks()"), is_right)


with open_tab() as tab:
    tab.call("Page.addScriptToEvaluateOnNewDocument", source=WIRETAP)
    tab.visit("/?beads=p0_660&voice=flute")

    # A flute has three harmonics. Middle C's third and the fifth's second are both at 785 Hz.
    tab.press("m")
    expect_to_hear(tab, [261.6, 392.4, 523.3, 784.9, 1177.3])
    tab.press("m")
    expect_to_hear(tab, [])
