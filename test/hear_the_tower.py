#!/usr/bin/env python3
"""Rings the tower in the built page, and checks the samples that it would send to the speakers.

The page's tests stop at a fake Speaker, so they can't tell if the real one is silent.
"""
import cmath

from chromium import Page, open_browser

RATE = 8000
PITCH = 196

# This runs before the page's own script, and gives it a context that records instead of playing.
LISTENER = f"""
const recorder = new OfflineAudioContext(1, {RATE} * 6, {RATE})
window.AudioContext = function () {{ return recorder }}

async function listen() {{
  return [...(await recorder.startRendering()).getChannelData(0)]
}}
"""

TOWER = """document.querySelector("[aria-label='Your tower']:enabled")"""

with open_browser() as browser:
    page = Page(browser, "/", LISTENER)
    page.press("Start the week")
    page.wait_until(f"{TOWER} != null")
    page.run(f"{TOWER}.click()")
    samples = page.run("listen()")


def peak(start, end):
    return max(abs(sample) for sample in samples[int(start * RATE):int(end * RATE)])


def strength(hertz):
    """How much of one frequency the first second has."""
    turn = -2j * cmath.pi * hertz / RATE
    return abs(sum(sample * cmath.exp(turn * i) for i, sample in enumerate(samples[:RATE])))


assert peak(0, 0.05) > 0.1, "The bell doesn't sound at once."
assert peak(0, 6) < 1, "The bell is loud enough to distort."
assert max(range(50, 1000), key=strength) == PITCH, "The bell is out of tune."
assert peak(0, 1) > 2 * peak(1, 2) > 4 * peak(2, 3) > 0, "The bell doesn't hum and die away."
assert peak(5.1, 6) == 0, "The bell never stops."
