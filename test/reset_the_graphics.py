#!/usr/bin/env python3
"""Crashes Chromium's graphics process under the built page, and checks that its pictures come back.

The page's tests have no way to make the browser lose a canvas.
"""
import json

from chromium import Page, open_browser

GPU_FLAGS = [
    "--enable-gpu", "--use-angle=swiftshader", "--ignore-gpu-blocklist", "--enable-gpu-rasterization",
]

HELPERS = """
const canvases = () => [...document.querySelectorAll("canvas")]
const read = selector => document.querySelector(selector)?.textContent
const frame = () => new Promise(requestAnimationFrame)
const restored = new Set()
addEventListener("contextrestored", event => restored.add(event.target), true)

const is_blank = canvas =>
  canvas.getContext("2d").getImageData(0, 0, canvas.width, canvas.height).data.every(byte => !byte)

// Frames are counted, and not seconds, so that a busy machine doesn't fail the test.
async function pictures() {
  for (let i = 0; i < 3; i++) await frame()
  return Object.fromEntries(canvases().map(canvas => [canvas.id, canvas.toDataURL()]))
}
"""


def open_valley_42(browser, kept_at=None):
    """It has a week kept at this minute, if one is given."""
    week = json.dumps({"valley": "long_shadows", "rings": [], "now": kept_at})
    keep = "" if kept_at is None else f"localStorage.week = '{week}'"
    return Page(browser, "/?valley=42", HELPERS + keep)


def check(browser):
    pages = {
        "waiting": open_valley_42(browser),
        "paused": open_valley_42(browser, kept_at=780),
        "over": open_valley_42(browser, kept_at=10079),
        "running": open_valley_42(browser, kept_at=780),
    }
    pages["over"].press("10 min")
    pages["over"].wait_until("read('.result') != null")

    # This gives the chart a new canvas. Chromium smooths a few pixels differently on a used one.
    pages["over"].press("Close-up")
    before = {state: page.run("pictures()") for state, page in pages.items()}
    pages["running"].press("Resume")

    browser.call("Browser.crashGpuProcess")
    wrong = []
    for state, page in pages.items():
        page.wait_until("canvases().every(canvas => restored.has(canvas))")
        after = page.run("pictures()")
        assert sorted(after) == ["chart", "dial", "life", "scenery"]
        for name in after:
            if state == "running" and name != "scenery":
                is_right = not page.run(f"is_blank(document.getElementById('{name}'))")
            else:
                is_right = after[name] == before[state][name]
            if not is_right:
                wrong.append(f"{state} {name}")

    assert not wrong, f"These aren't as they should be: {', '.join(wrong)}"
    assert pages["paused"].run("[read('#time'), read('.pacing button')]") == ["13:00", "Resume"]
    assert pages["running"].run("read('.pacing button')") == "Pause"


with open_browser(GPU_FLAGS) as browser:
    check(browser)
