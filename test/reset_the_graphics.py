#!/usr/bin/env python3
"""Crashes Chromium's graphics process under the built page, and checks that its pictures come back.

The page's tests have no way to make the browser lose a canvas.
"""
import functools, http.server, json, os, signal, subprocess, tempfile, threading, time

FLAGS = [
    "--headless", "--disable-background-networking", "--remote-debugging-pipe", "--enable-gpu",
    "--use-angle=swiftshader", "--ignore-gpu-blocklist", "--enable-gpu-rasterization",
]

HELPERS = """
const canvases = () => [...document.querySelectorAll("canvas")]
const read = selector => document.querySelector(selector)?.textContent
const frame = () => new Promise(requestAnimationFrame)
const restored = new Set()
addEventListener("contextrestored", event => restored.add(event.target), true)

const is_blank = canvas =>
  canvas.getContext("2d").getImageData(0, 0, canvas.width, canvas.height).data.every(byte => !byte)

// Frames are counted, and not seconds, so that a busy machine doesn't fail the test.
async function pictures() {
  for (let i = 0; i < 3; i++) await frame()
  return Object.fromEntries(canvases().map(canvas => [canvas.id, canvas.toDataURL()]))
}
"""


class Site(http.server.SimpleHTTPRequestHandler):
    def log_message(self, *_):
        pass


class Chromium:
    def __init__(self, profile):
        program = os.environ.get("CHROME_PATH") or os.environ.get("CHROME") or "chromium"
        flags = [*FLAGS, f"--user-data-dir={profile}"]
        if os.environ.get("STET_NO_BROWSER_SANDBOX") == "1":
            flags.append("--no-sandbox")

        # DevTools reads descriptor 3 and writes to 4.
        self.process = subprocess.Popen(
            ["sh", "-c", 'exec "$@" 3<&0 4>&1 </dev/null >/dev/null', "sh", program, *flags],
            stdin=subprocess.PIPE, stdout=subprocess.PIPE, stderr=subprocess.DEVNULL,
            start_new_session=True,
        )
        self.calls = 0
        self.unread = b""

    def call(self, method, session=None, **params):
        self.calls += 1
        message = {"id": self.calls, "method": method, "params": params}
        if session:
            message["sessionId"] = session
        self.process.stdin.write(json.dumps(message).encode() + b"\0")
        self.process.stdin.flush()
        while True:
            while b"\0" not in self.unread:
                more = self.process.stdout.read1()
                assert more, "Chromium has gone."
                self.unread += more
            text, self.unread = self.unread.split(b"\0", 1)
            reply = json.loads(text)
            if reply.get("id") == self.calls:
                assert "result" in reply, reply
                return reply["result"]

    def close(self):
        os.killpg(self.process.pid, signal.SIGKILL)
        self.process.wait()


class Page:
    """Valley 42, in a window of its own, and with a week kept at this minute if one is given."""

    def __init__(self, browser, site, kept_at=None):
        context = browser.call("Target.createBrowserContext")
        target = browser.call("Target.createTarget", url="about:blank", **context)
        session = browser.call("Target.attachToTarget", flatten=True, **target)["sessionId"]
        self.call = functools.partial(browser.call, session=session)
        week = json.dumps({"valley": "long_shadows", "rings": [], "now": kept_at})
        keep = "" if kept_at is None else f"localStorage.week = '{week}'"
        self.call("Page.enable")
        self.call("Page.addScriptToEvaluateOnNewDocument", source=HELPERS + keep)
        self.call("Page.navigate", url=f"{site}/?valley=42")
        self.wait_until("document.querySelector('canvas') != null")

    def run(self, code):
        reply = self.call("Runtime.evaluate", expression=code, awaitPromise=True, returnByValue=True)
        assert "exceptionDetails" not in reply, reply
        return reply["result"].get("value")

    def press(self, label):
        buttons = "[...document.querySelectorAll('button')]"
        self.run(f"{buttons}.find(button => button.textContent == '{label}').click()")

    def wait_until(self, condition):
        deadline = time.monotonic() + 60
        while not self.run(condition):
            assert time.monotonic() < deadline, f"It never came true that {condition}"
            time.sleep(0.05)


def check(browser, site):
    pages = {
        "waiting": Page(browser, site),
        "paused": Page(browser, site, kept_at=780),
        "over": Page(browser, site, kept_at=10079),
        "running": Page(browser, site, kept_at=780),
    }
    pages["over"].press("10 min")
    pages["over"].wait_until("read('.result') != null")

    # This gives the chart a new canvas. Chromium smooths a few pixels differently on a used one.
    pages["over"].press("Close-up")
    before = {state: page.run("pictures()") for state, page in pages.items()}
    pages["running"].press("Resume")

    browser.call("Browser.crashGpuProcess")
    wrong = []
    for state, page in pages.items():
        page.wait_until("canvases().every(canvas => restored.has(canvas))")
        after = page.run("pictures()")
        assert sorted(after) == ["chart", "dial", "life", "scenery"]
        for name in after:
            if state == "running" and name != "scenery":
                is_right = not page.run(f"is_blank(document.getElementById('{name}'))")
            else:
                is_right = after[name] == before[state][name]
            if not is_right:
                wrong.append(f"{state} {name}")

    assert not wrong, f"These aren't as they should be: {', '.join(wrong)}"
    assert pages["paused"].run("[read('#time'), read('.pacing button')]") == ["13:00", "Resume"]
    assert pages["running"].run("read('.pacing button')") == "Pause"


server = http.server.ThreadingHTTPServer(
    ("127.0.0.1", 0), functools.partial(Site, directory=os.environ["SITE"])
)
threading.Thread(target=server.serve_forever, daemon=True).start()
with tempfile.TemporaryDirectory(ignore_cleanup_errors=True) as scratch:
    chromium = Chromium(scratch)
    try:
        check(chromium, "http://%s:%d" % server.server_address)
    finally:
        chromium.close()
