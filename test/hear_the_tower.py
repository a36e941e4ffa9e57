#!/usr/bin/env python3
"""Rings the tower in the built page, and checks the samples that it would send to the speakers.

The page's tests stop at a fake Speaker, so they can't tell if the real one is silent.
"""
import cmath, http.server, json, os, shutil, signal, subprocess, sys, tempfile, threading

RATE = 8000
PITCH = 196

# This runs before the page's own script, and gives it a context that records instead of playing.
LISTENER = f"""
const recorder = new OfflineAudioContext(1, {RATE} * 6, {RATE})
window.AudioContext = function () {{ return recorder }}

async function find(selector) {{
  while (!document.querySelector(selector)) await new Promise(done => setTimeout(done, 20))
  return document.querySelector(selector)
}}

async function listen() {{
  (await find("[aria-label='The aim'] button")).click();
  (await find("[aria-label='Your tower']:enabled")).click()
  const sound = await recorder.startRendering()
  await fetch("/", {{ method: "POST", body: JSON.stringify([...sound.getChannelData(0)]) }})
}}

listen()
"""

samples = []
has_heard = threading.Event()


class Site(http.server.SimpleHTTPRequestHandler):
    def do_POST(self):
        samples.extend(json.loads(self.rfile.read(int(self.headers["content-length"]))))
        self.send_response(204)
        self.end_headers()
        has_heard.set()

    def log_message(self, *_):
        pass


def record(folder):
    site = shutil.copytree(os.environ["SITE"], f"{folder}/site")
    with open(f"{site}/index.html") as file:
        page = file.read().replace("<script", '<script src="/listener.js"></script><script', 1)
    for name, text in [("index.html", page), ("listener.js", LISTENER)]:
        with open(f"{site}/{name}", "w") as file:
            file.write(text)

    any_port = ("127.0.0.1", 0)
    server = http.server.ThreadingHTTPServer(any_port, lambda *args: Site(*args, directory=site))
    threading.Thread(target=server.serve_forever, daemon=True).start()

    chromium = os.environ.get("CHROME_PATH") or os.environ.get("CHROME") or "chromium"
    flags = ["--headless", "--disable-background-networking", f"--user-data-dir={folder}/profile"]
    if os.environ.get("STET_NO_BROWSER_SANDBOX") == "1":
        flags.append("--no-sandbox")
    browser = subprocess.Popen(
        [chromium, *flags, "http://%s:%d/" % server.server_address],
        stdout=subprocess.DEVNULL, stderr=subprocess.DEVNULL, start_new_session=True,
    )
    try:
        if not has_heard.wait(55):
            sys.exit("The page never rang.")
    finally:
        os.killpg(browser.pid, signal.SIGKILL)
        browser.wait()


def peak(start, end):
    return max(abs(sample) for sample in samples[int(start * RATE):int(end * RATE)])


def strength(hertz):
    """How much of one frequency the first second has."""
    turn = -2j * cmath.pi * hertz / RATE
    return abs(sum(sample * cmath.exp(turn * i) for i, sample in enumerate(samples[:RATE])))


with tempfile.TemporaryDirectory(ignore_cleanup_errors=True) as scratch:
    record(scratch)

assert peak(0, 0.05) > 0.1, "The bell doesn't sound at once."
assert peak(0, 6) < 1, "The bell is loud enough to distort."
assert max(range(50, 1000), key=strength) == PITCH, "The bell is out of tune."
assert peak(0, 1) > 2 * peak(1, 2) > 4 * peak(2, 3) > 0, "The bell doesn't hum and die away."
assert peak(5.1, 6) == 0, "The bell never stops."
