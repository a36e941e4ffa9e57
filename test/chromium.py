"""How the scripts here serve the built page, and drive it in Chromium. It isn't a script itself."""
import contextlib, functools, http.server, json, os, signal, subprocess, tempfile, threading, time

FLAGS = ["--headless", "--disable-background-networking", "--remote-debugging-pipe"]


class Site(http.server.SimpleHTTPRequestHandler):
    def log_message(self, *_):
        pass


class Chromium:
    def __init__(self, site, flags):
        self.site = site
        program = os.environ.get("CHROME_PATH") or os.environ.get("CHROME") or "chromium"
        if os.environ.get("STET_NO_BROWSER_SANDBOX") == "1":
            flags = [*flags, "--no-sandbox"]

        # DevTools reads descriptor 3 and writes to 4.
        self.process = subprocess.Popen(
            ["sh", "-c", 'exec "$@" 3<&0 4>&1 </dev/null >/dev/null', "sh", program, *flags],
            stdin=subprocess.PIPE, stdout=subprocess.PIPE, stderr=subprocess.DEVNULL,
            start_new_session=True,
        )
        self.calls = 0
        self.unread = b""

    def call(self, method, session=None, **params):
        self.calls += 1
        message = {"id": self.calls, "method": method, "params": params}
        if session:
            message["sessionId"] = session
        self.process.stdin.write(json.dumps(message).encode() + b"\0")
        self.process.stdin.flush()
        while True:
            while b"\0" not in self.unread:
                more = self.process.stdout.read1()
                assert more, "Chromium has gone."
                self.unread += more
            text, self.unread = self.unread.split(b"\0", 1)
            reply = json.loads(text)
            if reply.get("id") == self.calls:
                assert "result" in reply, reply
                return reply["result"]

    def close(self):
        os.killpg(self.process.pid, signal.SIGKILL)
        self.process.wait()


class Page:
    """The game at an address, in a window with its own storage. `prelude` runs before its script."""

    def __init__(self, browser, address, prelude):
        context = browser.call("Target.createBrowserContext")
        target = browser.call("Target.createTarget", url="about:blank", **context)
        session = browser.call("Target.attachToTarget", flatten=True, **target)["sessionId"]
        self.call = functools.partial(browser.call, session=session)
        self.call("Page.enable")
        self.call("Page.addScriptToEvaluateOnNewDocument", source=prelude)
        self.call("Page.navigate", url=browser.site + address)
        self.wait_until("document.querySelector('canvas') != null")

    def run(self, code):
        reply = self.call("Runtime.evaluate", expression=code, awaitPromise=True, returnByValue=True)
        assert "exceptionDetails" not in reply, reply
        return reply["result"].get("value")

    def press(self, label):
        buttons = "[...document.querySelectorAll('button')]"
        self.run(f"{buttons}.find(button => button.textContent == '{label}').click()")

    def wait_until(self, condition):
        deadline = time.monotonic() + 60
        while not self.run(condition):
            assert time.monotonic() < deadline, f"It never came true that {condition}"
            time.sleep(0.05)


@contextlib.contextmanager
def open_browser(flags=()):
    """Serves the site that SITE names on the loopback address, and starts a Chromium for it."""
    handler = functools.partial(Site, directory=os.environ["SITE"])
    server = http.server.ThreadingHTTPServer(("127.0.0.1", 0), handler)
    threading.Thread(target=server.serve_forever, daemon=True).start()
    with tempfile.TemporaryDirectory(ignore_cleanup_errors=True) as profile:
        site = "http://%s:%d" % server.server_address
        browser = Chromium(site, [*FLAGS, *flags, f"--user-data-dir={profile}"])
        try:
            yield browser
        finally:
            browser.close()
