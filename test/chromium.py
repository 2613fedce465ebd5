"""Opens the built site in headless Chromium, and drives it by the DevTools protocol.

The scripts that import this begin with `python3 -B`, which leaves no __pycache__ beside them.
"""
import contextlib
import functools
import http.server
import json
import os
import pathlib
import shutil
import signal
import subprocess
import sys
import tempfile
import threading


class QuietHandler(http.server.SimpleHTTPRequestHandler):
    def log_message(self, *_):
        pass


class Tab:
    def __init__(self, browser, origin):
        self.browser, self.origin = browser, origin
        self.session, self.unread, self.events = {}, b"", []
        target = self.call("Target.createTarget", url="about:blank")
        self.session = self.call("Target.attachToTarget", flatten=True, **target)
        self.call("Page.enable")

    def receive(self):
        while b"\0" not in self.unread:
            more = self.browser.stdout.read1(1 << 20)
            assert more, "Chromium has ended"
            self.unread += more
        text, self.unread = self.unread.split(b"\0", 1)
        message = json.loads(text)
        self.events.append(message.get("method"))
        return message

    def call(self, method, until=None, **params):
        """Returns the method's result, once the event that `until` names has come too."""
        self.events.clear()
        request = {"id": 1, "method": method, "params": params, **self.session}
        self.browser.stdin.write(json.dumps(request).encode() + b"\0")
        self.browser.stdin.flush()
        while "id" not in (reply := self.receive()):
            pass
        assert "result" in reply and "exceptionDetails" not in reply["result"], reply
        while until and until not in self.events:
            self.receive()
        return reply["result"]

    def resize(self, width, height):
        self.call("Emulation.setDeviceMetricsOverride", width=width, height=height, deviceScaleFactor=1, mobile=False)

    def load(self, address, *scripts):
        """The scripts run before the page's own. Its clock is the real one, until the first `wait`."""
        self.call("Page.addScriptToEvaluateOnNewDocument", source="\n".join(scripts))
        self.call("Page.navigate", url=self.origin + address, until="Page.loadEventFired")

    def visit(self, address, *scripts):
        self.load(address, *scripts)
        self.wait(1)

    def wait(self, seconds):
        """The page's clock moves only here, so a slow machine can't make a note late."""
        self.call("Emulation.setVirtualTimePolicy", policy="pauseIfNetworkFetchesPending",
                  budget=seconds * 1000, until="Emulation.virtualTimeBudgetExpired")

    def evaluate(self, script):
        reply = self.call("Runtime.evaluate", expression=script, userGesture=True, returnByValue=True)
        return reply["result"].get("value")

    def press(self, label):
        buttons = "[...document.querySelectorAll('button')]"
        self.evaluate(f"{buttons}.find(it => (it.ariaLabel ?? it.textContent) == '{label}').click()")

    def press_on_plate(self, key):
        event = f"new KeyboardEvent('keydown', {{ key: '{key}', bubbles: true }})"
        self.evaluate(f"document.querySelector('#folded').dispatchEvent({event})")

    def text(self):
        return self.evaluate("document.body.textContent")

    def saved(self):
        return json.loads(self.evaluate("localStorage.napkin"))


def script(name):
    return pathlib.Path(__file__).with_name(name).read_text()


def ear(rate, seconds):
    """A script that records the page's sound."""
    return f"const RATE = {rate}, SECONDS = {seconds}\n{script('ear.js')}"


def with_saved(recipe):
    """A script that gives the guest a saved dinner."""
    return f"localStorage.napkin = JSON.stringify('{recipe}');"


def give_up_after(seconds):
    signal.signal(signal.SIGALRM, lambda *_: sys.exit("Chromium took too long"))
    signal.alarm(seconds)


def command(profile):
    names = [os.environ.get("CHROME_PATH"), "chromium", "chromium-browser", "google-chrome"]
    program = next((name for name in names if name and shutil.which(name)), None)
    assert program, "Chromium isn't on PATH"
    flags = ["--headless", "--remote-debugging-pipe", "--disable-background-networking", "--log-level=3"]
    if os.environ.get("STET_NO_BROWSER_SANDBOX") == "1":
        flags.append("--no-sandbox")

    # Chromium reads its commands from descriptor 3, and answers on 4.
    return ["sh", "-c", 'exec "$@" 3<&0 4>&1 >&2', "sh", program, f"--user-data-dir={profile}", *flags]


@contextlib.contextmanager
def open_tab(site=None):
    """`stet test --scripts` puts the built site's folder in $SITE."""
    handler = functools.partial(QuietHandler, directory=site or os.environ["SITE"])
    server = http.server.ThreadingHTTPServer(("127.0.0.1", 0), handler)
    threading.Thread(target=server.serve_forever, daemon=True).start()
    with tempfile.TemporaryDirectory(ignore_cleanup_errors=True) as profile:
        browser = subprocess.Popen(command(profile), stdin=subprocess.PIPE, stdout=subprocess.PIPE,
                                   start_new_session=True)
        try:
            yield Tab(browser, f"http://127.0.0.1:{server.server_port}")
        finally:
            os.killpg(browser.pid, signal.SIGKILL)
            browser.wait()
            server.shutdown()
