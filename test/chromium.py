"""Opens the built site in Chromium, for what a page test can't see: pixels, paper and crashes."""
import base64
import contextlib
import functools
import http.server
import json
import os
import shutil
import signal
import subprocess
import tempfile
import threading
import time

TIME_LIMIT_SECONDS = 240


class Tab:
    """Speaks the DevTools protocol, whose messages are JSON with a zero byte after each."""

    def __init__(self, browser, address):
        self.browser = browser
        self.unread, self.last_id, self.session = b"", 0, {}
        target = self.call("Target.createTarget", url="about:blank")
        self.session = self.call("Target.attachToTarget", flatten=True, **target)

        # A navigation that overtakes the blank page's is never answered.
        self.wait_until("document.readyState == 'complete'")
        self.call("Page.navigate", url=address)
        self.wait_for_text("12 children")

    def call(self, method, **params):
        self.last_id += 1
        request = {"id": self.last_id, "method": method, "params": params, **self.session}
        self.browser.stdin.write(json.dumps(request).encode() + b"\0")
        self.browser.stdin.flush()
        while (reply := self.next_message()).get("id") != self.last_id:
            pass
        assert "result" in reply, reply
        return reply["result"]

    def next_message(self):
        while b"\0" not in self.unread:
            more = self.browser.stdout.read1()
            assert more, "Chromium has stopped"
            self.unread += more
        message, self.unread = self.unread.split(b"\0", 1)
        return json.loads(message)

    def call_for_bytes(self, method, **params):
        return base64.b64decode(self.call(method, **params)["data"])

    def evaluate(self, script):
        reply = self.call("Runtime.evaluate", expression=script, returnByValue=True, awaitPromise=True)
        assert "exceptionDetails" not in reply, reply
        return reply["result"].get("value")

    def wait_until(self, condition):
        deadline = time.monotonic() + 30
        while not self.evaluate(condition):
            assert time.monotonic() < deadline, f"this never came true: {condition}"
            time.sleep(0.05)

    def wait_for_text(self, text):
        self.wait_until(f"document.body?.textContent.includes({json.dumps(text)})")

    def click(self, label):
        self.evaluate(
            "[...document.querySelectorAll('button, label')]"
            f".find(it => it.textContent.trim() == {json.dumps(label)}).click()"
        )


class QuietHandler(http.server.SimpleHTTPRequestHandler):
    def log_message(self, *_):
        pass


def start_browser(profile):
    names = ["chromium", "chromium-browser", "chrome-headless-shell", "google-chrome"]
    choices = [os.environ.get("CHROME_PATH"), os.environ.get("CHROME"), *map(shutil.which, names)]
    program = next(filter(None, choices), None)
    assert program, "Chromium isn't on PATH, and CHROME_PATH isn't set"

    flags = ["--headless", "--remote-debugging-pipe", "--disable-background-networking", "--disable-gpu"]
    if os.geteuid() == 0:  # Chromium has no sandbox for root. It only opens our own page.
        flags.append("--no-sandbox")

    # Chromium listens on descriptor 3, and answers on 4.
    plumbing = 'exec "$@" 3<&0 4>&1 </dev/null >/dev/null 2>&1'
    command = ["sh", "-c", plumbing, "sh", program, f"--user-data-dir={profile}", *flags]
    return subprocess.Popen(command, stdin=subprocess.PIPE, stdout=subprocess.PIPE)


def give_up(*_):
    raise TimeoutError("the script ran out of time")


@contextlib.contextmanager
def computer():
    """Gives a function that starts Chromium on the site, each time with what it had saved."""
    signal.signal(signal.SIGALRM, give_up)
    signal.alarm(TIME_LIMIT_SECONDS)

    handler = functools.partial(QuietHandler, directory=os.environ["SITE"])
    server = http.server.ThreadingHTTPServer(("127.0.0.1", 0), handler)
    threading.Thread(target=server.serve_forever, daemon=True).start()
    with tempfile.TemporaryDirectory(ignore_cleanup_errors=True) as profile:
        yield functools.partial(visit, profile, f"http://127.0.0.1:{server.server_port}")


@contextlib.contextmanager
def visit(profile, address):
    browser = start_browser(profile)
    try:
        yield Tab(browser, address)
    finally:
        browser.terminate()
        browser.wait()


@contextlib.contextmanager
def open_tab():
    with computer() as start, start() as tab:
        yield tab
