"""Serves the built site and drives a real Chromium, for what a page test can't do or see."""
import contextlib
import functools
import http.server
import json
import os
import shutil
import signal
import subprocess
import sys
import tempfile
import threading
import time


class Site(http.server.SimpleHTTPRequestHandler):
    def translate_path(self, path):
        found = super().translate_path(path)
        return found if os.path.isfile(found) else os.path.join(self.directory, "index.html")

    def log_message(self, *_):
        pass


@functools.cache
def origin():
    """The site is served here from the first call until the script ends."""
    handler = functools.partial(Site, directory=os.environ["SITE"])
    server = http.server.ThreadingHTTPServer(("127.0.0.1", 0), handler)
    threading.Thread(target=server.serve_forever, daemon=True).start()
    return f"http://127.0.0.1:{server.server_port}"


def find_program():
    names = [os.environ.get("CHROME"), os.environ.get("CHROME_PATH"), "chromium", "google-chrome"]
    for name in names:
        if name and shutil.which(name):
            return shutil.which(name)
    with open(os.environ["SKIP_FILE"], "w") as reason:
        reason.write("Chromium wasn't found.")
    sys.exit(0)


def new_profile():
    """A `with` block's folder for a browser's data."""
    return tempfile.TemporaryDirectory(ignore_cleanup_errors=True)


@contextlib.contextmanager
def new_browser():
    """A browser that has nothing saved."""
    with new_profile() as profile, Browser(profile) as browser:
        yield browser


class Browser:
    """One tab. Leaving its `with` block kills the browser, with no chance to save anything."""

    def __init__(self, profile):
        # Chromium reads commands from descriptor 3, and writes its replies to 4.
        self.process = subprocess.Popen(
            ["sh", "-c", 'exec "$@" 3<&0 4>&1 </dev/null >/dev/null 2>&1', "sh", find_program(),
             "--headless", "--no-sandbox", "--remote-debugging-pipe", f"--user-data-dir={profile}"],
            stdin=subprocess.PIPE, stdout=subprocess.PIPE, bufsize=0, start_new_session=True,
        )
        self.calls, self.unread, self.session = 0, b"", {}

    def __enter__(self):
        target = self.call("Target.createTarget", url="about:blank")
        self.session = self.call("Target.attachToTarget", flatten=True, **target)
        return self

    def __exit__(self, *_):
        with contextlib.suppress(ProcessLookupError):
            os.killpg(self.process.pid, signal.SIGKILL)
        self.process.wait()

    def call(self, method, **params):
        self.calls += 1
        command = {"id": self.calls, "method": method, "params": params, **self.session}
        self.process.stdin.write(json.dumps(command).encode() + b"\0")
        while True:
            while b"\0" not in self.unread:
                self.unread += self.process.stdout.read(65536) or sys.exit("Chromium has ended.")
            text, self.unread = self.unread.split(b"\0", 1)
            reply = json.loads(text)
            if reply.get("id") == self.calls:
                return reply.get("result") or {}

    def evaluate(self, script):
        reply = self.call("Runtime.evaluate", expression=script, returnByValue=True)
        return reply.get("result", {}).get("value")

    def visit(self, path):
        self.call("Page.navigate", url=origin() + path)

    def wait_until(self, condition, complaint):
        deadline = time.monotonic() + 30
        while not self.evaluate(condition):
            if time.monotonic() > deadline:
                sys.exit(complaint)
            time.sleep(0.05)

    def wait_for(self, selector):
        self.wait_until(f"document.querySelector({selector!r}) !== null",
                        f"The page never showed {selector}.")

    def wait_for_text(self, selector, text):
        self.wait_until(f"document.querySelector({selector!r})?.innerText === {text!r}",
                        f"{selector} never said “{text}”.")

    def click(self, selector):
        self.wait_for(selector)
        self.evaluate(f"document.querySelector({selector!r}).click()")

    def make_call(self, choice):
        """Makes the call that's at this place on the form, counting from 1."""
        for selector in [f".call:nth-of-type({choice}) input", ".confidence input:enabled",
                         "form button:enabled"]:
            self.click(selector)

    def sail(self):
        """Answers the morning that's showing, and skips to its evening."""
        self.make_call(1)
        self.click(".debrief button")
        self.wait_for(".debrief a")
