"""Drives a real Chromium, for the scripts that need more of it than a page test is given."""
import contextlib
import fcntl
import functools
import http.server
import json
import os
import signal
import subprocess
import sys
import tempfile
import threading
import time
from pathlib import Path


class QuietHandler(http.server.SimpleHTTPRequestHandler):
    def log_message(self, *_):
        pass


class Browser:
    """A Chromium with one tab, which takes commands on descriptor 3 and answers on 4."""

    def __init__(self, profile, address):
        for lock in Path(profile).glob("Singleton*"):
            lock.unlink()

        (its_input, self.commands), (self.answers, its_output) = os.pipe(), os.pipe()
        ends = [fcntl.fcntl(end, fcntl.F_DUPFD, 10) for end in (its_input, its_output)]
        self.process = subprocess.Popen(
            [os.environ.get("CHROME_PATH", "chromium"), "--headless", "--no-sandbox",
             "--remote-debugging-pipe", f"--user-data-dir={profile}"],
            preexec_fn=lambda: (os.dup2(ends[0], 3), os.dup2(ends[1], 4)),
            close_fds=False, start_new_session=True, stderr=subprocess.DEVNULL)
        for end in (its_input, its_output, *ends):
            os.close(end)

        self.unread, self.session = b"", {}
        target = self.call("Target.createTarget", url=address)["targetId"]
        self.session = self.call("Target.attachToTarget", targetId=target, flatten=True)
        self.wait_for_page()

    def __enter__(self):
        return self

    def __exit__(self, *_):
        os.killpg(self.process.pid, signal.SIGKILL)
        self.process.wait()

    def call(self, method, **params):
        command = {"id": 1, "method": method, "params": params, **self.session}
        os.write(self.commands, json.dumps(command).encode() + b"\0")
        while True:
            while b"\0" not in self.unread:
                self.unread += os.read(self.answers, 1 << 16) or sys.exit("Chromium has stopped")
            text, self.unread = self.unread.split(b"\0", 1)
            if "id" in (message := json.loads(text)):
                return message["result"]

    def run(self, code):
        answer = self.call("Runtime.evaluate", expression=code, awaitPromise=True, returnByValue=True)
        if "exceptionDetails" in answer:
            sys.exit(answer["result"]["description"])
        return answer["result"].get("value")

    def wait_for_page(self):
        deadline = time.monotonic() + 60
        while not self.run("document.readyState == 'complete' && !!document.querySelector('main')"):
            if time.monotonic() > deadline:
                sys.exit("The page didn't open")
            time.sleep(0.1)

        # Its first frames are drawn in advance, and it takes no clicks until it has started.
        time.sleep(3)

    def click(self, label):
        self.run(f"""[...document.querySelectorAll("button")]
            .find(it => (it.ariaLabel ?? it.textContent) == {json.dumps(label)}).click()""")
        self.run("new Promise(done => requestAnimationFrame(() => setTimeout(done)))")


def serve(site):
    """Serves a folder until the script ends, and returns its address."""
    handler = functools.partial(QuietHandler, directory=site)
    server = http.server.ThreadingHTTPServer(("127.0.0.1", 0), handler)
    threading.Thread(target=server.serve_forever, daemon=True).start()
    return f"http://127.0.0.1:{server.server_port}/"


@contextlib.contextmanager
def open_site():
    """Opens the site that `stet test --scripts` has built, in a new profile."""
    with tempfile.TemporaryDirectory(ignore_cleanup_errors=True) as profile:
        with Browser(profile, serve(os.environ["SITE"])) as browser:
            yield browser
