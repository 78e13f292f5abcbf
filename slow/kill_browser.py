#!/usr/bin/env python3
"""Changes the application in a real Chromium, kills that, and sees that the changes are still there.

Run it from the project's top. A page test can't kill its browser, so this drives one of its own.
"""
import fcntl
import functools
import http.server
import json
import os
import signal
import subprocess
import sys
import tempfile
import threading
import time
from pathlib import Path

STAY, DRIVE = "Stay, Ember Crater", "Drive back, to the pier"


class QuietHandler(http.server.SimpleHTTPRequestHandler):
    def log_message(self, *_):
        pass


class Browser:
    """A Chromium with one tab, which takes commands on descriptor 3 and answers on 4."""

    def __init__(self, profile, address):
        for lock in Path(profile).glob("Singleton*"):
            lock.unlink()

        (its_input, self.commands), (self.answers, its_output) = os.pipe(), os.pipe()
        ends = [fcntl.fcntl(end, fcntl.F_DUPFD, 10) for end in (its_input, its_output)]
        self.process = subprocess.Popen(
            [os.environ.get("CHROME_PATH", "chromium"), "--headless", "--no-sandbox",
             "--remote-debugging-pipe", f"--user-data-dir={profile}"],
            preexec_fn=lambda: (os.dup2(ends[0], 3), os.dup2(ends[1], 4)),
            close_fds=False, start_new_session=True, stderr=subprocess.DEVNULL)
        for end in (its_input, its_output, *ends):
            os.close(end)

        self.unread, self.session = b"", {}
        target = self.call("Target.createTarget", url=address)["targetId"]
        self.session = self.call("Target.attachToTarget", targetId=target, flatten=True)
        time.sleep(3)

    def __enter__(self):
        return self

    def __exit__(self, *_):
        os.killpg(self.process.pid, signal.SIGKILL)
        self.process.wait()

    def call(self, method, **params):
        command = {"id": 1, "method": method, "params": params, **self.session}
        os.write(self.commands, json.dumps(command).encode() + b"\0")
        while True:
            while b"\0" not in self.unread:
                self.unread += os.read(self.answers, 1 << 16) or sys.exit("Chromium has stopped")
            text, self.unread = self.unread.split(b"\0", 1)
            if "id" in (message := json.loads(text)):
                return message["result"]

    def on_field(self, label, code):
        field = f"document.querySelector('[aria-label=\"{label}\"]')"
        return self.call("Runtime.evaluate", expression=f"{field}.{code}")["result"].get("value")

    def enter(self, label, text):
        self.on_field(label, "select()")
        self.call("Input.insertText", text=text)
        self.on_field(label, "blur()")


def main():
    subprocess.run(["stet", "build"], check=True)
    handler = functools.partial(QuietHandler, directory="site/tmp/site")
    server = http.server.ThreadingHTTPServer(("127.0.0.1", 0), handler)
    threading.Thread(target=server.serve_forever, daemon=True).start()
    address = f"http://127.0.0.1:{server.server_port}/"

    with tempfile.TemporaryDirectory(ignore_cleanup_errors=True) as profile:
        with Browser(profile, address) as browser:
            # Chromium writes the first change to disk in 5 seconds, and waits longer with the next.
            for label, text in [(STAY, "77"), (DRIVE, "33")]:
                browser.enter(label, text)
                time.sleep(8)

        with Browser(profile, address) as browser:
            found = [browser.on_field(label, "value") for label in (STAY, DRIVE)]

    print(f"77 and 33 were entered, and after the kill the form has {found[0]} and {found[1]}")
    sys.exit(0 if found == ["77", "33"] else 1)


main()
