"""Serves the built site and drives a tab of Chromium. It knows nothing of what the page shows.

This isn't a script itself. The scripts beside it use it through ferns.py.
"""

import contextlib
import fcntl
import functools
import http.server
import json
import os
import select
import shutil
import signal
import subprocess
import sys
import tempfile
import threading
import time

# Nothing should take this many seconds, even on a busy machine.
PATIENCE = 90


class Files(http.server.SimpleHTTPRequestHandler):
    def do_GET(self):
        if any(word in self.path for word in self.server.refused):
            return self.send_error(503)
        super().do_GET()

    def end_headers(self):
        if not self.server.lets_browser_keep:
            self.send_header("Cache-Control", "no-store")
        super().end_headers()

    def log_message(self, *_):
        pass


class Tab:
    def __init__(self, server, commands, replies):
        self.server, self.commands, self.replies = server, commands, replies
        self.unread, self.last_id, self.session, self.arrivals = b"", 0, {}, 0
        target = self.call("Target.createTarget", url="about:blank")
        self.session = self.call("Target.attachToTarget", flatten=True, **target)
        self.call("Page.enable")
        self.resize(1280, 800)

    def call(self, method, **params):
        self.last_id += 1
        message = {"id": self.last_id, "method": method, "params": params, **self.session}
        self.commands.write(json.dumps(message).encode() + b"\0")
        self.commands.flush()
        while (reply := self.receive(method)).get("id") != self.last_id:
            pass
        assert "error" not in reply, reply
        return reply["result"]

    def receive(self, after):
        while b"\0" not in self.unread:
            assert select.select([self.replies], [], [], PATIENCE)[0], f"no reply to {after}"
            more = os.read(self.replies, 1 << 16)
            assert more, "Chromium has ended"
            self.unread += more
        text, self.unread = self.unread.split(b"\0", 1)
        message = json.loads(text)
        self.arrivals += message.get("method") == "Page.frameNavigated"
        return message

    def navigate(self, method, **params):
        """Waits for the next page, since a script that's sent to this one may be lost with it."""
        before = self.arrivals
        self.call(method, **params)
        while self.arrivals == before:
            self.receive(method)

    def run(self, script):
        reply = self.call("Runtime.evaluate", expression=script, returnByValue=True)
        assert "exceptionDetails" not in reply, reply
        return reply["result"].get("value")

    def wait_for(self, condition):
        deadline = time.monotonic() + PATIENCE
        while not self.run(condition):
            assert time.monotonic() < deadline, f"this never came true: {condition}"
            time.sleep(0.05)

    def resize(self, width, height):
        size = {"width": width, "height": height, "deviceScaleFactor": 1, "mobile": False}
        self.call("Emulation.setDeviceMetricsOverride", **size)

    def refuse_files(self, *words):
        """From now on, the server refuses just the files that have one of these in their paths."""
        self.server.refused = words

    def middle_of(self, element):
        """Returns the whole pixel that's nearest to the middle of what this script finds."""
        box = self.run(f"{element}.getBoundingClientRect().toJSON()")
        return round(box["x"] + box["width"] / 2), round(box["y"] + box["height"] / 2)

    def click_on(self, element, count=1):
        """Clicks with the mouse. `count` is 2 for the second click of a double click."""
        self.drag(element, [], count=count)

    def drag(self, element, path, button="left", pointer="mouse", count=1):
        """Presses an element's middle, goes each of these many pixels to its right, and lets go."""
        x, y = self.middle_of(element)
        send = functools.partial(
            self.call, "Input.dispatchMouseEvent", y=y, button=button, pointerType=pointer
        )
        send(type="mousePressed", x=x, clickCount=count)
        for across in path:
            send(type="mouseMoved", x=x + across)
        send(type="mouseReleased", x=x + (path[-1] if path else 0), clickCount=count)

    def press_enter_on(self, element):
        self.run(f"{element}.focus()")
        for kind in ["keyDown", "keyUp"]:
            self.call("Input.dispatchKeyEvent", type=kind, key="Enter", text="\r")

    def visit(self, path, query=""):
        url = f"http://127.0.0.1:{self.server.server_port}{path}{query}"
        self.navigate("Page.navigate", url=url)
        self.wait_for(f"location.pathname == '{path}' && document.readyState == 'complete'")


@contextlib.contextmanager
def open_tab(tab_class=Tab, lets_browser_keep=False):
    """An ordinary static server lets the browser keep its files, and whole pages for Back."""
    names = [os.environ.get("CHROME"), os.environ.get("CHROME_PATH"), "chromium", "google-chrome"]
    program = next(filter(None, (name and shutil.which(name) for name in names)), None)
    if not program:
        with open(os.environ["SKIP_FILE"], "w") as file:
            file.write("Chromium wasn't found.")
        sys.exit(0)

    files = functools.partial(Files, directory=os.environ["SITE"])
    server = http.server.ThreadingHTTPServer(("127.0.0.1", 0), files)
    server.refused, server.lets_browser_keep = [], lets_browser_keep
    (its_input, commands), (replies, its_output) = os.pipe(), os.pipe()

    # Chromium takes commands on descriptor 3, and replies on 4.
    def connect():
        ends = [fcntl.fcntl(end, fcntl.F_DUPFD_CLOEXEC, 5) for end in (its_input, its_output)]
        os.dup2(ends[0], 3)
        os.dup2(ends[1], 4)

    with tempfile.TemporaryDirectory(ignore_cleanup_errors=True) as profile:
        flags = ["--headless", "--no-sandbox", "--disable-gpu", "--remote-debugging-pipe"]
        browser = subprocess.Popen(
            [program, *flags, f"--user-data-dir={profile}"],
            preexec_fn=connect,
            close_fds=False,
            start_new_session=True,
            stdout=subprocess.DEVNULL,
            stderr=subprocess.DEVNULL,
        )
        os.close(its_output)
        threading.Thread(target=server.serve_forever, daemon=True).start()
        try:
            yield tab_class(server, os.fdopen(commands, "wb"), replies)
        finally:
            os.killpg(browser.pid, signal.SIGKILL)
            browser.wait()
