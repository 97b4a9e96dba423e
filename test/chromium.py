"""Opens the built site in Chromium, for what a page test can't show: real workers.

This isn't a script itself. The scripts beside it import it.
"""

import contextlib
import fcntl
import functools
import http.server
import json
import os
import select
import shutil
import signal
import subprocess
import sys
import tempfile
import threading
import time

# Nothing should take this many seconds, even on a busy machine.
PATIENCE = 90

# Notes each picture as it's put on a canvas.
RECORDER = """
window.painted = [];
const put = CanvasRenderingContext2D.prototype.putImageData;
CanvasRenderingContext2D.prototype.putImageData = function (...args) {
  painted.push({ canvas: this.canvas, width: this.canvas.width, ms: performance.now() });
  put.apply(this, args);
};
window.all = selector => [...document.querySelectorAll(selector)];
window.button = label => all("button").find(it => (it.ariaLabel ?? it.textContent.trim()) == label);
window.hasPicture = canvas => painted.some(it => it.canvas == canvas);
window.isSharp = it => it.canvas.id == "stain" && it.width > 1000;
"""


class Files(http.server.SimpleHTTPRequestHandler):
    def do_GET(self):
        if self.server.refuses_worker and "worker" in self.path:
            return self.send_error(503)
        super().do_GET()

    def end_headers(self):
        if not self.server.lets_browser_keep:
            self.send_header("Cache-Control", "no-store")
        super().end_headers()

    def log_message(self, *_):
        pass


class Tab:
    def __init__(self, server, commands, replies):
        self.server, self.commands, self.replies = server, commands, replies
        self.unread, self.last_id, self.session, self.arrivals = b"", 0, {}, 0
        target = self.call("Target.createTarget", url="about:blank")
        self.session = self.call("Target.attachToTarget", flatten=True, **target)
        self.call("Page.enable")
        self.call("Page.addScriptToEvaluateOnNewDocument", source=RECORDER)
        self.resize(1280, 800)

    def call(self, method, **params):
        self.last_id += 1
        message = {"id": self.last_id, "method": method, "params": params, **self.session}
        self.commands.write(json.dumps(message).encode() + b"\0")
        self.commands.flush()
        while (reply := self.receive(method)).get("id") != self.last_id:
            pass
        assert "error" not in reply, reply
        return reply["result"]

    def receive(self, after):
        while b"\0" not in self.unread:
            assert select.select([self.replies], [], [], PATIENCE)[0], f"no reply to {after}"
            more = os.read(self.replies, 1 << 16)
            assert more, "Chromium has ended"
            self.unread += more
        text, self.unread = self.unread.split(b"\0", 1)
        message = json.loads(text)
        self.arrivals += message.get("method") == "Page.frameNavigated"
        return message

    def navigate(self, method, **params):
        """Waits for the next page, since a script that's sent to this one may be lost with it."""
        before = self.arrivals
        self.call(method, **params)
        while self.arrivals == before:
            self.receive(method)

    def run(self, script):
        reply = self.call("Runtime.evaluate", expression=script, returnByValue=True)
        assert "exceptionDetails" not in reply, reply
        return reply["result"].get("value")

    def wait_for(self, condition):
        deadline = time.monotonic() + PATIENCE
        while not self.run(condition):
            assert time.monotonic() < deadline, f"this never came true: {condition}"
            time.sleep(0.05)

    def resize(self, width, height):
        size = {"width": width, "height": height, "deviceScaleFactor": 1, "mobile": False}
        self.call("Emulation.setDeviceMetricsOverride", **size)

    def visit(self, path, query=""):
        url = f"http://127.0.0.1:{self.server.server_port}{path}{query}"
        self.navigate("Page.navigate", url=url)
        self.wait_for(f"location.pathname == '{path}' && document.readyState == 'complete'")

    def open_page(self, favorites):
        """Makes a first visit, but for these favorites."""
        self.visit("/icon.svg")
        self.run("localStorage.clear(); sessionStorage.clear()")
        self.run(f"localStorage.favorites = {json.dumps(json.dumps(favorites))}")
        self.visit("/")
        self.wait_for("painted.length > 0")

    def click(self, label):
        """Returns the time on the page's clock."""
        return self.run(f"button('{label}').click(); performance.now()")

    def open_chooser(self):
        """Returns the time on the page's clock."""
        start = self.click("Cross with…")
        self.wait_for("all('dialog[open]').length == 1")
        return start

    def choose_last_mate(self):
        """Returns the time on the page's clock."""
        return self.run("all('.candidate').at(-1).click(); performance.now()")


def favorite(number):
    """Frond's first three frames, with the second at its own height for each number."""
    return specimen([
        (8289, 440, -434, 8388, 0, 1700),
        (1622, -3233, 2404, 2181, 0, 2000 + number),
        (-1400, 3551, 2425, 2050, 0, 900),
    ])


def specimen(frames):
    parts = [{"frame": dict(zip("abcdef", frame)), "is_locked": False} for frame in frames]
    return {"fern": {"parts": parts}, "mineral": "iron"}


@contextlib.contextmanager
def open_tab(lets_browser_keep=False):
    """An ordinary static server lets the browser keep its files, and whole pages for Back."""
    names = [os.environ.get("CHROME"), os.environ.get("CHROME_PATH"), "chromium", "google-chrome"]
    program = next(filter(None, (name and shutil.which(name) for name in names)), None)
    if not program:
        with open(os.environ["SKIP_FILE"], "w") as file:
            file.write("Chromium wasn't found.")
        sys.exit(0)

    files = functools.partial(Files, directory=os.environ["SITE"])
    server = http.server.ThreadingHTTPServer(("127.0.0.1", 0), files)
    server.refuses_worker, server.lets_browser_keep = False, lets_browser_keep
    (its_input, commands), (replies, its_output) = os.pipe(), os.pipe()

    # Chromium takes commands on descriptor 3, and replies on 4.
    def connect():
        ends = [fcntl.fcntl(end, fcntl.F_DUPFD_CLOEXEC, 5) for end in (its_input, its_output)]
        os.dup2(ends[0], 3)
        os.dup2(ends[1], 4)

    with tempfile.TemporaryDirectory(ignore_cleanup_errors=True) as profile:
        flags = ["--headless", "--no-sandbox", "--disable-gpu", "--remote-debugging-pipe"]
        browser = subprocess.Popen(
            [program, *flags, f"--user-data-dir={profile}"],
            preexec_fn=connect,
            close_fds=False,
            start_new_session=True,
            stdout=subprocess.DEVNULL,
            stderr=subprocess.DEVNULL,
        )
        os.close(its_output)
        threading.Thread(target=server.serve_forever, daemon=True).start()
        try:
            yield Tab(server, os.fdopen(commands, "wb"), replies)
        finally:
            os.killpg(browser.pid, signal.SIGKILL)
            browser.wait()
