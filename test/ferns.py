"""What the scripts know of this page: its buttons, its tiles and what it saves.

The scripts are for what a page test can't show, such as real workers, real time and pages that are
kept for Back. This isn't a script itself.
"""

import json

import chromium

# Notes each picture as it's put on a canvas, and names what the scripts often look for.
RECORDER = """
window.painted = [];
const put = CanvasRenderingContext2D.prototype.putImageData;
CanvasRenderingContext2D.prototype.putImageData = function (...args) {
  painted.push({ canvas: this.canvas, width: this.canvas.width, ms: performance.now() });
  put.apply(this, args);
};
window.all = selector => [...document.querySelectorAll(selector)];
window.button = label => all("button").find(it => (it.ariaLabel ?? it.textContent.trim()) == label);
window.hasPicture = canvas => painted.some(it => it.canvas == canvas);
window.isSharp = it => it.canvas.id == "stain" && it.width > 1000;
"""


class Tab(chromium.Tab):
    def __init__(self, *args):
        super().__init__(*args)
        self.call("Page.addScriptToEvaluateOnNewDocument", source=RECORDER)

    def open_page(self, favorites=(), on_stone=None):
        """Makes a first visit, but for these favorites and any specimen that's on the stone."""
        self.visit("/icon.svg")
        self.run("localStorage.clear(); sessionStorage.clear()")
        self.run(f"localStorage.favorites = {json.dumps(json.dumps(favorites))}")
        if on_stone:
            self.run(f"sessionStorage.tab_specimen = {json.dumps(json.dumps(on_stone))}")
        self.visit("/")
        self.wait_for("painted.length > 0")

    def wait_for_offers(self, kind=""):
        """Waits until nine tiles can be picked. `kind` may be Mutation or Hybrid."""
        label = f"[aria-label^={kind}]" if kind else ""
        self.wait_for(f"all('.offer{label}[aria-disabled=false]').length == 9")

    def wait_for_pictures(self, selector):
        self.wait_for(f"all('{selector}').every(hasPicture)")

    def saved_specimen(self):
        """What's on the stone, as the tab has saved it."""
        return json.loads(self.run("sessionStorage.tab_specimen"))

    def can_undo(self):
        return self.run("!button('Undo').disabled")

    def click(self, label):
        """Returns the time on the page's clock."""
        return self.run(f"button('{label}').click(); performance.now()")

    def open_chooser(self):
        """Returns the time on the page's clock."""
        start = self.click("Cross with…")
        self.wait_for("all('dialog[open]').length == 1")
        return start

    def choose_last_mate(self):
        """Returns the time on the page's clock."""
        return self.run("all('.candidate').at(-1).click(); performance.now()")


def open_tab(**options):
    return chromium.open_tab(Tab, **options)


def favorite(number):
    """Frond's first three frames, with the second at its own height for each number."""
    return specimen([
        (8289, 440, -434, 8388, 0, 1700),
        (1622, -3233, 2404, 2181, 0, 2000 + number),
        (-1400, 3551, 2425, 2050, 0, 900),
    ])


def eight_frames(size):
    """The frames all differ, from each other and from those of another size."""
    roots = [(2500 * (i % 3), 2500 * (i // 3)) for i in range(8)]
    return specimen([(size, 300 * i, -300 * i, size, *root) for i, root in enumerate(roots)])


def specimen(frames):
    parts = [{"frame": dict(zip("abcdef", frame)), "is_locked": False} for frame in frames]
    return {"fern": {"parts": parts}, "mineral": "iron"}
