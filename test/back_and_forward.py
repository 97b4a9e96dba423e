#!/usr/bin/env -S python3 -B
"""After Back or Forward, a reload gives the fern that was on the stone, and none of the three
changes the next visit's. A page test can't show this, since its browser keeps no pages for Back."""

from chromium import open_tab

A = "?fern=106_manganese_8636.2153.-2153.8636.0.2000_691.-2923.1553.1302.0.1600_-402.1902.1236.618.0.800_100.0.0.2200.0.0"

# The second frame's numbers, and the mineral.
STONE = "all('.formulas')[0].textContent + all('#stain')[0].ariaLabel"

# Each loading of the page has its own number, which it keeps for as long as the browser keeps it.
PAGE = "performance.timeOrigin"


def arrive(tab, go):
    """Goes to another page, and returns what's on its stone."""
    left = tab.run(PAGE)
    go()
    tab.wait_for(f"{PAGE} != {left} && !location.search && window.painted?.length > 0")
    return tab.run(STONE)


def follow(tab, link):
    return arrive(tab, lambda: tab.visit("/", link))


def reload(tab):
    return arrive(tab, lambda: tab.call("Page.reload"))


def travel(tab, by):
    history = tab.call("Page.getNavigationHistory")
    entry = history["entries"][history["currentIndex"] + by]
    return arrive(tab, lambda: tab.call("Page.navigateToHistoryEntry", entryId=entry["id"]))


def press(tab, label):
    if label.startswith("Mutation"):
        tab.wait_for("all('.offer[aria-disabled=false]').length == 9")
    tab.click(label)
    return tab.run(STONE)


def next_visit(tab):
    """A new tab differs from this one only in having no session."""
    tab.visit("/icon.svg")
    tab.run("sessionStorage.clear()")
    return follow(tab, "")


with open_tab(lets_browser_keep=True) as tab:
    for changes_the_link in [False, True]:
        tab.open_page([])
        mine = last_changed = press(tab, "Mutation 1")
        assert follow(tab, A) != mine
        if changes_the_link:
            last_changed = press(tab, "Mutation 1")
        assert travel(tab, -1) == mine
        assert reload(tab) == mine
        assert next_visit(tab) == last_changed
