#!/usr/bin/env -S python3 -B
"""After Back or Forward, a reload gives the fern that was on the stone, and none of the three
changes the next visit's. A page test can't show this, since its browser keeps no pages for Back."""

import random

from ferns import open_tab

A = "?fern=106_manganese_8636.2153.-2153.8636.0.2000_691.-2923.1553.1302.0.1600_-402.1902.1236.618.0.800_100.0.0.2200.0.0"
B = "?fern=112_manganese_5481.-2603.2440.5847.0.3600_4692.3644.-3409.5016.0.3000_-1578.-3415.-3236.1666.0.1200_300.0.0.4200.0.0"

# The second frame's numbers, and the mineral.
STONE = "all('.formulas')[0].textContent + all('#stain')[0].ariaLabel"

# Each loading of the page has its own number, which it keeps for as long as the browser keeps it.
PAGE = "performance.timeOrigin"


def stone_on_arrival(tab):
    tab.wait_for("document.readyState == 'complete' && !location.search && painted.length > 0")
    return tab.run(STONE)


def follow(tab, link):
    tab.visit("/", link)
    return stone_on_arrival(tab)


def reload(tab):
    tab.navigate("Page.reload")
    return stone_on_arrival(tab)


def travel(tab, by):
    history = tab.call("Page.getNavigationHistory")
    entry = history["entries"][history["currentIndex"] + by]
    tab.navigate("Page.navigateToHistoryEntry", entryId=entry["id"])
    return stone_on_arrival(tab)


def press(tab, label):
    if label.startswith("Mutation"):
        tab.wait_for_offers()
    tab.click(label)
    return tab.run(STONE)


def next_visit(tab):
    """A new tab differs from this one only in having no session."""
    tab.visit("/icon.svg")
    tab.run("sessionStorage.clear()")
    return follow(tab, "")


def wander(tab, rng):
    """Takes steps at random, and returns how often the browser brought back a page that it kept."""
    tab.open_page()
    stone, is_link = press(tab, "Mutation 1"), False
    saved = tab.run("localStorage.specimen")
    pages, place, last_place, returns = {}, 0, 0, 0
    for _ in range(25):
        pages[tab.run(PAGE)] = stone, is_link
        ways = [by for by in [-1, 1] if 0 <= place + by <= last_place]
        step = rng.choice(["link", "change", "try", "reload", *ways, *ways])
        if step == "link":
            stone, is_link = follow(tab, rng.choice([A, B])), True
            place = last_place = place + 1
        elif step == "change":
            stone, is_link = press(tab, "Flip"), False
        elif step == "try":
            assert press(tab, "Flip") != stone and press(tab, "Undo") == stone
        elif step == "reload":
            assert reload(tab) == stone
        else:
            place += step
            arrived = travel(tab, step)

            # A page that was kept has its own fern, and any other is as good as reloaded.
            returns += tab.run(PAGE) in pages
            stone, is_link = pages.get(tab.run(PAGE), (stone, is_link))
            assert arrived == stone
            if rng.random() < 0.5:
                assert reload(tab) == stone

        if step in ["change", "try"] and not is_link:
            saved = tab.run("sessionStorage.tab_specimen")
        assert tab.run("localStorage.specimen") == saved
    return returns


with open_tab(lets_browser_keep=True) as tab:
    for changes_the_link in [False, True]:
        tab.open_page()
        mine = last_changed = press(tab, "Mutation 1")
        assert follow(tab, A) != mine
        if changes_the_link:
            last_changed = press(tab, "Mutation 1")
        assert travel(tab, -1) == mine
        assert reload(tab) == mine
        assert next_visit(tab) == last_changed

    assert sum(wander(tab, random.Random(seed)) for seed in range(2)) > 0
