#!/usr/bin/env -S python3 -B
"""Hundreds of favorites don't hold up the other pictures, and those in sight come first.

A busy machine is slower at everything, so this checks the pictures' order, and only prints times.
"""

from chromium import favorite, open_tab

FAVORITES = [favorite(number) for number in range(400)]


def favorites_ahead(tab, name):
    """Waits for the mutations, the stone and the sharp fern. Counts the favorites drawn first."""
    tab.wait_for("""
      painted.filter(it => it.canvas.closest('.offer')).length >= 9
        && hasPicture(all('#stone')[0]) && painted.some(isSharp)
    """)
    ms = tab.run("""[it => it.canvas.closest('.offer'), it => it.canvas.id == 'stone', isSharp]
      .map(is => Math.round(painted.findLast(is).ms))""")
    count = tab.run(f"painted.filter(it => it.ms < {max(ms)} && it.canvas.closest('.favorite')).length")
    print(f"{name}: mutations at {ms[0]} ms, stone at {ms[1]}, fern at {ms[2]}, after {count} favorites")
    return count


with open_tab() as tab:
    # A picture that has begun is finished, so each worker may be one behind.
    workers = tab.run("navigator.hardwareConcurrency")

    tab.open_page([])
    favorites_ahead(tab, "with none")
    tab.open_page(FAVORITES)
    assert favorites_ahead(tab, "with 400") <= workers

    start = tab.run("all('.favorite')[399].scrollIntoView(); performance.now()")
    tab.wait_for("hasPicture(all('.favorite canvas')[399])")
    end = tab.run("painted.find(it => it.canvas == all('.favorite canvas')[399]).ms")
    print(f"the last favorite came {end - start:.0f} ms after the scroll")
    assert not tab.run("hasPicture(all('.favorite canvas')[300])")

    tab.run("all('.favorite')[399].click()")
    tab.wait_for("JSON.parse(sessionStorage.tab_specimen).mineral == 'iron'")
    assert tab.run("JSON.parse(sessionStorage.tab_specimen)") == FAVORITES[399]
