#!/usr/bin/env -S python3 -B
"""With eight frames and 400 favorites, each brood comes back with the very same pictures, however
fast the two are swapped."""

from ferns import eight_frames, favorite, open_tab

TILES = "all('.offer').map(it => [it.textContent, it.querySelector('canvas').toDataURL()])"


def tiles(tab):
    tab.wait_for_offers()
    tab.wait_for_pictures(".offer canvas")
    return tab.run(TILES)


with open_tab() as tab:
    tab.open_page([favorite(number) for number in range(400)], on_stone=eight_frames(3200))
    first = tiles(tab)
    tab.click("Breed again")
    second = tiles(tab)
    assert second != first

    for presses, expected in [(1, first), (1, second), (21, first)]:
        for _ in range(presses):
            start = tab.click("Last brood")
        assert tiles(tab) == expected
        end = tab.run("painted.findLast(it => it.canvas.closest('.offer')).ms")
        print(f"after {presses} in a row, the pictures took {end - start:.0f} ms")
