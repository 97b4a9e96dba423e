#!/usr/bin/env -S python3 -B
"""Pictures that were missed while the worker couldn't be fetched are drawn once it can be."""

import time

from ferns import favorite, open_tab

# The mutations are left out, since they differ at each visit.
PICTURES = "all('canvas').filter(it => !it.closest('.offer')).map(it => it.toDataURL())"


def finished_pictures(tab):
    tab.wait_for_offers()
    tab.wait_for("all('canvas').every(hasPicture) && all('#stain')[0].width > 1000")
    return tab.run(PICTURES)


def come_to_rest(tab):
    """Waits until breeding has failed, and the sharp fern has been asked for."""
    tab.wait_for("all('#sifted')[0].textContent == 'None could be measured.'")
    time.sleep(1)


# Each visit has some favorites, presses some buttons with no worker, and then one more with it.
VISITS = [
    (1, [], "Breed again"),
    (10, ["Breed again", "Favorite", "Moss", "Favorite", "Favorite"], "Gentle"),
]

with open_tab() as tab:
    for count, while_missing, afterward in VISITS:
        favorites = [favorite(number) for number in range(count)]
        tab.open_page(favorites)
        for label in while_missing:
            tab.click(label)
        time.sleep(1)
        ordinary = finished_pictures(tab)

        tab.refuse_files("worker")
        tab.open_page(favorites)
        come_to_rest(tab)
        for label in while_missing:
            tab.click(label)
        come_to_rest(tab)
        assert not tab.run("all('.stone-chip, #stone').some(hasPicture) || painted.some(isSharp)")

        tab.refuse_files()
        tab.click(afterward)
        assert finished_pictures(tab) == ordinary
        assert tab.can_undo() == ("Moss" in while_missing)

    # After ten idle seconds, the page keeps just one worker. That's enough, if no more can be had.
    time.sleep(12)
    tab.refuse_files("worker")
    start = tab.click("Breed again")
    tab.wait_for(f"painted.filter(it => it.ms > {start} && it.canvas.closest('.offer')).length == 9")

    # Hybrids are explained and tried again as mutations are, and the mate gets its picture.
    tab.open_page([favorite(0)])
    tab.open_chooser()
    tab.choose_last_mate()
    tab.wait_for("document.body.innerText.includes('No hybrids could be bred.')")
    come_to_rest(tab)
    tab.refuse_files()
    tab.click("Breed again")
    tab.wait_for("""all('[aria-label^=Hybrid][aria-disabled=false]').length > 0
      && all('canvas').every(hasPicture)""")
