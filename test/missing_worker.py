#!/usr/bin/env -S python3 -B
"""Pictures that were missed while the worker couldn't be fetched are drawn once it can be."""

from chromium import favorite, open_tab

# The mutations are left out, since they differ at each visit.
PICTURES = "all('canvas').filter(it => !it.closest('.offer')).map(it => it.toDataURL())"


def finished_pictures(tab):
    tab.wait_for("""all('.offer[aria-disabled=false]').length == 9
      && all('canvas').every(hasPicture) && all('#stain')[0].width > 1000""")
    return tab.run(PICTURES)


with open_tab() as tab:
    tab.open_page([favorite(0)])
    ordinary = finished_pictures(tab)
    assert len(ordinary) == 9

    tab.server.refuses_worker = True
    tab.open_page([favorite(0)])
    tab.wait_for("all('#sifted')[0].textContent == 'None could be measured.'")

    # By now the view has come to rest, and the sharp fern has been asked for.
    tab.wait_for("performance.now() - painted.at(-1).ms > 1000")
    assert not tab.run("all('.stone-chip, #stone').some(hasPicture) || painted.some(isSharp)")

    tab.server.refuses_worker = False
    tab.click("Breed again")
    assert finished_pictures(tab) == ordinary
    assert tab.run("all('[aria-label=Undo]')[0].disabled")
