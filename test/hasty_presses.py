#!/usr/bin/env -S python3 -B
"""A hasty second press doesn't replace the last brood. A page test can't show these, since its
double clicks take no time, and its pictures all come at once."""

import time

from ferns import open_tab

BREED_AGAIN = "button('Breed again')"
FIRST_TILE = "button('Mutation 1')"
PERCENTS = "all('.offer span').map(it => it.textContent)"
BLANK = "all('.offer canvas').filter(it => !hasPicture(it))"

# While a tile is blank, this keeps the workers' jobs from them.
HOLD = f"""
window.held = [];
window.post = Worker.prototype.postMessage;
Worker.prototype.postMessage = function (...args) {{
  const send = () => post.apply(this, args);
  if ({BLANK}.length > 0) held.push(send); else send();
}};
"""
RELEASE = "Worker.prototype.postMessage = post; held.forEach(send => send())"


def finished_brood(tab):
    tab.wait_for_offers()
    tab.wait_for_pictures(".offer canvas")
    return tab.run(PERCENTS)


def first_visit(tab):
    tab.open_page()
    return finished_brood(tab)


def last_brood(tab):
    finished_brood(tab)
    tab.click("Last brood")
    return finished_brood(tab)


with open_tab() as tab:
    # The last double click is so slow that all the pictures come in between.
    for pause in [0.1, 0.2, 0.4, None]:
        first = first_visit(tab)
        tab.click_on(BREED_AGAIN)
        if pause:
            time.sleep(pause)
        else:
            finished_brood(tab)
        tab.click_on(BREED_AGAIN, count=2)
        assert last_brood(tab) == first, pause

    first = first_visit(tab)
    tab.click_on(BREED_AGAIN)
    between = finished_brood(tab)
    tab.click_on(BREED_AGAIN)
    assert last_brood(tab) == between != first

    # However slow a double click on a tile is, only its first click picks.
    first = first_visit(tab)
    frond = tab.saved_specimen()
    tab.click_on("button('Mutation 5')")
    picked = tab.saved_specimen()
    assert finished_brood(tab) != first and picked != frond
    tab.click_on("button('Mutation 5')", count=2)
    assert tab.saved_specimen() == picked and last_brood(tab) == first
    tab.click("Undo")
    assert tab.saved_specimen() == frond and not tab.can_undo()

    # A mutation that has its picture needn't wait for the others.
    first = first_visit(tab)
    tab.wait_for("painted.some(isSharp)")
    tab.run(HOLD)
    tab.press_enter_on(FIRST_TILE)
    tab.wait_for(f"{BLANK}.length == 9")
    tab.wait_for("held.length > 0")
    tab.run("held.shift()()")
    tab.wait_for(f"{BLANK}.length == 8 && hasPicture(all('.offer canvas')[0])")
    parent, percent = tab.saved_specimen(), tab.run(PERCENTS)[0]
    tab.press_enter_on(FIRST_TILE)
    assert tab.saved_specimen() != parent
    assert tab.run("all('#own-coverage')[0].textContent") == f"Your fern is {percent} solid."
    tab.run(RELEASE)
    assert last_brood(tab) == first
