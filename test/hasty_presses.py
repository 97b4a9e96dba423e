#!/usr/bin/env -S python3 -B
"""A hasty second press doesn't replace the last brood. A page test can't show these, since its
double clicks take no time, and its pictures all come at once."""

import time

from chromium import open_tab

PERCENTS = "all('.offer span').map(it => it.textContent)"
BLANK = "all('.offer canvas').filter(it => !hasPicture(it))"

# While a tile is blank, this keeps the workers' jobs from them.
HOLD = f"""
window.held = [];
window.post = Worker.prototype.postMessage;
Worker.prototype.postMessage = function (...args) {{
  const send = () => post.apply(this, args);
  if ({BLANK}.length > 0) held.push(send); else send();
}};
"""
RELEASE = "Worker.prototype.postMessage = post; held.forEach(send => send())"


def finished_brood(tab):
    tab.wait_for(f"all('.offer[aria-disabled=false]').length == 9 && {BLANK}.length == 0")
    return tab.run(PERCENTS)


def first_visit(tab):
    tab.open_page([])
    return finished_brood(tab)


def last_brood(tab):
    finished_brood(tab)
    tab.click("Last brood")
    return finished_brood(tab)


def click_breed_again(tab, count):
    box = tab.run("button('Breed again').getBoundingClientRect().toJSON()")
    spot = {"x": box["x"] + box["width"] / 2, "y": box["y"] + box["height"] / 2}
    for kind in ["mousePressed", "mouseReleased"]:
        tab.call("Input.dispatchMouseEvent", type=kind, button="left", clickCount=count, **spot)


def press_enter(tab, label):
    tab.run(f"button('{label}').focus()")
    for kind in ["keyDown", "keyUp"]:
        tab.call("Input.dispatchKeyEvent", type=kind, key="Enter", text="\r")


with open_tab() as tab:
    # The last double click is so slow that all the pictures come in between.
    for pause in [0.1, 0.2, 0.4, None]:
        first = first_visit(tab)
        click_breed_again(tab, 1)
        if pause:
            time.sleep(pause)
        else:
            finished_brood(tab)
        click_breed_again(tab, 2)
        assert last_brood(tab) == first, pause

    first = first_visit(tab)
    click_breed_again(tab, 1)
    between = finished_brood(tab)
    click_breed_again(tab, 1)
    assert last_brood(tab) == between != first

    # A mutation that has its picture needn't wait for the others.
    first = first_visit(tab)
    tab.wait_for("painted.some(isSharp)")
    tab.run(HOLD)
    press_enter(tab, "Mutation 1")
    tab.wait_for(f"{BLANK}.length == 9")
    tab.wait_for("held.length > 0")
    tab.run("held.shift()()")
    tab.wait_for(f"{BLANK}.length == 8 && hasPicture(all('.offer canvas')[0])")
    parent, percent = tab.run("sessionStorage.tab_specimen"), tab.run(PERCENTS)[0]
    press_enter(tab, "Mutation 1")
    assert tab.run("sessionStorage.tab_specimen") != parent
    assert tab.run("all('#own-coverage')[0].textContent") == f"Your fern is {percent} solid."
    tab.run(RELEASE)
    assert last_brood(tab) == first
