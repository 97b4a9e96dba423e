#!/usr/bin/env -S python3 -B
"""The right button does nothing to a frame, and a pen may slip as far as a mouse. A page test can
drag with neither."""

from ferns import open_tab

NUMBER = "all('.frame.ink-3 .tag')[0]"
IS_SELECTED = "button('Frame 3').ariaPressed == 'true'"

with open_tab() as tab:
    tab.open_page()
    tab.wait_for_offers()
    frond = tab.saved_specimen()

    tab.drag(NUMBER, [20], button="right")
    assert not tab.run(IS_SELECTED) and tab.saved_specimen() == frond

    tab.drag(NUMBER, [3], pointer="pen")
    assert tab.run(IS_SELECTED) and tab.saved_specimen() == frond and not tab.can_undo()

    tab.drag(NUMBER, [4], pointer="pen")
    assert tab.saved_specimen() != frond
    tab.click("Undo")
    assert tab.saved_specimen() == frond and not tab.can_undo()
