#!/usr/bin/env -S python3 -B
"""Two ferns of eight frames have 254 hybrids. The page answers while they're measured, and Breed
again reaches every one."""

from ferns import eight_frames, open_tab

# Notes how long the page goes without running a timer, for as long as it's measuring.
WATCH = """
window.pauses = [];
let last = performance.now();
const timer = setInterval(() => {
  pauses.push(performance.now() - last);
  last = performance.now();
  if (all('#sifted')[0].textContent.startsWith('Measured 254')) clearInterval(timer);
}, 10);
"""

MARKS = "all('.offer .marks').map(it => it.textContent)"

with open_tab() as tab:
    tab.open_page([eight_frames(2400)], on_stone=eight_frames(3200))
    tab.wait_for("all('#sifted')[0]?.textContent.startsWith('Measured')")
    tab.open_chooser()
    tab.run(WATCH)
    tab.choose_last_mate()
    tab.wait_for("all('#sifted')[0].textContent.startsWith('Measured 254')")

    # If the page did the measuring itself, one pause would take up most of the time.
    pauses = tab.run("pauses")
    print(f"measured in {sum(pauses):.0f} ms, and the longest pause was {max(pauses):.0f} ms")
    assert max(pauses) < sum(pauses) / 2

    # No two of these hybrids have the same frames from the mate.
    sentence = tab.run("all('#sifted')[0].textContent")
    print(sentence)
    in_range = int(sentence.split(", ")[1].split()[0])
    assert in_range > 100
    seen = []
    while len(seen) < in_range:
        marks = tab.run(MARKS)
        assert len(marks) == min(9, in_range - len(seen))
        seen += marks
        tab.click("Breed again")
        tab.wait_for(f"{MARKS}[0] != '{marks[0]}'")
    assert len(set(seen)) == in_range and tab.run(MARKS) == seen[:9]
