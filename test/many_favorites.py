#!/usr/bin/env -S python3 -B
"""Hundreds of favorites don't hold up the other pictures, and those in sight come first.

A busy machine is slower at everything, so this checks the pictures' order, and only prints times.
"""

from ferns import favorite, open_tab, specimen

FAVORITES = [favorite(number) for number in range(400)]
CROZIER = specimen([
    (8636, 2153, -2153, 8636, 0, 2000),
    (691, -2923, 1553, 1302, 0, 1600),
    (-402, 1902, 1236, 618, 0, 800),
    (100, 0, 0, 2200, 0, 0),
])

# The page draws this many favorites at a time, and finishes those that it has begun. As many more
# may begin in a lull between other pictures.
AT_A_TIME = 4
MOST_AHEAD = 2 * AT_A_TIME

OTHERS = "all('canvas:not(#stain, .favorite canvas)')"
IN_SIGHT = """all('.favorite canvas').filter(canvas => {
  const box = canvas.getBoundingClientRect();
  return box.bottom > 0 && box.top < innerHeight;
})"""


def expect_first(tab, what, canvases, start=0, stragglers=0):
    """Since `start`, these canvases have got their pictures ahead of the other favorites."""
    tab.wait_for(f"{canvases}.every(hasPicture)")
    end, ahead = tab.run(f"""{{
      const wanted = {canvases};
      const isFavorite = canvas => canvas.closest('.favorite, h3:last-of-type + .chips');
      const times = painted.filter(it => wanted.includes(it.canvas)).map(it => it.ms);
      const until = times.at(-1 - {stragglers});
      const between = painted.filter(it => {start} < it.ms && it.ms < until).map(it => it.canvas);
      [times.at(-1), between.filter(it => isFavorite(it) && !wanted.includes(it)).length];
    }}""")
    print(f"{what}: {end - start:.0f} ms, after {ahead} other favorites")
    assert ahead <= MOST_AHEAD


def expect_others_first(tab, when, start=0):
    tab.wait_for_offers()
    tab.wait_for("all('#stain')[0].width > 1000")
    expect_first(tab, f"{when}, the mutations", "all('.offer canvas')", start)
    expect_first(tab, f"{when}, the stone and the starters too", OTHERS, start)

    # The sharp fern is asked for 120 ms after its last draft. A fast machine is idle until then.
    draft = tab.run("painted.findLast(it => it.canvas.id == 'stain' && !isSharp(it)).ms")
    if draft > start:
        expect_first(tab, f"{when}, the sharp fern", "all('#stain')", draft + 120)


def cross_with_the_last(tab, favorites):
    tab.open_page(favorites)
    tab.wait_for_offers()
    tab.run("all('.favorite').at(-1).scrollIntoView()")
    stone = tab.run("all('#stone')[0].getBoundingClientRect().toJSON()")
    assert 0 <= stone["top"] and stone["bottom"] <= tab.run("innerHeight")

    when = f"crossing with the last of {len(favorites)}"
    start = tab.open_chooser()
    tab.run("all('.candidate').at(-1).scrollIntoView()")
    tab.wait_for("hasPicture(all('.candidate canvas').at(-1))")
    print(f"{when}, its picture: {tab.run('performance.now()') - start:.0f} ms")

    start = tab.choose_last_mate()
    tab.wait_for_offers("Hybrid")
    expect_first(tab, f"{when}, the hybrids", "all('.offer canvas, #mate canvas')", start)

    tab.click("Stop crossing")
    tab.wait_for_offers("Mutation")
    assert tab.run("all('.segmented :enabled').length == 3") and not tab.can_undo()


with open_tab() as tab:
    tab.resize(1440, 900)
    cross_with_the_last(tab, [CROZIER])
    cross_with_the_last(tab, FAVORITES[1:] + [CROZIER])

    tab.resize(1280, 800)
    tab.open_page()
    expect_others_first(tab, "opening with none")

    # The tall window has over a hundred favorites in sight.
    for width, height in [(1280, 3000), (390, 800), (1280, 800)]:
        tab.resize(width, height)
        tab.open_page(FAVORITES)
        expect_others_first(tab, f"opening at {width} by {height}")

        start = tab.click("Breed again")
        tab.wait_for(f"painted.some(it => it.ms > {start} && it.canvas.closest('.offer'))")
        expect_others_first(tab, "breeding again", start)

        for index in [399, 200]:
            start = tab.run(f"all('.favorite')[{index}].scrollIntoView(); performance.now()")

            # The last few may be overtaken by pictures that began after them.
            expect_first(tab, f"scrolling to favorite {index + 1}", IN_SIGHT, start, AT_A_TIME)

    # Those that are out of sight follow.
    tab.wait_for_pictures(".favorite canvas")
    tab.run("all('.favorite')[399].click()")
    tab.wait_for("JSON.parse(sessionStorage.tab_specimen).mineral == 'iron'")
    assert tab.saved_specimen() == FAVORITES[399]
