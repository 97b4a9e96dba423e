# Reviews

## 8 January 2027, at 1e65711

Two bugs were found, and neither is fixed. Both were seen on the built site, in Chromium.

### Bugs, worst first

**1. Undo or Redo after opening a link loses your own fern for good, though you changed nothing.**

- *Input:* On a first visit, pick mutation 1. That's your own fern. In the same tab, open these two links, one after the other. Press Undo to get your fern back. Close the tab, and visit again.

      ?fern=106_manganese_8636.2153.-2153.8636.0.2000_691.-2923.1553.1302.0.1600_-402.1902.1236.618.0.800_100.0.0.2200.0.0
      ?fern=112_manganese_5481.-2603.2440.5847.0.3600_4692.3644.-3409.5016.0.3000_-1578.-3415.-3236.1666.0.1200_300.0.0.4200.0.0

- *Right answer:* The visit begins with your own fern. README.md says "Your next visit still begins with your own fern, unless you change the link's", and neither link's fern was changed.
- *What it did:* Undo gave the first link's fern, and was then disabled. The next visit began with that fern too, and yours was gone, with no warning. Until the press of Undo, a new tab still opened with yours.
- *One link is enough:* Open it, press Undo to compare it with yours, press Redo, and close the tab. The next visit begins with the link's fern.

**2. A double click on Breed again loses the nine that you were looking at, and keeps nine blank tiles instead.**

- *Input:* On a first visit, wait for the nine pictures. Double-click Breed again, with about 0.2 s between the clicks. Wait for the mutations, and press Last brood.
- *Right answer:* The first nine. The ticket asks for the button because "a hasty Breed again loses them", and its first must-hold is "The last brood's ferns are ones that I was really shown." At the second click, no newer fern had been drawn.
- *What it did:* The first nine were gone. Last brood had the nine that were bred between the clicks. Their tiles were all blank at the second click, and their pictures came only afterward, dimmed, as they were being replaced. That happened in all eight tries at that pace. With about 0.1 s between the clicks, the first nine were kept.
- *Also:* Two presses of B do the same. So do two presses of Enter on a tile, where the second also picks a fern that has no picture yet.
- *The timing depends on the machine.* Here the tiles came 0.15 s after a press, their first picture at 0.22 s, and their last at 0.38 s. README.md says that tiles count as in sight "a moment before their pictures", but the ticket's must-hold rules that out.

### For the owner to decide

README.md gives each of these, and each did as it says.

- **One new lock shuts off the whole last brood.** Pick mutation 2, lock frame 1, and press Last brood. All nine are dimmed until you unlock it. A narrower range likewise dims those outside it. That follows SPEC.md, but the ticket says that a pick puts the fern on the stone, and names no exception. Should it?
- **Any change to a link's fern replaces your own for the next visit,** even trying Iron and undoing it. Unless yours is a favorite, it's lost when its tabs are closed. Should the page keep it, or warn you?

These limits are still there, and you've already accepted them: clumped dust reads 35% and is offered nine dusty mutations, a thin solid bar reads 74%, an older link that's cut short can open another fern, and Undo doesn't outlast a reload.

### Tried, with no bug found

- About 650 random steps by mouse and keyboard, against a separate model of the last brood. They mixed picks, looking back, locks, ranges, drags, crossing, Undo and Redo. Each pick had its tile's percent, was in range and kept the locks, and every frame shrank. Each look back had the same percents and chart, and in the same mineral the same pictures.
- Twelve crosses of up to eight frames, with twins, ties and locks. The number of hybrids, up to 190, matched a separate model, and Breed again reached every one in range.
- Twenty-two links: frames at and just past the limit, frames of no size, eight and nine frames, huge numbers, bad text and cuts.
- Favorites from two tabs, with one damaged, and with storage full.
- The slab, with odd labels and with shortcuts pressed over it. Its halves differ by at most 1 in 255, rim and cloth included.
- Last brood from a keyboard at 390 pixels, and windows down to 320.

Not tried: another browser, a touch screen, or a missing worker.
