# Reviews

Each review describes the commit that it names. Bugs 1 to 4 have since been fixed, as has the click that slips. The owner has also settled that the last brood stays dimmed for a range or a lock, and that undoing your changes to a link's fern gives the next visit your own again.

## 8 January 2027, a second look, at 3f92f61

This looked where the first review, below, didn't. It found two more bugs, and all four are unfixed. The new ones were seen on the built site, in Chromium, and are numbered on from the first two.

### Bugs, worst first

**3. After going Back from a link, a reload replaces the fern on the stone with the link's.**

- *Input:* Serve the site from an ordinary static server, since the one in test/ tells the browser to cache nothing. On a first visit, pick mutation 1. That's your own fern. Open this link in the same tab, and press the browser's Back. Your own fern is on the stone again. Reload.

      ?fern=106_manganese_8636.2153.-2153.8636.0.2000_691.-2923.1553.1302.0.1600_-402.1902.1236.618.0.800_100.0.0.2200.0.0

- *Right answer:* Your own fern, which was on the stone. README.md says "The fern that you're working on outlasts a reload."
- *What it did:* The reload gave the link's fern, with Undo disabled and no warning, in every try. A new tab still opened with yours, but only until the next change, such as Iron.
- *Worse:* Pick one of the link's mutations before you go Back. Yours is on the stone again and looks safe, but after the reload neither that tab nor a new one has it. The only way back that I found is Forward and then Undo, while the browser still holds that page.
- *It isn't bug 1:* Neither Undo nor Redo is pressed.

**4. On a phone, a scroll that begins on the coverage slider changes the range, and replaces the mutations.**

- *Input:* On a touch screen 390 pixels wide, make a first visit, and scroll until Coverage is in the middle. Put a finger on the slider's track, just right of its middle, and swipe straight down to scroll back to the mutations.
- *Right answer:* The page scrolls, and the range and the nine stay. SPEC.md offers mutations within "the chosen range", and nobody chose another. The frames' sliders get this right: for them, README.md says that a touch "that turns into a scroll" leaves things as they were.
- *What it did:* The page scrolled, and the range went from 20–80% to 20–54%, in all eight tries. From three to all nine of the mutations were replaced, and Undo and Last brood both stayed disabled. Setting the range back by hand brings them back, if you know to.
- *Also:* The same scroll ends a look back, and then dims those of the last brood that are outside the new range. One near the right end gave 20–100%, and offered a blob of 91%. The track runs right across the page, between the mutations and the frames' controls.
- The touches were Chromium's emulated ones, and not a real phone's.

### For the owner to decide

- **A click that slips by one pixel moves a frame, even a locked one.** Lock frame 3, and click its number on the stone to select it, letting the mouse slip one pixel. Its root goes from 0.0000 to 0.0020, which is too little to see, and the mutations are bred afresh. A tap that slips moves a frame too. README.md lets you move a locked frame by hand, and Undo takes it back. Should a drag have to go a few pixels before it counts?

### Tried, with no bug found

- By touch: each handle, a second finger on a button during a drag, scrolls that begin on three of the frames' sliders, and double taps on a mutation or a mate. A phone on its side and a tablet don't scroll sideways.
- A worker that's missing from the start, that loads half the time, or that goes missing before a look back and a slab. The Wasm file blocked, and storage blocked.
- Favorites across Back and Forward, and leaving the page while it breeds.
- 240 generations, in four lines of 60, two of them with a lock. Each pick had its tile's percent, was in range and kept the lock, and every frame shrank.
- Five sliders by the arrow keys, up to the limit and back. Drags let go off the stone, with W, L, B or F pressed on the way. Both of the range's thumbs at either end.
- The replay, with a new mineral and Breed again during it. It ends with the very same picture, and a pick stops it.
- Saving the slab straight after typing its label, on a processor slowed four times. Sixty quick changes or presses of B leave no backlog.

Not tried: another browser, a real phone, or a screen reader.

## 8 January 2027, at 1e65711

Two bugs were found, and neither is fixed. Both were seen on the built site, in Chromium.

### Bugs, worst first

**1. Undo or Redo after opening a link loses your own fern for good, though you changed nothing.**

- *Input:* On a first visit, pick mutation 1. That's your own fern. In the same tab, open these two links, one after the other. Press Undo to get your fern back. Close the tab, and visit again.

      ?fern=106_manganese_8636.2153.-2153.8636.0.2000_691.-2923.1553.1302.0.1600_-402.1902.1236.618.0.800_100.0.0.2200.0.0
      ?fern=112_manganese_5481.-2603.2440.5847.0.3600_4692.3644.-3409.5016.0.3000_-1578.-3415.-3236.1666.0.1200_300.0.0.4200.0.0

- *Right answer:* The visit begins with your own fern. README.md says "Your next visit still begins with your own fern, unless you change the link's", and neither link's fern was changed.
- *What it did:* Undo gave the first link's fern, and was then disabled. The next visit began with that fern too, and yours was gone, with no warning. Until the press of Undo, a new tab still opened with yours.
- *One link is enough:* Open it, press Undo to compare it with yours, press Redo, and close the tab. The next visit begins with the link's fern.

**2. A double click on Breed again loses the nine that you were looking at, and keeps nine blank tiles instead.**

- *Input:* On a first visit, wait for the nine pictures. Double-click Breed again, with about 0.2 s between the clicks. Wait for the mutations, and press Last brood.
- *Right answer:* The first nine. The ticket asks for the button because "a hasty Breed again loses them", and its first must-hold is "The last brood's ferns are ones that I was really shown." At the second click, no newer fern had been drawn.
- *What it did:* The first nine were gone. Last brood had the nine that were bred between the clicks. Their tiles were all blank at the second click, and their pictures came only afterward, dimmed, as they were being replaced. That happened in all eight tries at that pace. With about 0.1 s between the clicks, the first nine were kept.
- *Also:* Two presses of B do the same. So do two presses of Enter on a tile, where the second also picks a fern that has no picture yet.
- *The timing depends on the machine.* Here the tiles came 0.15 s after a press, their first picture at 0.22 s, and their last at 0.38 s. README.md says that tiles count as in sight "a moment before their pictures", but the ticket's must-hold rules that out.

### For the owner to decide

README.md gives each of these, and each did as it says.

- **One new lock shuts off the whole last brood.** Pick mutation 2, lock frame 1, and press Last brood. All nine are dimmed until you unlock it. A narrower range likewise dims those outside it. That follows SPEC.md, but the ticket says that a pick puts the fern on the stone, and names no exception. Should it?
- **Any change to a link's fern replaces your own for the next visit,** even trying Iron and undoing it. Unless yours is a favorite, it's lost when its tabs are closed. Should the page keep it, or warn you?

These limits are still there, and you've already accepted them: clumped dust reads 35% and is offered nine dusty mutations, a thin solid bar reads 74%, an older link that's cut short can open another fern, and Undo doesn't outlast a reload.

### Tried, with no bug found

- About 650 random steps by mouse and keyboard, against a separate model of the last brood. They mixed picks, looking back, locks, ranges, drags, crossing, Undo and Redo. Each pick had its tile's percent, was in range and kept the locks, and every frame shrank. Each look back had the same percents and chart, and in the same mineral the same pictures.
- Twelve crosses of up to eight frames, with twins, ties and locks. The number of hybrids, up to 190, matched a separate model, and Breed again reached every one in range.
- Twenty-two links: frames at and just past the limit, frames of no size, eight and nine frames, huge numbers, bad text and cuts.
- Favorites from two tabs, with one damaged, and with storage full.
- The slab, with odd labels and with shortcuts pressed over it. Its halves differ by at most 1 in 255, rim and cloth included.
- Last brood from a keyboard at 390 pixels, and windows down to 320.

Not tried: another browser, a touch screen, or a missing worker.
