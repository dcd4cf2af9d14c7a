# Reviews

## 2027-01-08, at 278a170

Points are (x, y) in the world's cells, as in the page's tests: the sheet's center is (128, 45), and its radius is about 40. Both bugs were seen on the page, in a window of 1,100 by 700.

### Bugs

**1. A cut behind a wall, where no fiber goes, changes the map in front of it.**

- **Input:** On a fresh page, drag Barrier from (122, 1) to (122, 89), which walls off the far side. Drag Cut from (80, 38) to (120, 38), which splits the near side into pieces of 694 and 1,207 places. Press Grow.
- **Right answer:** Both pieces fill, and about 1,200 wither. README.md says that a crumb is "under a quarter of the size of the largest that no barrier shuts it off from", and the upper piece is 57% of that one. So tips have no reason to leave it, and what lies behind the wall should make no difference.
- **What it did:** 2,109 withered, and In order was 88%. Tips left the upper piece as they do a crumb, some by running off the top of the sheet, and about 900 of its 1,388 slots stayed empty. The whole fish was crushed into the lower piece.
- **To compare:** Before Grow, also drag Cut from (126, 45) to (171, 45), which alters only the far side. Then both near pieces fill, 1,198 wither and In order is 95%. A student would conclude that tips sense tissue through a wall, which SPEC.md rules out. With the near cut at y = 32 it's about 1,820 against 1,170. Another seed gives much the same.

**2. A stroke that changes nothing clears the wiring.**

- **Input:** Choose Half removed, and let it finish. Choose Heal, and click at (112, 45). The ring is wholly on healthy tissue, 8 cells clear of the cut edge.
- **Right answer:** Nothing happens, as with the same click at (100, 45) or on an untouched sheet. There's nothing to heal, and README.md says that a stroke that changes nothing is no step.
- **What it did:** All 4,851 connections were cleared, Half removed was no longer chosen, and an Undo step was used, though the sheet looks the same. Clicks at x = 104, 108, 116 and 119 did so too. Undo brings the wiring back.
- **Also with Cut:** On a fresh page, drag from (159.2, 76.2) to (168, 85). The ring misses the sheet by nearly a cell and takes no place away, but the fibers are cleared and Untouched is no longer chosen.

### For the owner to decide

README.md names each of these gaps, so none is counted as a bug.

- **A place can hold more than Room shows.** Grow Half removed at Room 3 for 22 seconds, and then choose Room 1. It ends with 288 places holding two or three, and 1,791 withered where Room 1 gives 2,147. Only the tooltip hints that these counts mix two Rooms. This is README.md's open question.
- **The scent and the marks on the main pieces come from the shape of the whole sheet.** SPEC.md says that a tip steers only by the chemicals and crowding near it. A tip does read them only nearby, but they bring it news of distant cuts, and the page never shows them. Bug 1 shows how much they can decide.
- **A reload loses the painted sheet, Room and the steps to undo,** with no warning.
- **A window under about 300 high scrolls.** At 568 by 260, as on a small phone held sideways, some of the controls are below its edge.

### What else was tried, and held

- **5,000 fibers, on the Lab:** Every experiment at each Room, with and without Avoid crowds, from a whole, a half and a doubled eye. Six cuts over each experiment, eleven walls over a whole and a half sheet, nine smears, and islands healed into a missing half. All ended without a panic. The ticket's figures for Room 1 untouched, Room 3 on half a sheet and Doubled held on four seeds.
- **Random sheets:** On 500 of up to 41 cuts and heals, each of 200 fibers reached the sheet. There and on 1,500 simpler ones, only an odd fiber missed a match that was left, as a few do on an untouched sheet.
- **The page:** Ctrl+Z after a click on the title and after a resize, a drag that ends off the canvas, two fingers, a canceled touch, Undo of a finished map, 150 random steps, and windows from 100 by 100 to 5,120 by 1,440. In 33 more windows from 320 to 1,920 wide, nothing overlapped or scrolled.
- **Not tried:** A real GPU, a real phone, or the frame rate.

## 2027-01-08, at e14633a

A second look at the same code, where the review above didn't go. Its two bugs are still open. Points are in the world's cells, unless they're called pixels. All three new bugs were seen on the page.

### Bugs

**1. On a touch screen, the lower row of controls spills under Regrow and Undo, or off the window.**

- **Input:** Open the page at 390 by 800 on a touch screen, which in a test is `add_touch_screen()` before `visit`. Tap the Sheet tab. Tap Cut, 10 pixels below its center, which is still 12 inside the button.
- **Right answer:** Cut is chosen, and the fibers stay. README.md says that each control is two taps away "with no scrolling", and that no words overlap. The ticket names this window and 800 by 390, where nothing may be cut off.
- **What it did:** It pressed Regrow, which threw the growth away. The same tap on Heal pressed Undo, which has no redo. Whirlpool, Graft, Mirrored B, No B, Cut and Heal hang out of their trays, with their labels on the trays' edge, and the bottom third of each overlaps a tab, Regrow or Undo. The Eye group overlaps them too. It's the same at 320, 360 and 430 wide.
- **Held sideways:** At 800 by 390, the six buttons in the lower row of Eye, and the six of Sheet, run 16 pixels off the window. Their labels touch its edge, and the page scrolls. They run off at 667 by 375 and on a tablet of 820 by 1,100 too. At 800 by 390 the canvas is 217 high, which is under the nine tenths of 250 that README.md gives.
- **To compare:** The Growth group fits, and so does everything at 1,100 by 700. None of the project's tests adds a touch screen, so its "phone" tests have a mouse's layout.

**2. A wall that Heal has wiped out can still stop fibers, with nothing there to see.**

- **Input:** On a fresh page of 1,100 by 700, drag Barrier from (73, 1) to (73, 89), across the nerve. Drag Heal from (79.3, 1) to (79.3, 89), in eight movements. The whole wall passes inside the ring, and vanishes. Press Grow.
- **Right answer:** The nerve runs straight, and none wither, as on an untouched sheet. Heal promises to "put the tissue back as it was", the world looks untouched, and README.md says that "only a barrier blocks the way". If some of the wall is meant to be left, it has to show.
- **What it did:** 218 withered. A thick band of fibers turned aside in empty space, and ran along the wall's old line to the top of the world. The student sees nothing to explain it, or to heal.
- **Also on the sheet:** With the wall at x = 110 and Heal at 116.3, only a faint shadow is left. Yet 692 landed elsewhere, where about 15 should, In order was 84%, and a seam ran through the fish's tail.
- **How far it goes, on the Lab:** It starts when Heal's center passes about 5 cells from the wall, on either side. At 6.5, with no cell of barrier left, 295 wither at the first wall, and 1,161 land elsewhere at the second. A slow drag, of one cell a movement, makes those 118 and 419. Within 3 cells, the wall is really gone.

**3. In a window where the picture's area is square, the brush lands far from the pointer.**

- **Input:** Open the page at 600 by 787. The eye is drawn on the left, and the brain on the right. Drag across the eye with Pen, from the canvas's pixel (70, 300) to (140, 300). Then drag down the brain with Barrier, from (450, 240) to (450, 360).
- **Right answer:** A line on the eye, which keeps the fibers, and then a wall down the brain. That's what 600 by 786 gives. README.md says that a drag that begins on the eye "never alters the sheet".
- **What it did:** The first drag drew no doodle. It painted a speck of barrier far above the nerve, and cleared the fibers. The second painted a level wall in the dark, below the brain and to its left. Undo brings the fibers back, but the brush is no use until the window changes size.
- **How far it goes:** A doodle cleared the fibers in the same way at 360 by 581 and 375 by 596 with a pixel ratio of 2, and at 390 by 611 with 1 or 3. It's rare, since a pixel more or less of height cures it. These heights are with the test browser's fonts and a mouse's layout, and a touch screen's wasn't tried. Six nearly square canvases from 800 to 1,100 wide were fine.

### For the owner to decide

- **A finger can't open any tooltip.** Neither a tap nor a long press on Room shows one, and nor does a tap on In order. So on a phone, nothing says what those two mean.
- **Undo can hold about three times the memory that README.md gives.** An ordinary nerve took 28 MB, against its "about 25". After a Barrier from (60, 30) to (130, 89), which crowds the fibers into a corner, one took about 85 MB. Ten of those were kept and undone without a fault here, but they might be too much for a phone.
- **A click of Pen on the iris blanks the slide, and draws nothing.** Try (30, 17.7). Undo brings the fish back.

### What else was tried, and held

- **5,000 fibers, on the Lab:** 25 seeds on an untouched sheet, where none withered and at least 4,980 were in place. 24 walls across or along the nerve, or close to the eye. Each experiment healed all over, which gave the untouched map back. A wall healed by clicks along it. Sixteen smears with and without a cut through them, one smear at six speeds, and heavy scrubbing. A sheet cut away altogether, and then one island. Each ready-made eye with a lesion, through four Turns, lying and upright. All ended without a panic.
- **The page:** Pixel ratios from 1 to 3, a canvas of over four million pixels, an experiment and Undo while the GPU is missing, Ctrl+Shift+Z, which undoes nothing, and eleven full growths followed by ten Undos.
- **Not tried:** A real GPU, a real phone, or the frame rate.
