# Reviews

## 2027-01-08, at 278a170

Points are (x, y) in the world's cells, as in the page's tests: the sheet's center is (128, 45), and its radius is about 40. Both bugs were seen on the page, in a window of 1,100 by 700.

### Bugs

**1. A cut behind a wall, where no fiber goes, changes the map in front of it.**

- **Input:** On a fresh page, drag Barrier from (122, 1) to (122, 89), which walls off the far side. Drag Cut from (80, 38) to (120, 38), which splits the near side into pieces of 694 and 1,207 places. Press Grow.
- **Right answer:** Both pieces fill, and about 1,200 wither. README.md says that a crumb is "under a quarter of the size of the largest that no barrier shuts it off from", and the upper piece is 57% of that one. So tips have no reason to leave it, and what lies behind the wall should make no difference.
- **What it did:** 2,109 withered, and In order was 88%. Tips left the upper piece as they do a crumb, some by running off the top of the sheet, and about 900 of its 1,388 slots stayed empty. The whole fish was crushed into the lower piece.
- **To compare:** Before Grow, also drag Cut from (126, 45) to (171, 45), which alters only the far side. Then both near pieces fill, 1,198 wither and In order is 95%. A student would conclude that tips sense tissue through a wall, which SPEC.md rules out. With the near cut at y = 32 it's about 1,820 against 1,170. Another seed gives much the same.

**2. A stroke that changes nothing clears the wiring.**

- **Input:** Choose Half removed, and let it finish. Choose Heal, and click at (112, 45). The ring is wholly on healthy tissue, 8 cells clear of the cut edge.
- **Right answer:** Nothing happens, as with the same click at (100, 45) or on an untouched sheet. There's nothing to heal, and README.md says that a stroke that changes nothing is no step.
- **What it did:** All 4,851 connections were cleared, Half removed was no longer chosen, and an Undo step was used, though the sheet looks the same. Clicks at x = 104, 108, 116 and 119 did so too. Undo brings the wiring back.
- **Also with Cut:** On a fresh page, drag from (159.2, 76.2) to (168, 85). The ring misses the sheet by nearly a cell and takes no place away, but the fibers are cleared and Untouched is no longer chosen.

### For the owner to decide

README.md names each of these gaps, so none is counted as a bug.

- **A place can hold more than Room shows.** Grow Half removed at Room 3 for 22 seconds, and then choose Room 1. It ends with 288 places holding two or three, and 1,791 withered where Room 1 gives 2,147. Only the tooltip hints that these counts mix two Rooms. This is README.md's open question.
- **The scent and the marks on the main pieces come from the shape of the whole sheet.** SPEC.md says that a tip steers only by the chemicals and crowding near it. A tip does read them only nearby, but they bring it news of distant cuts, and the page never shows them. Bug 1 shows how much they can decide.
- **A reload loses the painted sheet, Room and the steps to undo,** with no warning.
- **A window under about 300 high scrolls.** At 568 by 260, as on a small phone held sideways, some of the controls are below its edge.

### What else was tried, and held

- **5,000 fibers, on the Lab:** Every experiment at each Room, with and without Avoid crowds, from a whole, a half and a doubled eye. Six cuts over each experiment, eleven walls over a whole and a half sheet, nine smears, and islands healed into a missing half. All ended without a panic. The ticket's figures for Room 1 untouched, Room 3 on half a sheet and Doubled held on four seeds.
- **Random sheets:** On 500 of up to 41 cuts and heals, each of 200 fibers reached the sheet. There and on 1,500 simpler ones, only an odd fiber missed a match that was left, as a few do on an untouched sheet.
- **The page:** Ctrl+Z after a click on the title and after a resize, a drag that ends off the canvas, two fingers, a canceled touch, Undo of a finished map, 150 random steps, and windows from 100 by 100 to 5,120 by 1,440. In 33 more windows from 320 to 1,920 wide, nothing overlapped or scrolled.
- **Not tried:** A real GPU, a real phone, or the frame rate.
