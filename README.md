# Nerves Find Their Places

Five thousand nerve fibers grow from an eye to a sheet of brain. Each carries a chemical address from its spot in the eye, shown as its color, and follows two gradients in search of the same mix. What the eye sees appears on the sheet as they connect, first as a blur and then sharply, through whatever wiring resulted. That takes about forty seconds, and up to a minute where it's crowded.

    stet run    # serves it at http://127.0.0.1:8080, for a browser that has WebGPU

- **Draw on the eye,** or show it a fish, a cat, a grid or a spiral.
- **Point** at the eye or the sheet to trace the fibers there from end to end. On a touch screen, tap the sheet.
- **Paint the sheet:** build barriers, smear the gradients, cut pieces away, or heal it. Any change clears the fibers, and **Grow** starts a new nerve.
- **Try an experiment,** and paint over it if you like. With half the sheet removed, at Room 2 or 3, crowding alone squeezes nearly the whole picture onto the rest. Turn off **Avoid crowds** and regrow, and only half of it arrives.
- **Set the Room,** even in mid-growth, to see how much of that squeeze is due to scarcity.
- **Operate on the eye:** choose a ready-made one, or kill its cells, revive them and turn it by hand.
- **Undo** a slip, and the wiring, the eye, the sheet or the doodle comes back.
- **With a keyboard,** Tab to the picture. The arrows move the brush, Shift makes them faster, and holding Space paints.

It's a toy, loosely based on the map from the retina to the tectum in fish and frogs. The real map is inverted, and this one is kept upright so that the two pictures are easy to compare.

## Room

**Room** is how many fibers each landing place takes: 1, 2 or 3, and 2 at first. A cut or a barrier takes none. It's a setting, which Grow, the experiments, the eyes, the tools and Undo leave as it is, and it never alters the eye, the sheet, the slide or the doodle.

- **Tips that are still searching feel a change at once,** or when a pause ends. So do those of a growth that Undo brings back. A fiber that has landed stays where it is, and one that has withered stays withered.
- **Lowering it evicts nobody.** A place that already holds more than the new Room keeps those fibers, and is simply full: its capacity comes down only as far as what it holds. Every other place takes the new Room, and so does every place after Regrow.
- **No map is passed off as another Room's.** If the fibers on view did any of their growing at a Room other than the chosen one, the caption says so in place of its usual words, and points to Regrow. That goes for a growth that Undo brings back too. A Room that was only chosen during a pause, or after the end, doesn't count.

## The eye

Each cell lies at a spot in the eye, and has an address. Its fiber seeks that address, and carries the light that falls on that spot. Distances are in the world's cells, and the eye is 50 across.

- **A ready-made eye** replaces the cells, and starts a new growth over the sheet as it is. In **Half an eye,** the half that's farther from the brain is dead. **Turned** has had a half turn. In **Doubled,** each cell of the far half has the address and color of its mirror image in the near half.
- **A drag that begins on the eye** uses the eye's tool, and never alters the sheet. **Pen** doodles, **Lesion** kills the cells within 4, and **Revive** brings back those within 8, with the addresses that they had. While there are fibers, a tap or a Space with Lesion or Revive only traces.
- **Turn** gives the eye a quarter turn, clockwise on the screen. Cells take their addresses, colors and lesions with them, as the iris does its colors, and the slide and the doodle stay upright.
- **A change by hand** clears the fibers until Grow, and leaves no ready-made eye chosen. A stroke that changes no cell does nothing.
- **A dead cell** is gray and hatched. It sends no fiber, shows no light, is in no count and can't be traced. A doodle over it shows once it's revived. With no cell alive, Grow is disabled, and an experiment changes the sheet and grows nothing.
- **The sheet's experiments and tools leave the eye alone,** and no operation changes the slide or the doodle.

## Judging the map

**In place** goes by a fiber's address, so it can't tell a shifted map from a scrambled one. **In order** can. It takes every pair of landed fibers whose cells lie within 1 of each other, and shows the percentage, rounded down, whose landing places are within 4.5 of each other. With no such pair, it's a dash.

## The controls

They're grouped by eye, sheet and growth. A window that's at least 1,080 wide and over 500 high shows them all, and any other has a tab for each group. So each is at most two taps away, with no scrolling, and Grow and Undo are always in view. On a touch screen the buttons are taller and the picture is a little smaller, unless the window is under 360 high. The caption explains an eye or an experiment in full, and sums them up if both the eye and the sheet have been changed.

## Undo

**Undo,** Ctrl+Z or Cmd+Z takes back the latest step. The last ten are kept, through a resize or a lost GPU, and there's no redo. One that holds a full-grown nerve takes about 25 MB. **Nothing is saved in the browser, so a reload starts afresh.**

- **A step** is one whole drag, click, tap or hold of Space that paints the sheet, or that draws or operates on the eye. So is choosing a slide or an eye, running an experiment, Turn, Grow or Regrow. If one of those comes in the middle of a drag, as from a second finger, the rest of the drag is a new step.
- **These are no step:** a stroke or a slide that changes nothing, tracing, and the growth that starts when the page opens. Nor are the tools, the pace, Avoid crowds and Room, which Undo leaves as they are.
- **Undoing a slide or a doodle** restores what the eye was shown, and nothing else. The fibers aren't wound back.
- **Undoing any other step** restores the eye's cells, the sheet, the chosen eye and experiment, the caption and the very fibers that were there just before it, if there were any. An unfinished growth carries on from there. What the eye is shown stays.
- **During a drag,** Undo ends the drag first.

## Painting the sheet

- **A tap or a stroke acts on what's drawn under it,** whatever the window's shape.
- **A barrier that can't be seen turns no fiber aside.** Heal takes away all of a barrier that's inside its ring, and any sliver beside that's too thin to see. What's left shows, and tips shy away from nothing else. Nor does Barrier leave anything unseen on the iris or at the world's edge.
- **A stroke changes the sheet** if it makes or takes away a landing place or a hexagon of barrier, or alters a place's chemicals. Any other stroke does nothing: it keeps the fibers and the chosen experiment, and is no step.
- **Nothing done behind a closed wall changes the map in front of it.** A tool does act on all that's inside its ring, even across a wall. Each Grow also has its own luck, so two maps differ a little whatever was done.

## Cuts and withering

- **A cut takes away landing places, but only a barrier blocks the way.** The gradients carry on across any cut that lies between two parts of the sheet, however wide it is, unless a barrier shuts those off from each other. So a fiber can cross to its match, whether or not it has touched the sheet already. Nothing lands in a cut, and no fiber strays into a missing half.
- **Fibers whose match was cut away compete for what's left.** A tip that gets nowhere for a second in a cut, or on a crumb that's far from its match, gives up. It follows a scent to the nearest main piece, and stays on that one. A crumb is a piece under a quarter of the size of the largest that no barrier shuts it off from.
- **A fiber may wither while there's room elsewhere,** if its chemicals hold it against a full edge. That's the competition. At Room 2, about 150 do on half a sheet, with room for 850 left. At Room 1 that sheet fills up, and about 2,150 do.

## Limits

- A finger can't open a tooltip.
- A step of Undo that holds a crowded nerve can take about 85 MB.
- A click of Pen on the iris blanks the slide, and draws nothing.
- A window under about 300 high scrolls.
- On a small touch screen, such as 320 by 568, the label Optic nerve runs over the eye and the sheet.

## The rules

These are **proved**, however the sheet has been painted, the eye operated on and the Room set. The world is a grid of small hexagons, and each one on the sheet is a landing place. "Near" means the three rows and columns of hexagons around a spot, and a "tick" is a thirtieth of a second of growth.

- **Each fiber connects at most once,** at the place where its tip lands. It lands only when it has searched for long enough, and then only a lack of room turns it away. It withers only of old age.
- **No place takes a fiber beyond the chosen Room,** and none refuses one while it's under that. A cut or a barrier takes none. A place that filled at a higher Room keeps its fibers, so it can hold more than Room now shows, but never more than three.
- **A change of Room** reaches the tips in the next tick. It alters nothing in the eye, the sheet, the slide, the doodle or the steps to undo.
- **A growth notes each Room at which any of its fibers has moved,** and no other. Given a note of some Room but the chosen one, the caption says just that the fibers grew at another Room, and to press Regrow. That it's silent about this otherwise, and that the page shows it, are only tested.
- **Time, Room, a slide and a doodle never move or break a connection,** or revive a withered fiber.
- **Changing the eye or the sheet clears the fibers,** and keeps the slide and the doodle. So do Grow, the experiments and the ready-made eyes, which then start a new nerve if any cell is alive. A stroke on the eye that kills or revives no cell keeps the fibers. That an idle stroke on the sheet keeps them is only tested.
- **One Undo brings back exactly what the latest step replaced,** however much time has passed. After a slide or a doodle, that's what the eye was shown, and no connection is lost. After any other step, it's the eye, the sheet, the chosen eye and experiment, and the fibers. However many steps are taken back, the fibers come with the eye and the sheet that they grew with.
- **Each fiber keeps its cell's address, and carries its cell's light.** The cell sees the slide at the spot where it now lies, or the doodle if that's brighter. Finding the doodle's ink at that spot is only tested.
- **Every living cell has a fiber, and no dead cell does.** A dead cell takes in no light, and adds none to the picture.
- **The ready-made eyes, Turn, Lesion and Revive** do to each cell just what "The eye" says, and leave the sheet alone. Measuring how far a cell is from a stroke is only tested. The sheet's experiments and tools leave the eye alone.
- **A tip steers only by what's near it.** If two worlds have the same tissue and crowding near a tip, it moves the same way in both, and it can't tell where it is. It gets Avoid crowds and Room just as they're set. In a tick it moves no farther than the next hexagon, and never into a barrier. But the tissue that's near it can reflect a distant cut, as the first gap below says.
- **Crowding spreads by one hexagon in a tick.** While fibers are growing, a place's crowding comes only from Room, the fibers that are there, and the crowding that was near it a tick ago.
- **The picture is carried by real connections.** It's made of one patch of light, or arbor, for each connection, right or wrong, and no others. An arbor sits on its landing place, and has the mean light of all the fibers connected there, dark ones included. Light that falls only on unconnected fibers leaves every arbor dark.
- **Each moving speck has the color of a real fiber:** one that's growing, or for an impulse, one that's connected and lit.
- **The numbers of growing, landed and withered fibers** are counted correctly, and In order is the right percentage of the pairs that it's given. Splitting the landed into In place and Elsewhere, and finding the pairs, are only tested.

The proofs leave these **gaps:**

- **The tissue holds more than A and B.** It has a scent, which marks the nerve's route and leads out of a cut. It also has marks on the main pieces, and on the cuts that can be crossed. A tip senses these only nearby, but they're laid down beforehand from the shape of all of the sheet that no barrier shuts off, so a distant cut can change where it goes. Laying them down is only tested, and so is that a tip feels nothing that's done behind a closed wall.
- **They don't say that the map is a good one,** or that the page lets the fibers grow at all. They only limit what steering and crowding can depend on.
- **They begin at a request,** such as "turn the eye", or at a setting. It's only tested that a button or a drag makes the right one, with the right way up for Turn, and that the page passes it on. So is keeping the world when the window is resized or the GPU is lost.
- **They end before the screen.** Drawing the arbors and the specks, and showing up-to-date counts, are only tested.
- **Those about the page's controls and its scene** rest on Stet's experimental model of pages and GPUs.

These are **only tested,** at Room 2 unless they say otherwise:

- At Room 1 the map spreads, so about 3,300 are in place on an untouched sheet, and a doubled eye loses about 400. At Room 3 half a sheet has about 1,500 in place, where Room 2 has about 250. Raising Room in mid-growth saves nearly all of the tips that are jostling. At Rooms 1 and 3 each experiment still does what its caption says, to within a fifth of the map's radius, and Half removed has its own caption at Room 1. These are tried with 5,000 fibers and one seed.
- That only its own buttons change Room, that it ends no pause, and that the picture at 390 by 800, 800 by 390 and 1,100 by 700 is as large as it was without it.
- A stroke lands under the pointer at each height around a square canvas, with a mouse or a finger. The compiler checks that only the scene works out a framing, so the brush has no other to use.
- Each experiment and each ready-made eye gives a known map at each Room, fiber for fiber, with one seed.
- On an untouched sheet every fiber lands, and over 99% land within three cells of their proper spots.
- Each experiment does what its caption says. Half a sheet gets a squeezed map, and without Avoid crowds about 2,200 of the 5,000 fibers wither there. Most fibers get around a scar's wall, and over a tenth land in front of it. Without B, they go the right distance and pick a side by chance. They follow a whirlpool, a turned graft and a mirrored gradient. Most of these maps are tried with one seed, and all but the untouched and the half sheet with 1,000 fibers.
- Half an eye fills its own half of the sheet, or the wrong half if that's all there is. A turned eye's picture is upside down, a doubled eye's is folded, and a lesion leaves a hole. Each fiber sets out from where its cell lies, and is traced there. In order ends at 99% or more on an untouched sheet, about 97% on half of one, 93% on Whirlpool and 18% on No B. These are tried with 5,000 cells and one seed.
- In thirteen windows from 320 to 1,280 wide, with a mouse and on a touch screen, each control is inside its tray, no words overlap, and nothing scrolls. The picture has at least nine tenths of the size that it had before the controls were grouped, or four fifths on a touch screen. That's with the test browser's fonts.
- However Barrier and Heal are used, whatever blocks or repels a tip is drawn as a barrier, to within two cells. A wall that's healed by the edge of the ring leaves the tissue untouched.
- Growth ends within a minute, no fiber is born in a barrier, and none gets through a wall.
- However the sheet is cut and healed, every fiber reaches some of what's left, if no barrier is in the way. If the gradients are untouched and it isn't crowded, it lands on its match when that's left, a cell and a half or more from any edge.
- Two pieces in front of a wall both fill, and with the same seed a cut behind it moves no fiber.
- With 5,000 fibers, at most 300 wither after one of four strokes of Cut, and at most 500 at a wide gap. A barrier in a cut stops them all, and an island in a missing half doesn't trap them.
- A stroke of Barrier, Cut or Heal with nothing to do inside its ring is no step, and one with work in the middle of its ring is. A healed cut leaves no edge to glow.
- That several Undos take back the last ten steps in turn, and that a slide or a doodle that changes nothing is no step.
- The sheet's tools, the pen, the captions, the slides, that crowding builds and drains, and which landed fibers count as in place.
- All that's drawn, including an arbor's tint and its narrowing with age. The page's tests open it on a software GPU, and read its pixels and text. It hasn't been tried on a real GPU.

That the eye's light has one entry for each fiber is **checked at run time,** in each frame.

To check it all, run `stet prove --thorough` and `stet test --thorough --scripts`.

## The code

- site/src/rules has the world, which needs no GPU. Start with eye.stet, wiring.stet and growth.stet, and then senses.stet and tip.stet. locality.stet has the proofs that compare two worlds, and reversal.stet those about Undo.
- site/src/draw has the shaders, which scene.stet puts together.
- site/src/app.stet and the files beside it are the page.

The page uses Stet's look, icons, tabs, tooltips and shortcuts, though the brush reads its own keys, since it needs one that's held. It leaves out extra/zoomable and extra/gestures, since the whole world is always in view and a drag is a brush stroke, and extra/undo, which swaps one whole value and keeps a redo, where a step here restores either what the eye is shown or all the rest. It leaves out widgets/menus, since a popover would cover the picture and hide what's chosen.
