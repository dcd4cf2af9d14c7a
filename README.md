# Nerves Find Their Places

This page lets a neuroscience student watch wiring arrange itself. Five thousand nerve fibers grow from an eye to a sheet of brain, and what the eye sees appears on the sheet as they connect. You can damage the eye or the sheet first, and see what becomes of the picture.

It's a toy, loosely based on the map from the retina to the tectum in fish and frogs. The real map is inverted, but this one is upright, so that the two pictures are easy to compare.

## Run it

    stet run

Open http://127.0.0.1:8080 in a browser that has WebGPU, and try this. In a small window, Half removed is behind the Sheet tab.

1. Let the first growth finish, which takes about forty seconds. A fish appears on the sheet, first as a blur and then sharply. The counts are 4,991 in place, 9 elsewhere and 0 withered.
2. Press **Half removed**, and let that finish. Crowding squeezes nearly the whole fish onto the half that's left. The counts are 258 in place, 4,593 elsewhere and 149 withered.
3. Press **Undo**. The whole sheet comes back, with its first wiring and its first counts.

Each growth has its own luck, which comes from how many changes you've made. So these counts are exact only on a fresh page.

## The words used here

- The world is a grid of small **hexagons**, which the code calls cells. Distances are in hexagons, and the eye is 50 across.
- Two chemicals, A and B, rise across the **sheet**. These are its **gradients**.
- The eye is shown either a **slide**, which is a ready-made picture, or your own **doodle**.
- Each **cell** of the eye sends one **fiber**, which carries the light that falls on that cell. Its **address**, shown as its color, is the mix of A and B that it seeks. Its **match** is the spot that has that mix.
- A **tip** is a fiber's growing end. It moves once in each **tick**, which is a thirtieth of a second. What's **near** it is the three rows and columns of hexagons around it.
- The **scent** is a third chemical, which is never drawn. It leads tips from the eye to the sheet, and out of a cut.
- Each hexagon of the sheet is a **landing place**, unless it's cut away or under a barrier. **Room** is how many fibers a place takes. A fiber that finds no place in time **withers**. With the **Avoid crowds** switch on, tips give way where it's crowded.
- A **crumb** is a piece of a cut sheet that's under a quarter of the size of the largest piece that no barrier shuts it off from. Any other is a **main piece**.
- An **arbor** is the patch of light that one connection spreads on the sheet. It narrows with age, which sharpens the picture.

## What is proved

These hold however the sheet is painted, the eye is operated on and Room is set.

- **Each fiber connects at most once,** at the place where its tip lands. It lands only when it has searched for long enough, and then only a full place turns it away. It withers only of old age.
- **No place takes a fiber beyond the chosen Room,** and none refuses one while it's under that. A cut or a barrier takes none. A place that filled at a higher Room keeps its fibers and is simply full, so it can hold more than Room now shows, but never more than three.
- **A change of Room reaches the tips in the next tick,** even in a growth that Undo has brought back. It alters nothing in the eye, the sheet, the slide, the doodle or the steps to undo.
- **A growth notes each Room at which any of its fibers has moved,** and no other. Given a note of any Room but the chosen one, the caption says only that the fibers grew at another Room, and to press Regrow.
- **Time, Room, a slide and a doodle never move or break a connection,** or revive a withered fiber.
- **A tip steers only by what's near it.** If two worlds have the same tissue and crowding near a tip, it moves the same way in both, and it can't tell where it is. It gets Room and Avoid crowds just as they're set. In a tick it moves no farther than the next hexagon, and never into a barrier.
- **Crowding spreads by one hexagon in a tick.** While fibers are growing, a place's crowding comes only from Room, the fibers that are there, and the crowding that was near it a tick ago.
- **The picture is carried by real connections.** It has one arbor for each connection, right or wrong, and no others. An arbor sits on its landing place, and has the mean light of all the fibers there, dark ones included. Light that falls only on unconnected fibers leaves every arbor dark.
- **Each moving speck has the color of a real fiber,** which is either growing, or connected and lit.
- **Every living cell has a fiber, and no dead cell does.** The fiber keeps its cell's address, and carries its light. A cell sees the slide at the spot where it now lies, or the doodle if that's brighter. A dead cell takes in no light, and adds none to the picture.
- **The ready-made eyes, Turn, Lesion and Revive** do to each cell just what "The eye" says below, and leave the sheet alone. The sheet's experiments and tools leave the eye alone.
- **Changing the eye or the sheet clears the fibers,** and keeps the slide and the doodle. So do Grow, the experiments and the ready-made eyes, which then start a new nerve if any cell is alive. A stroke on the eye that kills or revives no cell keeps the fibers.
- **One Undo brings back exactly what the latest step replaced,** however much time has passed. After a slide or a doodle, that's what the eye was shown, and no connection is lost. After any other step, it's the eye, the sheet, the chosen eye and experiment, and the very fibers, while what the eye is shown stays. However many steps are taken back, the fibers come with the eye and the sheet that they grew with.
- **The growing, landed and withered fibers are counted correctly,** and In order is the right percentage of the pairs that it's given.

The proofs have these gaps.

- **A distant cut can still change where a tip goes.** Besides A and B, the tissue holds the scent, and marks on the main pieces and on the cuts that can be crossed. A tip senses these only nearby, but they're laid down beforehand from the shape of all of the sheet that no barrier shuts off.
- **They don't say that the map is a good one,** or that the page lets the fibers grow at all.
- **They begin at a request or a setting,** such as "turn the eye", and they end before the screen.
- **Those about the controls and the drawing** rest on Stet's experimental model of pages and GPUs.

The compiler also checks that only the drawing code works out how the world fits the canvas, so the brush can't use some other fit. That the eye's light has one entry for each fiber is checked at run time, in each frame.

## What is only tested

Every rule in "How it behaves" is only tested, unless it's listed above. So are these jobs, on which the proved rules depend.

- The page turns a button or a drag into the right request, and passes it on. It shows up-to-date counts and captions, and draws everything, including the arbors and the specks.
- The rules lay down the scent and the marks, build and drain crowding, find the doodle's ink at a spot, and measure how far a cell is from a stroke. They also judge whether a stroke changed the sheet, split the landed fibers into In place and Elsewhere, and find the pairs for In order.

The maps are only tested too, mostly with one seed. Each experiment and each ready-made eye gives a known map at each Room, fiber for fiber. The figures below are for 5,000 fibers at Room 2, unless they say otherwise.

| What's tried | What happens |
|-|-|
| Untouched | Every fiber lands, over 99% are in place, and In order is 99% or more. At Room 1 the map spreads, and about 3,300 are in place. |
| Half removed | The map is squeezed, and In order is about 97%. About 150 wither, though there's space for 850 more. Without Avoid crowds, only half of the picture arrives, and about 2,200 wither. |
| Half removed, at other Rooms | At Room 1 the sheet fills up, and about 2,150 wither. Raising Room in mid-growth saves nearly all of those. At Room 3, about 1,500 are in place. |
| Scars | In a nerve of 1,000, most fibers that meet a wall get around it, and over a tenth land in front of it. |
| Whirlpool, Graft and Mirrored B | A nerve of 1,000 follows the altered gradients. With 5,000, In order is about 93% on Whirlpool. |
| No B | In a nerve of 1,000, fibers go the right distance, and pick a side by chance. With 5,000, In order is about 18%. |
| Any experiment at Room 1 or 3 | It still does what its caption says, to within a fifth of the map's radius. Half removed has its own caption at Room 1. |
| Half an eye | It fills its own half of the sheet, or the wrong half if that's all there is. |
| Turned, Doubled or a lesion | The picture is upside down, is folded or has a hole. A doubled eye loses about 400 fibers at Room 1. |
| Cuts | At most 300 wither after any one of four strokes, and at most 500 at a wide gap. A barrier in a cut stops them all, and an island in a missing half doesn't trap them. Two pieces in front of a wall both fill. |

The page's tests open it on a software GPU, and read its pixels and its text. They try thirteen windows from 320 to 1,280 wide, with a mouse and on a touch screen. In each, no words overlap, each control is inside its tray, and the picture is at least as large as layout.tests says. That's with the test browser's fonts. The page hasn't been tried on a real GPU or a real phone.

To check it all, run `stet prove --thorough` and then `stet test --thorough --scripts`, which takes about a quarter of an hour.

## How it behaves

### The growth

- **Grow** starts a new nerve, and reads **Regrow** while there are fibers. A growth ends within a minute.
- **Pause, Play and Fast** set the pace. Grow, an experiment or a ready-made eye ends a pause, and nothing else changes the pace.
- **Room** is 1, 2 or 3, and starts at 2. Only its own buttons change it, and they work in mid-growth too. After Regrow, every place has the new Room.
- **No map is passed off as another Room's.** The caption's notice shows just if the fibers on view did some of their growing at another Room, even when Undo has brought them back. A Room that was only chosen in a pause, or after the end, doesn't count.
- **In place** counts the fibers that landed within 3 of where their address belongs on an untouched sheet, so it can't tell a shifted map from a scrambled one. **In order** can. It takes every pair of landed fibers whose cells lie within 1 of each other, and shows the percentage, rounded down, whose places are within 4.5. With no such pair, it's a dash.

### The sheet

An experiment replaces the sheet with a ready-made one, which you can paint over. **Barrier** builds a wall, **Smear** drags the gradients, **Cut** takes a piece away, and **Heal** puts the tissue back.

- **A stroke changes the sheet** if it makes or takes away a landing place or a hexagon of barrier, or alters a place's chemicals. Any other stroke does nothing, so it keeps the fibers and the chosen experiment.
- **A tool acts on all that's inside its ring,** even across a wall. Apart from that, and from each growth's luck, nothing done behind a closed wall changes the map in front of it.
- **No fiber is born in a barrier, and none gets through a wall.**
- **A barrier that can't be seen turns no fiber aside.** Whatever blocks or repels a tip is drawn as a barrier, to within 2, even on the iris or at the world's edge. Heal takes away all of a barrier that's inside its ring, and any sliver beside it that's too thin to see. A healed cut leaves no edge to glow.
- **A cut takes away landing places, but only a barrier blocks the way.** The gradients carry on across a cut of any width between two parts of the sheet, unless a barrier shuts those off from each other. So a fiber can cross to its match, whether or not it has touched the sheet already. No fiber strays into a missing half.
- **Every fiber reaches some of what's left,** if no barrier is in the way. If the gradients are untouched and it isn't crowded, it lands on its match, provided that's left and is 1.5 or more from any edge.
- **Fibers whose match was cut away compete for what's left.** A tip gives up if it gets nowhere for a second in a cut, or on a crumb that's far from its match. It then follows the scent to the nearest main piece, and stays on that one. A fiber may wither while other places are free, if its chemicals hold it against a full edge.

### The eye

The slides are a fish, a cat, a grid, a spiral and a blank. A doodle replaces the slide, and a slide wipes the doodle.

- **A ready-made eye** replaces the cells. In **Half an eye**, the half that's farther from the brain is dead. **Turned** has had a half turn. In **Doubled**, each cell of the far half has the address and color of its mirror image in the near half.
- **Pen** doodles. **Lesion** kills the cells within 4, and **Revive** brings back those within 8, with the addresses that they had.
- **Turn** gives the eye a quarter turn, clockwise on the screen. Cells take their addresses, colors and lesions with them, as the iris does its colors. The slide and the doodle stay upright.
- **Turn, Lesion or Revive leaves no ready-made eye chosen,** unless the stroke changes no cell, and so does nothing.
- **A fiber sets out from where its cell lies,** and is traced there.
- **A dead cell** is gray and hatched. It's in no count and can't be traced, and a doodle over it shows once it's revived. With no cell alive, Grow is disabled, and an experiment only changes the sheet.

### The brush

- **Pointing at the eye or the sheet traces the fibers there** from end to end. On a touch screen, tap the sheet. While there are fibers, a tap or a press of Space that doesn't move only traces, unless it's with Pen on the eye.
- **A drag that begins on the eye uses the eye's tool,** and never alters the sheet. Any other drag uses the sheet's tool. While one finger drags, others on the picture are ignored.
- **A tap or a stroke acts on what's drawn under it,** whatever the window's shape.
- **With a keyboard,** press Tab until you reach the picture. The arrows move the brush, Shift makes them faster, and holding Space paints.

### Undo

**Undo**, Ctrl+Z or Cmd+Z takes back the latest step, and ends any drag first. The last ten steps are kept, and there's no redo. The caption comes back with the fibers, and an unfinished growth carries on from where it was.

- **A step** is one whole drag, click, tap or hold of Space that changes the sheet, the eye or the doodle. So is a slide, a ready-made eye, an experiment, Turn, Grow or Regrow. If one of those comes in the middle of a drag, as from a second finger, the rest of the drag is a new step.
- **Nothing else is a step.** That includes tracing, the growth that starts when the page opens, and a stroke or a slide that changes nothing. Undo leaves the chosen tools and Avoid crowds as they are.

### The window

The controls are grouped by eye, sheet and growth. A window that's at least 1,080 wide and over 500 high shows them all, and any other has a tab for each group. So each control is at most two taps away with no scrolling, and Grow and Undo are always in view. On a touch screen the buttons are taller and the picture is a little smaller, unless the window is under 360 high.

The caption explains an eye or an experiment in full, and sums them up if both the eye and the sheet have been changed. The world and the steps to undo outlast a resize or a lost GPU.

## Limits

- Nothing is saved in the browser, so a reload starts afresh.
- A finger can't open a tooltip.
- A step of Undo that holds a full-grown nerve takes about 25 MB, and one that holds a crowded nerve can take about 85 MB.
- A click of Pen on the iris blanks the slide, and draws nothing.
- A window under about 300 high scrolls.
- On a small touch screen, such as 320 by 568, the label Optic nerve runs over the eye and the sheet.

## The code

- site/src/rules has the world, which needs no GPU, and its tests. Start with lab.stet, which holds all of the world's state. Then read eye.stet, tissue.stet, wiring.stet and growth.stet, and after those senses.stet and tip.stet. locality.stet has the proofs that compare two worlds, and reversal.stet has those about Undo.
- site/src/draw has the shaders, which scene.stet puts together.
- site/src/app.stet and the files beside it are the page. The top of site/style.css lists its layouts.
- site/src/tests has the page's tests, in a file for each subject. The helpers that tests share are in a helpers.tests there, and in another in site/src/rules.

The page uses Stet's look, icons, tabs, tooltips and shortcuts, though the brush reads its own keys, since it needs one that's held. It leaves out these parts.

- It needs neither extra/zoomable nor extra/gestures, since the whole world is always in view and a drag is a brush stroke.
- extra/undo swaps one whole value and keeps a redo, but a step here restores either what the eye is shown or all the rest.
- A popover from widgets/menus would cover the picture, and hide what's chosen.
