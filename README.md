# Nerves Find Their Places

Five thousand nerve fibers grow from an eye to a sheet of brain. Each carries a chemical address from its spot in the eye, shown as its color, and follows two gradients in search of the same mix. What the eye sees appears on the sheet as they connect, first as a blur and then sharply, through whatever wiring resulted. That takes about forty seconds.

    stet run    # serves it at http://127.0.0.1:8080, for a browser that has WebGPU

- **Draw on the eye,** or show it a fish, a cat, a grid or a spiral.
- **Point** at the eye or the sheet to trace the fibers there from end to end.
- **Paint the sheet:** build barriers, smear the gradients, cut pieces away, or heal it. That clears the fibers, and **Grow** starts a new nerve.
- **Try an experiment,** and paint over it if you like. With half the sheet removed, crowding alone squeezes the whole picture onto the rest. Turn off **Avoid crowds** and regrow, and only half of it arrives.

It's a toy, loosely based on the map from the retina to the tectum in fish and frogs. The real map is inverted, and this one is kept upright so that the two pictures are easy to compare.

## The rules

These are **proved**, however the tissue has been painted:

- **Each fiber connects at most once.** Within one growth, a connection is never moved or broken. A fiber has one only if it has landed, and it's in the cell where its tip is.
- **No landing place exceeds its capacity.** Each cell of the sheet takes two fibers. A cell that's cut away or under a barrier takes none.
- **A tip senses only what's near it.** Two worlds that have the same tissue and crowding in the three rows and columns of cells around a tip feel the same to it. In a step, it moves no farther than the next cell, and never into a barrier's.
- **The picture is carried by real connections.** The light at a landing place is exactly the sum of the light on the fibers that are connected there, rightly or wrongly. A place with none is dark.

That a tip *steers* only by what it senses isn't a claim. It follows from `Tip.advance` being given nothing else but the Avoid crowds switch. Crowding is a pressure that seeps from cell to cell, so a distant crush is felt once it has spread. Off the sheet, a tip follows a third chemical, which marks the nerve's route.

These are **only tested:**

- On an untouched sheet every fiber lands, and over 99% land within three cells of their proper spots. Half a sheet gets a squeezed map, a turned graft a turned one, and a mirrored gradient shares the fibers between its halves. Each of these is tried with one seed.
- Growth ends within a minute. A tip that finds no room withers, and carries nothing.
- The tools, the slides, the counts and the spread of crowding.
- All that's drawn, including the step from a landing place's light to pixels. Each connection spreads that light over a small arbor, which narrows with age. The page's tests open it on a software GPU, and read its pixels and text. It hasn't been tried on a real GPU.

To check it all, run `stet prove --thorough` and `stet test --thorough --scripts`.

## The code

- site/src/rules has the world, which needs no GPU. Start with wiring.stet and growth.stet, and then senses.stet and tip.stet.
- site/src/draw has the shaders, which scene.stet puts together.
- site/src/app.stet and the files beside it are the page.

The page uses Stet's look, icons and tooltips. It leaves out extra/zoomable and extra/gestures, since the whole world is always in view and a drag is a brush stroke, and widgets/shortcuts, since every command is one button that's always on the page.
