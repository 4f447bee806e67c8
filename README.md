# Inside a Charging Battery

This is a web page for students who wonder why fast charging slows down. It shows a slice through a simplified battery. Lithium leaves the cathode, streams through liquid pores and seeps into grains of graphite, which turn from gray through blue and red to gold as they fill. You can draw your own grains and channels, and then charge, rest, drain and wear out what you drew.

## Start it

Run this in the project's folder, and open http://127.0.0.1:8080 in a browser that has WebGPU.

    stet run

A demo rushes, rests, fills and drains one electrode after another until you set the charging rate. A caption says what's happening. A second on the page is a minute in the battery.

### An example

1. Press **Rush**, and then choose **Mixed grains** from **Electrodes**, which starts a new battery.
2. Wait 8 seconds. The gauge says 93%, but Really inside says only 59%. The caption is "Metal is plating".
3. Press **Rest**, and wait 10 seconds. The gauge says 68%, with "▼ 25 at rest", and Really inside says 60%.

By hand, each figure may be a point off. Nothing leaked. The gauge only feels the grains' skins, which the rush filled first, and in the rest their gold faded inward.

### The controls

The dial runs from a 4C drain to an 8C charge, where 1C would fill the graphite in an hour. You can draw grains (G) and channels (C) on any of six electrodes, even in mid charge, and point at a cell to see how full it is. With no mouse, tab to the picture, move the brush with the arrow keys and hold Space to draw.

## The rules

The battery is a grid of *cells*, each of graphite or liquid, and it moves in *ticks*, each a second of its own time. A *command* is anything that the user asks for, such as a stroke, a rate or a button.

A rule that's **proved** holds for every shape of electrode and every rate, warm or cold, within [the proofs' limits](#the-proofs-limits). A rule that's **only tested** has been tried on chosen or random cases.

### Where the lithium is

These are proved:

- The cathode, the liquid, the graphite, the metal on it and the dead lithium always hold 1,500,000,000 units between them. The ledger's five figures add up to that, and each is right as soon as a command has changed the battery.
- No cell of graphite holds more than 100,000 units, and no amount is ever negative. Metal and dead lithium lie on top of a cell, and are counted separately.
- Cells touch if they share a side. A pore is *open* just when a path of touching liquid joins it to the cathode, and *skin* is just the graphite that touches an open pore. No tick changes what a sealed pore holds.
- Moving the lithium in a tick never panics or hangs, and nor does fitting the battery to a drawing.

These are only tested:

- Lithium has a route between every two open pores that touch, between every two cells of graphite that touch, and from the cathode to every pore beside it. The liquid settles after abuse.
- A long, warm run on each electrode that has graphite gives the same figures and captions every time, which a test holds as checksums.

### Charging and plating

These are proved:

- In a tick, a cell of skin can take a sixteenth of its remaining room, or a thirty-second in the cold, rounded down. It takes all that it can of what an open pore beside it sends, and exactly the rest plates as metal. Nothing else makes metal, so no command does. Metal can outlast its skin, if a stroke seals it in.
- Only a charge plates, whoever is driving. In a rest, in a drain, in a full battery and at the limit of metal, a surface is sent no more than it can take, and any more stays in its pore. The tick that ends a pit stop may plate, since it runs before the dial turns to rest.
- The limit of metal is 15% of what the graphite could hold, as it's drawn now. No tick that begins at or over it plates any more. The tick that crosses it may finish, and erasing graphite may leave the metal over it.
- The battery is *full* when graphite, metal and dead lithium together reach what the graphite could hold. The tick that crosses may finish. No tick that begins full raises that sum, and a charging one leaves the battery just as a rest would.

These are only tested:

- The battery charges at the rate that's asked for until its skins fill. A rush fills the skins first and plates near the separator, and in the warm 1C fills Mixed grains without plating.
- At the limit of metal, each surface is still sent all that it can take, so the graphite goes on filling and the cathode doesn't run dry. Below it, the limit changes no figure, so metal plates again once some has soaked in or more graphite is drawn.
- A full battery drains at the rate that's asked for, and then takes charge again.

### Resting and draining

These are proved:

- No tick of a rest changes Graphite plus Plated metal by even one unit, and the ledger is given the true sum after each. Liquid and Cathode may still trade as the liquid settles. Choosing a rate moves no lithium, and the demo never changes the electrode in a rest.
- No tick of a drain runs more than 0.05C over the dial's rate. That holds both of what the graphite, the metal and the dead lithium lose between them, and of the record that the meter is worked out from.

These are only tested:

- In a rest, gold fades inward, metal soaks in, and fuller grains pass lithium to emptier ones through the open pores. The gauge falls after a charge, and rebounds after a drain.
- The slip at rest and the bar's hatching count from the moment that the current stopped, or that a stroke or Undo last changed a cell.
- A drain that would run 0.05C over is cut back to its rate, and the fuller grains all give less, in proportion.

### Dead lithium and Health

These are proved:

- Lithium dies only in a drain. There a cell of skin gives its pore all of its metal before anything from its graphite, and for each unit of metal that it gives, one more dies, if any is left. So metal that has soaked in, or that a stroke has sealed in, doesn't die.
- Dead lithium stays on its cell, even through Empty and a wear test's cycles. Only erasing the cell or starting a new battery clears it.
- Empty leaves no lithium in the graphite, and no metal. A new battery has no dead lithium either. New battery, a choice of electrode, a pit stop, a wear test and the demo's next electrode each start one.
- Health is 100% less dead lithium's share of what the graphite could hold. It's rounded to one decimal, is never under 0, and is 100% with no graphite.

These are only tested:

- Health is given the right figures, for the graphite as it's drawn now, and the lost part is marked on Really inside's bar.
- Dead lithium doesn't slow a surface, so it doesn't change what a charge stores until the battery is full. It doesn't count toward the gauge, Really inside or the limit of metal.

### A cold day

These are proved:

- The seeping, the soaking in of metal and the liquid's flow are the same in either weather.
- Only the switch changes the weather, and it acts from the next tick. Flipping it moves no lithium and leaves the dial alone. The demo and a pit stop carry on, but a wear test is called off, so none runs in both weathers.

These are only tested:

- The switch starts off. The picture's edges are frosty while it's on, and the frost comes and goes in half a second.
- The charger has no thermometer. Below the limit of metal, it sends each surface just what it would in the warm, so a rush plates sooner and far more. The cold doesn't slow what a skin gives up.

### Drawing

These are proved:

- Drawing only affects the cells that it changes, and the cathode. After a stroke or Undo, the battery has the drawing's shape. New graphite is empty, so Undo brings back neither charge nor dead lithium.
- No stroke erases a cell and then draws it again. So from press to release, at any speed, it takes no lithium, metal or dead lithium from a cell that's graphite both before and after it.

These are only tested:

- A grain shows as it's drawn, and joins the battery at once, but the gap around it is cut at the release. Until then the picture is dark where the gap will be, and the battery still has the older graphite there. A new battery that starts in mid stroke has the gap that's been drawn so far.
- Erasing a cell sends its lithium, its metal and its dead lithium to the cathode.
- Undo, or Ctrl+Z, takes back a stroke or a choice of electrode, up to 30 steps. With nothing to undo, it does nothing.
- The keyboard makes the same strokes as the pointer. A right click or a second finger draws nothing.

### The pit stop and the wear test

It's proved that only a pit stop changes the best score, so a wear test wins no medal. These are only tested:

- In a pit stop, you store all that you can before ten minutes run out or metal plates. Bronze takes 320 million units, Silver 400 and Gold 520, in either weather. Gold is meant for an electrode of your own.
- A wear test takes over from whatever is running, and runs five cycles. Each empties the battery, charges for ten minutes, and drains at 4C for three. It ends at rest, with the battery still worn.
- It charges at the rate that the dial had at Start. If that wasn't a charge, it takes the rate of the last wear test that was started, even one that was called off, and only the first gets 6C.
- Its chart plots Health at the start and after each cycle, for the running test and the last three that finished. A finished line is labeled with its electrode, its rate, the whole millions in the graphite after its last charge, and its final Health, and says "cold" if it ran in the cold. The electrode is "Your own" unless just the same cells are graphite as in a ready-made one.
- Choosing a rate, the demo or a pit stop calls a wear test off. So do drawing, Undo, Empty, New battery and choosing an electrode, which leave the dial where the test had it. A test that's called off loses its line.

### The caption and the meter

It's proved that the readings only say "The skins are empty" with the gauge at 15% or under, and with some lithium in the graphite or as metal. These are only tested:

- That caption also needs the charger to be drawing all that it can, and the skins to have no metal. Otherwise a drain says "Running a lamp", or "Lithium is dying" while it is, or "The battery is empty" with no lithium in the graphite and no metal.
- A charge that plates says "Metal is plating", or "The cold is plating metal" on a cold day. The caption says that the charger has cut back from the first cut at the limit until it no longer presses hard enough to plate, or the metal is 0.1% under the limit.
- A charge of a full battery says that it's full, and blames dead lithium if Health shows under 100%. Graphite alone only comes close to full, so with no metal or dead lithium a long charge ends at "Nearly full".
- A rest's caption goes by the way that the gauge is moving. Once it says that the gauge is still wrong, the gauge only counts as moving again at a tenth of a point a second. One that climbs that fast while metal soaks in isn't called still.
- A caption stays up until a second after it was last true. It doesn't wait when metal plates, or after a new rate, a flip of the weather, a stroke or an emptied battery.
- Captions don't take turns, though one can come back if the battery really changes, as when the last metal soaks in and the gauge drops.
- The meter reads "A trickle" for a current under 0.05C, either way, that isn't zero.

### The page

These are only tested, as are the demo's schedule, the other captions, the charts and the figures on the page:

- On a touch screen, a tap or a sideways drag sets the rate or the brush's size. A swipe that scrolls the page sets neither, so the demo, a pit stop or a wear test carries on. That's been tried only with Chromium's emulated touch.
- All of the brush's label is in the window, wherever the brush is. The arrow keys scroll the picture into sight.
- At 1280 by 800, the picture, both charges, Health, the rate, the cold day's switch, the caption and the wear test's chart are in sight together. At 360 wide, nothing scrolls sideways.
- The picture shows each color of graphite, open and sealed pores, ions, silver whiskers of metal, a brown crust of dead lithium, the separator, the cathode's beads, the foils and the wire's electrons. It has been run only on a software GPU.

## The proofs' limits

- They don't say that any lithium moves, or that it goes the way that the dial asks. They only give limits on how much.
- They don't cover the page: how clicks and keys become commands, how the figures are copied to the panels, how long a caption stays up, or what's drawn.
- New metal starts to soak in during the tick in which it plates. So a cell can gain a little more than its sixteenth or thirty-second, with no metal left to show for it. The ledger, the caption and the pit stop only see metal that's left at the end of a tick.
- The demo and the wear test restart the battery between ticks, which refills sealed pores too. The rules about a tick hold from the restarted battery, and when the restarts come is only tested.
- The rules of drawing are proved a frame at a time, from the graphite that was there at the press, and whole strokes are tested. Lithium still seeps and flows during a stroke, and Empty or a new battery in the middle of one still empties it.
- Outside moving the lithium and fitting the battery to a drawing, a panic isn't ruled out, as in making a stroke or running the demo. Indexes and arithmetic that the compiler couldn't prove safe are checked at run time, and the rules say nothing about a call that panics.

## What's simplified

The numbers are chosen to be seen, and aren't measurements. The cathode is one well-mixed store, and the liquid holds far more lithium than a real one. Every grain counts as wired to the copper. Plated metal that isn't drained all soaks back in once there's room. Neither metal nor crust ever blocks a pore or shorts the battery. Dead lithium counts against what the battery can hold, as if the cathode had none to spare. A real battery's liquid and graphite are slower in the cold too, and a real charger can't see the metal. The ions, the whiskers and the crust follow the real flows, metal and dead lithium, but are only for show.

Choosing an electrode loses the charge, even if that's then undone. Drawings, scores and the wear test's lines last until the page is reloaded.

## The code

It's all in site/src, in the Stet language. Start with `Battery.tick` in battery.stet.

| Files | What they do |
|-|-|
| battery.stet | It runs one tick. |
| charger.stet, trades.stet, transport.stet | They are a tick's steps: how hard to press, what crosses the grains' surfaces, and how it spreads. |
| stock.stet, tally.stet, network.stet | They hold every unit of lithium, add it up, and find its routes. |
| lab.stet, commands.stet | They run the battery, and obey the user. The demo, the pit stop and the wear test are in tour.stet, pit_stop.stet and wear_test.stet. |
| easel.stet, sketch.stet, designs.stet | They have the strokes and Undo, the drawing, and the ready-made electrodes. |
| instruments.stet, readings.stet, caption.stet | They decide when to read the battery, what the figures mean, and which caption is up. |
| session.stet, app.stet, panels/, picture/ | They run the lab in the browser, and draw the page and the picture. |
| surfaces.stet, proofs/ | They are only for the proofs. |

The count of units, a cell's capacity, and which pores are open and which cells are skin are claims on types, so they also cover code that's added later. Most other rules are claims on `Battery.tick`, `Easel.follow`, `Lab.tick` and `Lab.obey`. The last two are the only calls by which session.stet changes its lab, and a third would need claims of its own. Spec functions and the tests' slow models may look like copies of the code, but they check it, so keep them apart from it.

Each .tests file is named for its subject, and those that open the page are in page_tests/. Each of the two groups shares a helpers.tests. Run `stet prove` for the proofs, and `stet test` for the tests, which need Chromium and take about ten minutes.

The page uses Stet's look, icons, menus, tooltips, floating panel, shortcuts and undo. It leaves out extra/data_table, since the ledger is the key to a bar and has nothing to sort or filter, and extra/zoomable, since dragging on the picture draws.
