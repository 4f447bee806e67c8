# Inside a Charging Battery

A slice through a simplified lithium battery, drawn in the browser by WebGPU. Lithium leaves the cathode, streams through liquid pores and seeps into grains of graphite, which turn from gray through blue and red to gold as they fill. A second on the page is a minute in the battery.

The gauge only feels the grains' skins. Rush, and it runs ahead of the true charge, the charger has to slow down, and silver whiskers of metal grow on the front grains, up to a limit. Rest, and the gold fades inward while the gauge slips back. Drain before the whiskers have soaked in, and they leave a crust of dead lithium that wears the battery out.

    stet run    # serves it at http://127.0.0.1:8080

- **Watch.** A demo rushes, rests, fills and drains one electrode after another, and a caption says what's happening.
- **Drag the charging rate,** from a hard drain to 8C. That takes over from the demo. On a touch screen, a tap or a sideways drag sets it. A swipe that scrolls the page leaves it alone, so the demo, a pit stop or a wear test carries on. The brush's size works the same way.
- **Flip "A cold day",** under the charging rate, and see why a battery mustn't be rushed in winter.
- **Draw** grains (G) and channels (C), even in mid charge, on any of six electrodes. Ctrl+Z undoes a stroke or a choice of electrode, up to 30 steps back. Point at a cell to see how full it is. With no mouse, tab to the picture, move the brush with the arrow keys and hold Space to draw.
- **Try the ten-minute pit stop:** store all that you can before time runs out or metal plates. The gold medal is meant for an electrode of your own.
- **Run the wear test** on different electrodes and at different rates, and compare what each stores with the Health that it costs.

## Drawing

**A stroke takes nothing from a cell that's graphite both before and after it:** not its lithium, its metal or its dead lithium. That goes from press to release, at any speed, and the battery runs on meanwhile.

**A new grain's pore opens at the release.** The grain shows as it's drawn, and joins the battery at once. Where its pore will cut through older graphite, the picture is dark until the release, and the battery still has that graphite. A new battery that starts in the middle of a stroke has the pore that's been drawn so far.

**Drawing doesn't count as the gauge's slip.** In a rest, a stroke or Undo that changes any cell starts the count and the bar's hatching afresh, from where the gauge then stands. One that changes no cell leaves them alone.

## Wear

**Dead lithium.** In a drain, a cell of skin gives up its metal before any lithium in its graphite. For each unit of metal that it gives its pore, one more, if any is left, snaps off and is dead. So metal that soaks in first is saved. Dead lithium stays on its cell, as a dull brown crust, and is the ledger's fifth figure. It doesn't slow a surface, or count toward the gauge, Really inside or the limit of metal. A caption says why while lithium is dying, and the skins aren't called empty while there's metal on them. Metal that a stroke has sealed in can't be drained, so it doesn't die.

**Health** is 100% less dead lithium's share of what the graphite could hold, as it's drawn now. It's rounded to one decimal, is never under 0, and is 100 with no graphite. The lost part is marked on Really inside's bar.

**The battery is full** when graphite, metal and dead lithium together reach what the graphite could hold. The tick that crosses may finish. A charging tick that begins full moves lithium as a rest would. The caption then says that it's full, and blames dead lithium if Health shows under 100. Graphite alone only ever comes close to full, so with no metal or dead lithium a long charge ends at "Nearly full".

**What clears it.** Empty leaves dead lithium where it is. Erasing a cell sends its dead lithium to the cathode, and Undo doesn't bring that back. New battery is Empty that clears dead lithium too. A change of electrode, a pit stop and a wear test each start with a new battery.

**The wear test** takes over from whatever is running, and runs five cycles. Each empties the battery, charges for ten minutes, and drains at 4C for three. It charges at the rate that the dial had at Start. If that wasn't a charge, it takes the rate of the last wear test that was started, even one that was called off, and only the first gets 6C. It wins no medal, and ends at rest with the battery still worn.

- Its chart plots Health at the start and after each cycle, for the running test and the last three that finished.
- A finished line is labeled with its electrode, its rate, the whole millions in the graphite after its last charge, and its final Health, and says "cold" if it ran in the cold. The electrode is "Your own" unless just the same cells are graphite as in a ready-made one.
- Choosing a rate or an electrode, drawing, Undo, Empty, New battery, the demo, a pit stop or flipping "A cold day" calls a test off, and its line goes. Drawing, Undo, Empty, New battery, an electrode and that switch leave the dial where the test had it. Ctrl+Z with nothing to undo does nothing.

The meter reads "A trickle" for a current under 0.05C, either way, that isn't zero.

## A drain

**A drain never runs more than 0.05C over the dial's rate,** in either weather. A tick that would go that far over is cut back to the rate, and the fuller grains all give less, in proportion.

**"The skins are empty"** only comes up when the charger is drawing all that it can and the gauge shows 15% or under. Above that, it's "Running a lamp". A drain with no lithium in the graphite and no metal says "The battery is empty".

## A cold day

**In the cold, a surface can take only half as much from its pore:** a thirty-second of its remaining room in a tick, rounded down, instead of a sixteenth. The charger has no thermometer and presses just as hard, so a rush plates sooner and far more. Nothing else slows: not the liquid, the seeping, the soaking in of metal, or what a skin gives up.

**Even in the cold, only a charge plates.** In a rest, in a drain, in a full battery and at the limit of metal, a surface is sent no more than its thirty-second, and any more stays in its pore. A rest still keeps its charge, so there the fuller grains give up just what the emptier ones took. In a drain they give less if they have to, to keep to its rate.

**The switch** starts off, and acts from the next tick. Only the user flips it, so it outlasts Empty, New battery, a change of electrode, the demo, a pit stop and a wear test. Flipping it leaves the dial alone. The demo and a pit stop carry on, and a wear test is called off. A cold pit stop competes for the same medals.

Where the caption would be "Metal is plating", it's "The cold is plating metal". The picture's edges are frosty while the switch is on, and the frost comes and goes in half a second.

## The rules

The battery moves in *ticks*, each a second of its own time. A *command* is anything that the user asks for, such as a stroke, a rate or a button.

These are **proved**, for every shape of electrode and every rate, warm or cold:

1. **The count of lithium units never changes.** The cathode, the liquid, the graphite, the metal on it and the dead lithium always hold 1,500,000,000 between them, through drawing and erasing too. The ledger's five figures always add up to that, and each is right as soon as a command has changed the battery.
2. **No cell of graphite holds more than its capacity** of 100,000 units, and no amount is ever negative. Metal and dead lithium lie on top of a cell, and are counted separately.
3. **Metal only plates when lithium arrives faster than a surface can take it.** A surface can take a sixteenth of its remaining room in a tick, or a thirty-second in the cold. It takes all that it can of what its pore sends it, and exactly the rest plates. Nothing else in a tick makes metal.
4. **Resting, draining and drawing never plate any metal,** in free play, the demo, a pit stop or a wear test. Nor does any other command. The tick that ends a pit stop may plate, since it runs at the stop's rate before the dial turns to rest.
5. **A resting battery neither gains nor loses charge.** No tick of a rest changes Graphite plus Plated metal by even one unit, and the ledger is given the true sum after each. Liquid and Cathode may still trade as the liquid settles. Choosing a rate moves no lithium, and the demo never changes the electrode in a rest. Drawing can change the sum. Empty, New battery, choosing an electrode or starting a pit stop or a wear test makes it zero.
6. **Moving the lithium in a tick never panics or hangs,** and nor does fitting the battery to a drawing.
7. **Metal only plates on skin, and its lithium comes from an open pore that touches that cell.** Cells touch if they share a side. A pore is open just when a path of touching liquid joins it to the cathode, and skin is just the graphite that touches an open pore. No tick changes what a sealed pore holds. Metal that's already there can outlast its skin, if a stroke seals it in.
8. **Drawing only affects the cells that it changes,** and the cathode. After a stroke or Undo, the battery has the drawing's shape. In each frame, new graphite is empty, and every cell whose material stayed the same keeps what it held. No stroke erases a cell in one frame and draws it again in a later one. So however it's drawn, it takes nothing from a cell that's graphite both before and after it.
9. **Plating stops at a limit,** which is 15% of what the graphite could hold, as it's drawn now. No tick that begins with the metal at or over the limit plates any more, on any cell. The tick that crosses it may finish, and erasing graphite may leave the metal over it.
10. **Lithium dies only in a drain, from a skin's metal.** There a cell gives its pore metal first, and nothing from its graphite while any metal is left. For each unit of metal that it gives, exactly one more dies, if any is left. No tick revives or moves dead lithium, even as a wear test empties the battery.
11. **Only erasing or a new battery clears dead lithium.** There's none after New battery, a choice of electrode, the start of a pit stop or a wear test, or the demo's move to its next electrode. After any other command, each cell that's still graphite has just the dead lithium that it had.
12. **A full battery takes no more.** No tick that begins full raises the sum of graphite, metal and dead lithium, at any rate. A charging tick that begins full leaves the battery just as a rest would.
13. **Only a pit stop changes the best score,** so a wear test wins no medal.
14. **In the cold, no surface takes more from its pore in a tick than a thirty-second of its room,** at any rate, not counting what plates on it. The seeping, the soaking in and the liquid's flow are the same in either weather.
15. **Flipping the switch moves no lithium,** and leaves the dial alone. The demo and a pit stop carry on. A wear test is called off, so none runs in both weathers. Every tick runs in the weather that was last chosen, and only the switch changes it.
16. **No drain runs more than 0.05C over its rate.** That holds for each tick, both of what the graphite, the metal and the dead lithium lose between them, and of the record that the meter is worked out from.
17. **The readings only say that the skins are empty with the gauge at 15% or under,** and with some lithium in the graphite or as metal. The caption's pace, which can keep that up for a second longer, is only tested.

The proofs have these limits:

- **New metal starts to soak in during the tick in which it plates.** So a cell can gain a little more than its sixteenth or thirty-second in a tick, with no metal left to show for it. The ledger, the caption and the pit stop only see metal that's left at the end of a tick.
- **The demo and the wear test restart the battery between ticks,** with the next electrode or by emptying it. Either refills sealed pores too. The rules about a tick hold from the restarted battery. When the restarts come is only tested.
- **Rule 8 is claimed a frame at a time,** from the graphite that a stroke found at its press. Whole strokes are tested too. Lithium still seeps and flows while one is drawn, and Empty or a new battery in the middle of one does what it always does.
- **They don't cover the page:** how clicks and keys become commands, how the figures are copied to the panels, or what's drawn.
- **Outside rule 6, a panic isn't ruled out,** as in making a stroke or running the demo. Indexes and arithmetic that the compiler couldn't prove safe are **checked at run time**, and the rules say nothing about a call that panics.
- **They don't say that any lithium moves,** or that it goes the way that the dial asks, and they only give limits on how much.

These are only **tested**:

- Lithium has a route between every two open pores that touch, between every two cells of graphite that touch, and from the cathode to every pore beside it.
- The battery charges at the rate that's asked for until its skins fill. A rush fills the skins first and plates near the separator, and 1C fills the mixed grains without plating. The liquid settles after abuse.
- At the limit of metal, each surface is still sent all that it can take, so the graphite goes on filling and the cathode doesn't run dry. Below it, the limit changes no figure, so metal plates again once some has soaked in or more graphite is drawn. The caption says that the charger has cut back from the first cut until it no longer presses hard enough to plate, or the metal is 0.1% under the limit.
- In a rest, gold fades inward, metal soaks in, and fuller grains pass lithium to emptier ones through the open pores. The gauge falls after a charge, and rebounds after a drain.
- While it has never been cold, the figures with no drawing are just what they were before there was a switch. A test compares checksums of a long run on each electrode that has graphite, and pins its captions too.
- In a cold charge below the limit of metal, each surface is sent just what it would be in the warm, and a slab drains just as it would. The cold's figures for a gentle charge, a rush, a pit stop and a wear test are tested too.
- Dead lithium doesn't change what a charge stores. A full battery drains at the rate that's asked for, and then takes charge again.
- Health's formula is proved, but that it's given the right figures is only tested. So are the wear test's schedule, that it remembers the last one's rate, what else calls it off, its chart and its labels.
- The slip at rest is measured from the moment that the current stopped or drawing last changed a cell, and a rest's caption goes by the way that the gauge is moving.
- Left alone, a caption stays up until a second after it was last true. It doesn't wait when metal plates, or after a new rate, a flip of the weather, a stroke or an emptied battery.
- Captions don't take turns. Once one says that the gauge is still wrong, the gauge only counts as moving again at a tenth of a point a second. One that climbs that fast while metal soaks in isn't called still. A caption can come back if the battery really changes, as when the last metal soaks in and the gauge drops.
- The shapes that strokes make, by pointer or by keyboard, undo, the demo's schedule, the pit stop, the other captions, the charts and the figures on the page.
- All of the brush's label is in the window, wherever the pointer or the keyboard puts the brush. The arrow keys scroll the picture into sight.
- A finger that scrolls the page sets neither slider, and a tap or a sideways drag does. That's been tried only with Chromium's emulated touch.
- At 1280 by 800, the picture, both charges, Health, the rate, the cold day's switch, the caption and the wear test's chart are in sight together. At 360 wide, nothing scrolls sideways.
- The picture. Tests open it on a software GPU, and look for each color of graphite, open and sealed pores, ions, whiskers, crust, frost, the separator, the cathode's beads, the foils and the wire's electrons. It hasn't been run on a real GPU.

## What's simplified

The numbers are chosen to be seen, and aren't measurements. The cathode is one well-mixed store, and the liquid holds far more lithium than a real one. Every grain counts as wired to the copper. Plated metal that isn't drained all soaks back in once there's room. Neither metal nor crust ever blocks a pore or shorts the battery. Dead lithium counts against what the battery can hold, as if the cathode had none to spare. The cold only slows the surfaces, though it slows a real battery's liquid and graphite too. The charger cuts back when the metal reaches 15% of what the graphite could hold, though a real charger can't see the metal. The ions, the whiskers and the crust follow the real flows, metal and dead lithium, but are only for show.

Erasing graphite sends its lithium back to the cathode, and new graphite starts empty, so Undo brings back a shape but not its charge. Choosing an electrode starts a new battery, even if that's then undone. Drawings, scores and the wear test's lines last until the page is reloaded.

## The code

It's all in site/src. Start with battery.stet, which runs one tick: charger.stet decides how hard to press, shares.stet keeps a rest's trades exact, transport.stet spreads the lithium along the routes in network.stet, and every unit moves through stock.stet. surfaces.stet and proofs/ are only for the proofs. lab.stet adds the drawing, the demo, the pit stop and the wear test, caption.stet paces the caption, and session.stet runs it all. picture/ has the shaders, and panels/ has the rest of the page.

Rules 1 and 2 are claims on the types in stock.stet and lab.stet, and which pores are open and which cells are skin are claims on the type in network.stet, so those also cover code that's added later. The other rules are claims on the functions in battery.stet, in the words of surfaces.stet, on `Easel.follow` and `Readings.situation`, and on `Lab.tick` and `Lab.obey`. The last two are the only calls by which session.stet changes its lab, and a third would need claims of its own.

The page uses Stet's look, icons, menus, tooltips, floating panel, shortcuts and undo. It leaves out extra/data_table, since the ledger is the key to a bar and has nothing to sort or filter, and extra/zoomable, since dragging on the picture draws.
