# Reviews

## 2027-01-09, at 9c82e80

**No bug found.**

What I tried:

- **The built page in Chromium.** The cold day's pit stops and wear tests gave the ticket's figures. The ledger added up, and a cold rest kept its charge to the unit, before and after a stroke. I tried the shortcuts after using other controls, letting go of a stroke outside the picture, both mouse buttons at once, 35 strokes and then Undo, replacing a drawing and getting it back, and nine window sizes from 320 to 1920 wide. I saw the picture on a software GPU only.
- **320 random games** of 14 moves each, with strokes, Undo, Empty, rates and flips, watching for a panic, a dry cathode, a current in the wrong direction or over its rate, and a caption that the figures contradict. All that they found is listed below.
- **Long charges, rests and drains** on the ready-made electrodes, warm and cold, through the limit of metal and on to a full battery. No caption flickered, and the liquid stayed steady behind a narrow neck.

For the owner to decide:

1. **A cold drain can run at several times its rate.** Charge Fine powder at Gentle for 60 seconds in the warm, flip the switch on, set a drain of 0.5C, and draw a grain across the picture. The meter reads "2.0C flowing out", and takes about a second to come back to 0.5C. In the warm it holds its rate. README.md allows this, but a student could conclude that the cold speeds up a drain.
2. **The very first metal is never seen,** since a little can plate and soak in within one tick. In a cold pit stop on Mixed grains at 3C, a surface is first sent more than its thirty-second at 9:23, but the ledger shows no metal until the stop ends at 9:35. Meanwhile those cells keep up to 39 units a tick more than a thirty-second. The ticket's case 4 asks for 9:35, so this may well be wanted.
3. **A reload loses the drawing, with no warning.** And choosing an electrode by mistake loses the charge, since Undo brings back only the shape. README.md says both, but the page doesn't.

Seen, and too slight to call bugs:

- A stroke in a rest counts as the gauge's slip. On Mixed grains, walling off the separator turned "▼ 11 at rest" into "▼ 25 at rest".
- Charge Solid slab at 0.5C for a second, and press Drain. The caption says "The skins are empty" while the gauge is at 65%. The gauge is down to 10% half a second later.
- Twice, just after a stroke or an Undo in a charge, a reading showed the current flowing out. In the one that I followed, that lasted one tick.

## 2027-01-09, a second review, at 392dbd5

**One bug: a dragged grain wipes cells that are graphite both before and after the stroke, and how many depends on how fast it's drawn.**

- **Input.** Choose Solid slab, charge at 8C for 60 seconds, press Drain for 4 or 5, and press Rest. Health is 92.5%, with about 71,334,000 dead. With Grain at size 3, draw one stroke down the slab's face, just inside it. By keyboard: tab to the picture, press Shift+Right 7 times and Shift+Up 5 times, hold Space, and press Down 79 times. For the quick stroke, press Shift+Down 10 times instead.
- **The right answer.** The face under the stroke is still graphite, so it keeps its charge and nearly all the dead lithium stays, at any speed. README.md's rule 8 says that after a stroke "every cell whose material stayed the same keeps what it held". Rule 11 says that "each cell that's still graphite has just the dead lithium that it had". Both are called proved, but their claims cover one frame's commands, and a stroke takes many frames.
- **What it did,** in the built page. Undo brought none of it back.

  | Stroke | Graphite | Dead lithium | Health |
  |-|-|-|-|
  | Before | 57,748,828 | 71,333,889 | 92.5% |
  | Slow | 25,737,512 | 4,458,331 | 99.5% |
  | Quick | 38,412,982 | 48,150,530 | 94.8% |

  The mouse does the same, with 99.4% for a slow drag and 93.6% for a flick. In `Lab`, one such stroke sent in 1, 10 or 79 moves ends in just the same shape, and wipes 19, 220 or 600 cells that are still graphite.
- **It needs no wear.** Charge Mixed grains at Gentle for 60 seconds, rest, and drag a grain across the middle. Cells that are still graphite lose 10 million units if it takes 6 frames, and 65 million if it takes 48. The owner might want a new grain to start empty all through, but it doesn't do that either: a quick one keeps patches of gold.

What else I tried, where the first review didn't look:

- **Twelve drawn electrodes,** such as a winding channel, a cavity, a ring, a wall and a single speck, each charged at 1C and 6C and then rested, drained or topped up. No current ran the wrong way or over its rate.
- **Long runs.** An hour of the demo in `Lab`, on each of Mixed grains, Solid slab and cold Boulders, never ran the cathode dry. In five minutes of drawing the picture, Chromium's memory stayed about level. A wear test took 65 seconds by a real clock, and gave its ticket's figures.
- **The built page,** with two fingers, a canceled touch, double clicks on the switches, the menu and slider by keyboard, a hidden tab, a window of one pixel, a destroyed GPU device and a crashed GPU process. It carried on each time. The GPU was a software one, and the touch screen was emulated.
- **Pit stops** at every rate on the five ready-made electrodes with graphite, and turning the rate down just ahead of the metal. The best was 481, so I found no gold without drawing.

For the owner to decide:

1. **"All is still" can come up while the grains are far from even.** It says "Skins and cores have evened out" when the two percentages are close. On Fine powder, Rush for 8 seconds, Drain for 2 and Rest: it's up after a second and a half, with cells from 16% to 73% full. After a grain is drawn across a charged comb, it's up with cells from 0% to 93%.
2. **On a phone, a scroll that starts on the rate's slider also sets the rate.** One swipe called off a wear test and left a 2C drain running. That's how Chromium's sliders work, but this one spans the screen, and the wear test's chart is below it.
3. **With forced colors,** as in Windows' high contrast, the rate's slider has no track and the picture's key has no colors.
