# Reviews

## 2027-01-09, at 9c82e80

**No bug found.**

What I tried:

- **The built page in Chromium.** The cold day's pit stops and wear tests gave the ticket's figures. The ledger added up, and a cold rest kept its charge to the unit, before and after a stroke. I tried the shortcuts after using other controls, letting go of a stroke outside the picture, both mouse buttons at once, 35 strokes and then Undo, replacing a drawing and getting it back, and nine window sizes from 320 to 1920 wide. I saw the picture on a software GPU only.
- **320 random games** of 14 moves each, with strokes, Undo, Empty, rates and flips, watching for a panic, a dry cathode, a current in the wrong direction or over its rate, and a caption that the figures contradict. All that they found is listed below.
- **Long charges, rests and drains** on the ready-made electrodes, warm and cold, through the limit of metal and on to a full battery. No caption flickered, and the liquid stayed steady behind a narrow neck.

For the owner to decide:

1. **A cold drain can run at several times its rate.** Charge Fine powder at Gentle for 60 seconds in the warm, flip the switch on, set a drain of 0.5C, and draw a grain across the picture. The meter reads "2.0C flowing out", and takes about a second to come back to 0.5C. In the warm it holds its rate. README.md allows this, but a student could conclude that the cold speeds up a drain.
2. **The very first metal is never seen,** since a little can plate and soak in within one tick. In a cold pit stop on Mixed grains at 3C, a surface is first sent more than its thirty-second at 9:23, but the ledger shows no metal until the stop ends at 9:35. Meanwhile those cells keep up to 39 units a tick more than a thirty-second. The ticket's case 4 asks for 9:35, so this may well be wanted.
3. **A reload loses the drawing, with no warning.** And choosing an electrode by mistake loses the charge, since Undo brings back only the shape. README.md says both, but the page doesn't.

Seen, and too slight to call bugs:

- A stroke in a rest counts as the gauge's slip. On Mixed grains, walling off the separator turned "▼ 11 at rest" into "▼ 25 at rest".
- Charge Solid slab at 0.5C for a second, and press Drain. The caption says "The skins are empty" while the gauge is at 65%. The gauge is down to 10% half a second later.
- Twice, just after a stroke or an Undo in a charge, a reading showed the current flowing out. In the one that I followed, that lasted one tick.
