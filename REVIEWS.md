# Reviews

## 2027-01-09, of 71e45d5
Three bugs, all in the page. I found none in the water, the grass, the trace or the count.

### What I tried
- **In test tabs:** a count in an experiment for 37,194 days. Its six figures matched a native run, the two plains kept equal figures, the record thinned to 155 rows, and going back gave "Rain over 0 days". Also figures below 0, the download, 120 random steps, a lost GPU, no GPU, and 22 window sizes by touch, up to Year 102.
- **In Chromium, by mouse, keys and touch:** doing things twice, holding Enter on a button, a pinch, a shaky tap, a drag let go off the canvas, and the sliders.
- **On the world alone:** seven whole droughts, from 0 to 1000 mm and from level to the steepest slope. Also grazing at the edges and corners, each pattern from a full meadow, and 25 dry years followed by rain and seed.

There's no real GPU or phone here.

### Bugs, worst first
**1. A double click in the experiment's question uses the tool on the plain behind it.**
- **Input:** in a window of 1280 by 800, pause on the opening's first day and pick Dig. Start an experiment, play to day 10, and press "End the experiment". Double-click the middle of "Go back to the start", with 150 ms from one press to the next.
- **Right answer:** the world as it was at the start, as README.md promises and as one click gives. A new experiment then has 40.7% cover on day 0 and 40.6% on day 200. The student pressed a button, and never pointed at the plain.
- **What it did:** it went back, and then dug a hollow where the button had been. A new experiment has 40.6% on day 0 and 40.3% on day 200. The true start is lost, since that experiment has ended.
- With Graze, which the page opens with, the goats are called there. Nothing shows in the pause, and day 200 has 40.4%.
- A double click on "Cancel" spoils the running experiment. With Graze and no other use of a tool, day 200 has 13 plots gained and 37 lost, where one click leaves 0 and 0.

**2. In a small window, the notices lie under the tools and can't be read.**
- **Input:** open the page on a touch screen of 360 by 320, in a browser that has no WebGPU.
- **Right answer:** "This page needs a browser that has WebGPU." can be read. It's all that explains the empty plain, and the page is meant to fit that window.
- **What it did:** one of its lines is under the line over the tools, and the other is under the tools.
- README.md admits this only of the advice to sow, at 320 pixels tall, but it reaches taller windows. Set 0 mm and let 900 days pass. At 360 by 400 by touch, two of the advice's three lines are covered. In an experiment with Difference and Soil water on, the line over the tools overlaps it by 35 pixels at 375 by 553, and by 42 at 667 by 331.

**3. A slider loses presses of an arrow key while the world is waiting.**
- **Input:** with Rainfall at 540 mm, lose the GPU for three seconds. Meanwhile press Left on that slider five times, 100 ms apart.
- **Right answer:** 490 mm once the GPU is back. Each press is 10 mm, and README.md says that orders wait for the GPU.
- **What it did:** the slider stayed at 540 while the GPU was away, and then went to 530.
- Slow frames do the same. On Chromium's software GPU, at about two frames a second, ten presses of Right that were 200 ms apart took 310 mm to 330, and not to 410.

### For the owner to decide
- **A reload loses everything without asking,** as README.md says. That includes an experiment's record that hasn't been downloaded.
- **A figure that can only grow sometimes steps back by 1 mm,** since the five are rounded so as to add up. Count from the opening and set 0 mm: "Gone downhill" is 1 mm on day 3 and 0 mm on day 4. Such a step came on 84 of the first 1,199 days. The ticket allows either whole number.
- **A year's count can be 1 mm short of the slider.** At a steady 1000 mm a year, 365 days give 999 mm, since a day's rain and the total are both rounded down.

## 2027-01-09, a second review, of f4b509c
One small bug, in the keyboard's focus. The code is the same as in the review above, so its three bugs are still open. I looked elsewhere, and didn't try them again.

### What I tried
- **The GPU, in Chromium:** 90 losses in an experiment, 60 of them by crashing the GPU's process, and many just after it had come back. The experiment outlasted them all. After two crashes in a row Chromium gave no GPU for about two minutes, and the page then carried on. "Download" saved its file during a loss.
- **A long session:** 162 experiments in eight minutes of fast forward, with random drags and both endings. Memory stayed about level. Also leaving the page and coming back, a frozen tab, and windows from 1 by 1 to 9000 by 200.
- **The buttons:** 748 window sizes from 360 by 320 up, by mouse and by touch, with and without an experiment and the legends. None was covered or cut off, and the notebook never scrolled sideways.
- **Input:** the order of Tab and where the focus goes, the other mouse buttons, a dialog that opens during a drag, and a pinch that starts on a button. Also the accessibility tree, and forced colors. A double tap on "End the experiment" doesn't answer its question, even where "Go back to the start" opens under the finger.
- **The world alone:** each of the four patterns from each of the others, and 200 years each of Bands, Spots and Gaps, which all kept their pattern. Also grazing a full meadow, and sowing a dried-out plain with and without hollows, from 100 to 640 mm on three slopes.

Most runs in Chromium skipped the drawing, to get a usual frame rate from its software GPU. There's still no real GPU, phone or screen reader here.

### The bug
**The drought's button drops the keyboard's focus, so a second Enter doesn't stop the drought.**
- **Input:** Tab to "Run a drought", and press Enter. When it says "The rain is failing · Stop", press Enter again. Space does the same.
- **Right answer:** the focus stays on the button, and the second press stops the drought, as a second click does. README.md says that it can all be done by keyboard, and the experiment's button and the count's both keep the focus.
- **What it did:** nothing on the page had the focus after the first press. The second did nothing, and the rain went on falling. The focus is also dropped by Stop, and when a drought ends by itself. In Chromium, one Tab gets it back.

### For the owner to decide
- **A pinch uses the tool if one finger lands on a button.** On a touch screen of 390 by 664, pause on the opening, start an experiment and pick Dig. Put one finger on "Sow" and another 70 pixels above it, and spread them by about 170 more. It dug four hollows, lost 96 plots and didn't zoom. With the first finger 42 pixels higher, it dug none. Only the plain's own finger is counted, which may be meant, but a dig can't be undone by itself.
- **A screen reader gets a different slope.** That slider's spoken value is "75" where the page shows 1.5%. The rainfall's figure is also a live region, and in a drought it changes about ten times a second.
- **In forced colors, as in Windows' high contrast, the legends are blank.** The soil map's scale and the dots for gained and lost disappear, while the plain keeps its colors.
- **0 shows all only while the plain has the focus.** It does nothing on a fresh page, or just after a click on "Move", though the letters work anywhere. The list of keys starts with "Tab to the plain", but README.md's "See it all" doesn't.
