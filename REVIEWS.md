# Reviews

## 2027-01-09, of 71e45d5
Three bugs, all in the page. I found none in the water, the grass, the trace or the count.

### What I tried
- **In test tabs:** a count in an experiment for 37,194 days. Its six figures matched a native run, the two plains kept equal figures, the record thinned to 155 rows, and going back gave "Rain over 0 days". Also figures below 0, the download, 120 random steps, a lost GPU, no GPU, and 22 window sizes by touch, up to Year 102.
- **In Chromium, by mouse, keys and touch:** doing things twice, holding Enter on a button, a pinch, a shaky tap, a drag let go off the canvas, and the sliders.
- **On the world alone:** seven whole droughts, from 0 to 1000 mm and from level to the steepest slope. Also grazing at the edges and corners, each pattern from a full meadow, and 25 dry years followed by rain and seed.

There's no real GPU or phone here.

### Bugs, worst first
**1. A double click in the experiment's question uses the tool on the plain behind it.**
- **Input:** in a window of 1280 by 800, pause on the opening's first day and pick Dig. Start an experiment, play to day 10, and press "End the experiment". Double-click the middle of "Go back to the start", with 150 ms from one press to the next.
- **Right answer:** the world as it was at the start, as README.md promises and as one click gives. A new experiment then has 40.7% cover on day 0 and 40.6% on day 200. The student pressed a button, and never pointed at the plain.
- **What it did:** it went back, and then dug a hollow where the button had been. A new experiment has 40.6% on day 0 and 40.3% on day 200. The true start is lost, since that experiment has ended.
- With Graze, which the page opens with, the goats are called there. Nothing shows in the pause, and day 200 has 40.4%.
- A double click on "Cancel" spoils the running experiment. With Graze and no other use of a tool, day 200 has 13 plots gained and 37 lost, where one click leaves 0 and 0.

**2. In a small window, the notices lie under the tools and can't be read.**
- **Input:** open the page on a touch screen of 360 by 320, in a browser that has no WebGPU.
- **Right answer:** "This page needs a browser that has WebGPU." can be read. It's all that explains the empty plain, and the page is meant to fit that window.
- **What it did:** one of its lines is under the line over the tools, and the other is under the tools.
- README.md admits this only of the advice to sow, at 320 pixels tall, but it reaches taller windows. Set 0 mm and let 900 days pass. At 360 by 400 by touch, two of the advice's three lines are covered. In an experiment with Difference and Soil water on, the line over the tools overlaps it by 35 pixels at 375 by 553, and by 42 at 667 by 331.

**3. A slider loses presses of an arrow key while the world is waiting.**
- **Input:** with Rainfall at 540 mm, lose the GPU for three seconds. Meanwhile press Left on that slider five times, 100 ms apart.
- **Right answer:** 490 mm once the GPU is back. Each press is 10 mm, and README.md says that orders wait for the GPU.
- **What it did:** the slider stayed at 540 while the GPU was away, and then went to 530.
- Slow frames do the same. On Chromium's software GPU, at about two frames a second, ten presses of Right that were 200 ms apart took 310 mm to 330, and not to 410.

### For the owner to decide
- **A reload loses everything without asking,** as README.md says. That includes an experiment's record that hasn't been downloaded.
- **A figure that can only grow sometimes steps back by 1 mm,** since the five are rounded so as to add up. Count from the opening and set 0 mm: "Gone downhill" is 1 mm on day 3 and 0 mm on day 4. Such a step came on 84 of the first 1,199 days. The ticket allows either whole number.
- **A year's count can be 1 mm short of the slider.** At a steady 1000 mm a year, 365 days give 999 mm, since a day's rain and the total are both rounded down.
