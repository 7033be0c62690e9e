# Stripes of Thirsty Grass

This is a dry plain, seen from the air, for an ecology student who wants to learn how scarce rain arranges grass. Rain slides off the bare crust and sinks in beside roots, so each clump feeds itself and starves the ground below. From that alone come spots, mazes and bands that slowly climb the slope.

You set the rain and the slope, and you graze, sow and dig. To see what your work has changed, you can run an experiment against an untouched copy of the plain. The rates follow Rietkerk's and Klausmeier's models of such plains. They're chosen to be good to watch, and aren't field data.

## Run it
You need Stet, and a browser that has WebGPU. Run this in the project's folder, and open http://127.0.0.1:8080.

    stet run

The plain opens with bands of grass, in 640 mm of rain a year. A year takes six seconds.

### An example: a drought
1. Press "Run a drought" in the notebook, and then "Fast forward" over the plain.
2. Watch the trace, which plots the grass's cover against the rainfall. The rain fails to 100 mm, and draws the orange line of the decline from right to left. It returns to 900 mm, and draws the green line of the recovery from left to right. It then settles at 640 mm again. All that takes 13 years, or about 20 seconds.
3. Read the sentence under the trace. For a drought that starts on the first day, it's this, and a later start changes the figures a little:

   > At 510 mm, grass covered 32% in decline, but only 13% in recovery.

The green line lies below the orange one. So the same rain can support two very different plains, because grass holds on in rain that's too light to bring it back.

## What's proved, and what's only tested
These are proved for any rain and slope, and whatever you graze, sow or dig:
- No water is made or lost, plants grow only by spending water that their roots can reach, and bare ground greens only from seed or a neighbor.
- The weather follows your sliders, each mark of the trace is a cover that the plain really had, and the account of the rain is right to a millimeter.
- An experiment's control is just what your plain would be without your tools, and going back restores the start exactly.

It's only tested that water runs downhill, that the patterns form, and that recovery lags behind decline. What a click orders, and what the page shows, are only tested too.

    stet prove   # proves the rules
    stet test    # runs the tests, which can take over half an hour, since the GPU is drawn in software

## The exact rules
The numbered rules are **proved** of the world that the page runs. Where one speaks of a figure or a line, it's proved to be worked out correctly, and showing it is only tested. The rules with bullets are **only tested**.

### The plain
Water and grass are counted in whole units, on 168 by 112 plots. The opening pattern keeps these rules too. It's grown from a bare plain, from seed that was sown along the contours a few months before you arrive.

1. **Every unit of rain is on the surface, in the soil, used by plants, evaporated or gone downhill.** Each day, every plot gets a 365th of the yearly rainfall, rounded down to a thousandth of a millimeter. The account's five figures add up to its total, and each is within a millimeter of the truth.
2. **Water runs off or seeps only between plots that share a side.** No plot ends a day with more water than it and the eight around it had at dawn, plus their rain. So on a day without rain, a plot stays dry if all nine were dry. Water runs off the plain only from the surface of the last row.
3. **Plants grow only by spending water within reach of their roots,** which is the soil of their own plot and the four beside it. In a day, a plot gains no more grass than its plants drank, and no more than that soil held at dawn. All the grass that has ever grown equals the water that plants have used.
4. **Bare ground greens only from seed or a neighbor.** A plot ends a day with grass only if it began with seed, with grass, or with grass beside it. After the opening, seed appears only under grass, or within five plots of where you sow. So a plain with no grass and no seed stays bare in any rain.
5. **The plain is judged green exactly when grass covers at least one plot.** Otherwise it's judged dormant if it has any seed, and dead if it has no seed and no grass.

- Water runs downhill, soaks in under grass, and is counted under the right heading. On bare ground at any slope, one plot's water makes no difference in a day beyond the eight around it.
- Four buttons set the rain and the slope for a pattern. Spots, Maze and Gaps each make theirs from the opening within five years. Bands makes its own from spots, and they climb.
- On an even test slope, spots, mazes and climbing bands form from an even meadow. Recovery lags behind decline, there and on the real plain.

### The tools
6. **The goats and your tools move no water and add no grass.** Of those, only Sow adds seed. Dig is the only tool that takes grass at once, and it does so only within nine plots. A dig leaves an earlier hollow as it was, unless the new one shares a plot with it, and nothing else that you order touches a hollow.

- **Graze** calls the goats to a patch, which they eat bare. Runoff pours through the gap, and the band below bulges to meet it. That's tried at three places, against a plain that isn't grazed.
- **Sow** leaves seed, which lies dormant until the soil is wet enough. Thickly sown seed sprouts sooner, and seed in bare ground slowly rots.
- **Dig** makes crescent-shaped hollows, which silt up in eight years. They catch runoff and hold it, so seed takes there in very little rain. A dig within 11.5 plots of an earlier hollow is refused if that's under four years old, and otherwise replaces it if they share a plot. Two that are further apart may share one at their horns. Each plot is as deep as its deepest hollow.
- **A refused dig is told** on the line over the tools if it was a click, a tap or Enter, for three seconds from the latest one. A drag is silent, even at its start.

### The weather
7. **The weather follows the sliders.** Each day has the slope that you last set, and the rain comes 2 mm closer to its slider, or reaches it. Only you or a drought moves that slider.
8. **A drought starts only when you order it,** and waits until the rain has reached the slider. Stop, or setting the rain, cancels it, waiting or not, and changing the slope doesn't. If a day begins with the drought "failing" or "settling", the rain doesn't rise that day. If it begins with "returning", the rain doesn't fall.

- A drought that has waited goes as if it had been ordered on the day that the rain arrived.
- A slider and its figure move at once, even while the GPU is away, so each press of a key goes on from the one before. That's compared with a model.

### The trace
A trace is one fall of the rain and the rise that follows it, on one slope. "The rain" is what's falling that day, which may still be on its way to the slider.

9. **Each mark is the cover at the end of the day when it was made,** placed within 5 mm of that day's rainfall. The trace starts with no marks.
10. **Every mark of recovery was measured after every mark of decline, and all on the same slope.**
11. **A trace ends when a drought starts settling.** The settling never changes it, and after that only a new fall of the rain can.
12. **The chart's lines are exactly those marks.** Its sentence gives the rainfall where the recovery falls furthest short of the decline, if that's by 2% of the plain or more. The dot and "Grass cover" are the plain as it is now, even during a pause.

A slow model checks when a trace begins, draws and ends.
- **It begins** when the rain falls and no decline is being drawn, unless that's a drought's settling. Both lines are emptied, and the sentence goes back to its opening question. A decline that pauses and then goes on, by hand or by a drought, is still one decline. A drought's wait is like any other fall or rise.
- **It draws the recovery** when the rain rises after that decline. Any other rise draws nothing.
- **It also ends** when the slope changes, and a fall that's under way then begins a new one. A trace that has ended keeps its lines and its sentence until a new one begins.
- **It goes on** through grazing, sowing and digging. Choosing the slope that's already set is no change, and nor is moving it and putting it back while paused.

### An experiment
"Start an experiment" makes the control, which is an exact copy of your plain. You end it by keeping your plain, or by going back to the start.

13. **The control is always exactly what your plain would be if you hadn't grazed, sown or dug since the start.** So the two are identical until you use a tool, and always have the same day, weather and total of rain.
14. **Your world goes exactly as it would with no experiment.** Starting one, or keeping your plain, changes nothing in it. One runs at a time, and a second start is ignored. Both plains keep rules 1 to 12.
15. **Going back makes your world identical to what it was at the start,** including its goats, any count and all that's left to chance. So the same orders on the same days give the same results. The other rules then carry on from that moment.
16. **An experiment's figures are those of both plains as they are now.** They're the days since the start, both covers, the plots gained and lost, and the control's account of the rain. A plot is gained if grass covers it only on your plain, and lost if only on the control. Those plots make up the whole difference in cover.
17. **The record's rows are evenly spaced from day 0, and none is missing.** Each holds the figures of its own day. There are never more than 200, and thinning keeps every other row as it was. The chart's scale has room for every cover.

- **The switch** over the plain, or C, shows Mine, Control or Difference at once, and each plain looks just as it would with no experiment. On Control only Move works, and the line over the tools says "The control is left alone." whatever the tool.
- **Difference** tints the plots that are gained and lost. The tints lie over the map of soil water, which is your plain's there.
- **The notebook** rounds both covers down to a tenth of a percent. The trace, its dot, "Grass cover" and the account's bar stay with your plain.
- **The record** has a row for the moment of the start and for the end of every 30th day, and a dig later in the same pause doesn't change a row. The gap between rows doubles on days 6,000, 12,000, 24,000 and so on. The chart draws it between the nearest whole percents, and up to the next whole year. "Download" saves it as experiment.csv.
- **Going back** pauses, and puts the picture back. The zoom, the place, the tool and the soil map stay. Time goes on while the question of how to end is open.

### A count
"Count from now" starts the account of the rain afresh, each time that you press it, and "Stop counting" forgets the count.

18. **A count holds only what has happened since it began.** Its total and its five figures start at 0, and its days are exact. The five add up to the total, and each is within a millimeter of the true change. Only its two buttons, or going back, start or end a count, so it goes on through the tools, the weather, a drought and the start of an experiment. In an experiment, each plain counts its own water from the same moment.
19. **Counting changes nothing else,** on either plain, in the trace or in the record. Once you stop, the account is just what it would be if you had never counted.

- The heading gives the days, as in "Rain over 1,200 days". The bar starts empty, and shares out just the figures that are above 0.
- The soil and the surface show what they've gained, so in a drying spell they have a minus sign, which a line under the buttons explains. Plants may then use more than has fallen. That the total and the other three figures are never below 0 is checked on every call.

### The view and the keys
- **The picture** shows grass, straw, shrubs, earth, runoff, rain, seed, hollows and goats. You can lay a map of the soil's water over it, scroll or pinch to zoom, and pause or fast forward.
- **The plain fills the canvas at first.** "Show all", or 0, fits the whole of it between dark margins, in a canvas of any shape. No zoom goes further out, and a resize keeps it so. A margin has no ring, and nothing is drawn, grazed, sown or dug there, though a drag with Move may start in one.
- **It can all be done by keyboard,** and the keys do what the mouse does with each tool. Tab to the plain, move the tool's ring with the arrows, and press Enter. That ring stays on the plain however the view changes. With Move, the arrows move the view. `?` lists the keys.
- **No button drops the keyboard's focus.** The drought's button keeps it throughout, and "Stop counting" hands it to "Count from now".
- **A double click or double tap that closes a dialog** does only what a single one does. A press is ignored, wherever it lands, if it's within half a second and 40 pixels of the end of the click that closed the dialog. Any other press works as usual.
- **No tool is used while two fingers are down over the plain,** its buttons and legends included, nor until both have lifted. A pinch zooms only if both are on the plain itself.

### Notices, small windows and a lost GPU
- **A notice** over the plain says that there's no WebGPU or that the GPU is away. Otherwise it advises you to sow, if your plain isn't judged green and you aren't looking at Control.
- **The buttons, the legends, the year and a notice fit** clear of each other in any window from 360 by 320 pixels up, with a mouse or on a touch screen.
- **A small plain gives things up.** At 620 by 420 pixels or less, a notice is smaller, and stands on the line over the tools. If that plain is 270 tall or less, or 340 in an experiment, the notice takes the line's place for as long as it shows. At 270 or less the tints' legend is left out, and the notebook's dots give the two colors.
- **The world, an experiment and a count outlast a lost GPU.** They wait while it's away, and so does every order, including those that start or end an experiment or a count. "Download" still works.

## Its limits
- A reload starts afresh. Nothing is saved, so the plain, its trace and any count or experiment are lost without asking.
- An experiment doubles the work of each day, so a slow machine may fast forward more slowly.
- Maze and Gaps keep some of the bands' grain. Five years after the opening's bands, they have 1.7 and 2 times as many edges across the slope as along it. From spots they have no such grain.
- Rounding can take a figure that only grows back by 1 mm, and a year's count can be 1 mm short of the slider.
- The key 0 works only while the plain has the focus.
- A screen reader is given 75 for a slope of 1.5%, and the legends lose their colors in a browser's forced colors.
- While a notice has the place of the line over the tools, a refused dig isn't told.
- While the GPU is away, the drought's button doesn't change, so a second press doesn't stop the drought.
- It has only been seen on Chromium's software GPU, so its frame rate on a real one hasn't been measured.

### Where the proofs stop
- **They begin with an order, such as "dig here", and not with your click.** The page is proved to give the world only orders that came from its controls, including those to start or end an experiment. That a click or a key makes the right order, and that each order arrives once and in turn, is only tested. So is how many days pass in a frame.
- **They don't say which place you're pointing at.** A pixel is proved to have a place on the plain only if it's on the canvas and between the margins. Which place it is, and how wide the margins are, is only tested.
- **They mostly say what can't happen.** A plain where no water moved and nothing grew would satisfy them, as would a tool that did nothing or a trace that made no marks. So where the goats go, how much they eat and a drought's course are only tested.
- **They don't rule out the world stopping.** Some indexes and sums are checked as it runs, and one that failed would stop it. That none does is only tested, under generated orders on the plain and off it. The total of the rain would overflow after about four million years of the heaviest, which is two months of fast forward.
- **They take a few definitions on trust from the code.** Those are where a plot's center is, which plots a hollow has, how thick grass has to be to count as cover, and that "All the rain so far" is counted from 0.
- **They cover most new code, but not all.** A new method of Water, Plain or World is held to the rules, but a plain function in one of those types' own files could change their fields directly. If a day or an order calls it, it's held to what's claimed of that day or order as a whole, such as rule 2's limit on a plot's water. Otherwise only the totals in rules 1 and 3 would be sure to hold it.

## The code
It's all in site/src. To read the claims, start in world.stet, which leads to plain.stet, water.stet, climate.stet, ledger.stet and trace.stet. Those on experiments start in study.stet.

| Part | Files |
|-|-|
| The rules | plain.stet passes a day. water.stet keeps the account, and runoff.stet decides what moves. sward.stet and roots.stet grow the grass. grid.stet, land.stet and hollows.stet are the ground |
| The world | world.stet joins the plain to climate.stet, herd.stet, trace.stet and ledger.stet, and samples.stet packs it for the GPU |
| The experiment | study.stet holds the student's world and any control, and runs as Wasm. difference.stet compares the two, and record.stet keeps the record |
| The picture | scene.stet draws the layers, each of which has a file: crust, rivulets, tufts, earthworks, shrubs, soil_map, tints, goats, raindrops and marker. They read the plots through fields.stet, and are lit by sky.stet |
| The page | app.stet lays out stage.stet and the panels, and play.stet runs the frames. site/style.css describes the layouts |
| The input | pointer.stet decides whether a press uses the tool, and asks pinch.stet and double_click.stet. refusal.stet decides when a refused dig is told. keys.stet takes the keys, ring.stet places the ring, and navigation.stet moves the view by viewport.stet's rules. controls.stet holds the choices and the waiting orders |
| The tests | Most are beside the file that they test. layout.tests tries the sizes of window, real_trace.tests runs the trace through years of weather, and helpers.tests opens the page and presses it |

The page uses Stet's look, icons, tooltips, shortcuts, dialog and gestures, and extra/zoomable's rules and buttons. It leaves out four parts.
- The `Zoomable` view enlarges a finished picture and takes every drag for itself. Here the GPU draws finer detail, and a drag uses a tool.
- extra/data_table sorts and searches. The account of the rain is a bar's legend of five fixed lines, even with the control's column.
- widgets/tabs has panels. The switch between the plains changes only what one canvas draws, so it's a bar of buttons like the tools.
- gestures' `Taps` knows a double click only once the second press has lifted, and a mouse uses its tool as it goes down.
