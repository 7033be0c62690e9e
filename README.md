# Stripes of Thirsty Grass

A dry plain, seen from the air. Rain slides off its bare crust and sinks in beside roots, so each clump of grass feeds itself and starves the ground below. From that alone come spots, mazes and bands that slowly climb the slope. A year takes six seconds.

    stet run     # serves it at http://127.0.0.1:8080, for a browser that has WebGPU
    stet prove   # proves the rules
    stet test    # runs the tests, which takes some minutes, since the GPU is drawn in software

## What you can do
- **Set the rainfall and the slope,** or pick the conditions for spots, a maze, gaps or bands. The rain takes a few seconds to follow your hand. A slider and its figure move at once, even while the GPU is away, so each press of a key goes on from the one before.
- **Run a drought.** The trace plots cover against rainfall, with one line for the decline and one for the recovery. The grass holds on in rain that's too light to bring it back. If the rain hasn't reached the slider yet, the drought waits for it, and then goes as if it had been ordered that day. Stop, or setting the rain, cancels a drought, waiting or not, and changing the slope doesn't. Its button keeps the keyboard's focus throughout.
- **Graze** a patch, by calling the goats to it. Runoff pours through the gap, and the band below bulges to meet it.
- **Sow** seed, which lies dormant until the soil is wet enough. Thickly sown seed sprouts sooner, and seed in bare ground slowly rots.
- **Dig** crescent-shaped hollows. They catch runoff, so seed takes there in very little rain. They silt up in eight years. A dig within 11.5 plots of a hollow that's under four years old is refused. If it was a click, a tap or Enter, the line over the tools says so for three seconds from the latest one. A drag is silent, even at its start. A dig replaces an older one that's as near only if the two share a plot. Two that are further apart may share one at their horns, and it's as deep as the deeper.
- **Look closer.** Scroll or pinch to zoom, lay a map of the soil's water over the plain, or pause and fast forward.
- **See it all.** The plain fills the canvas at first. "Show all", or 0, fits the whole of it between dark margins, which is as far as any zoom goes, and a resize keeps it so. A margin has no ring, and nothing can be grazed, sown or dug there, though a drag with Move may start in one.
- **Run an experiment** against an untouched copy of your plain, as "An experiment" says.
- **Count the rain** from a moment that you choose, as "Counting the rain" says.
- **Do it all by keyboard.** Tab to the plain, move the tool's ring with the arrows, and press Enter. That ring stays on the plain however the view changes. With Move, the arrows move the view. `?` lists the keys.

## When a press isn't meant for the plain
- **A double click or double tap that closes a dialog** does only what a single one does. A press is ignored, wherever it lands, if it's within half a second and 40 pixels of the end of the click that closed the dialog. Any other press works as usual.
- **No tool is used while two fingers are down over the plain,** its buttons and legends included, nor until both have lifted. A pinch zooms only if both are on the plain itself.

## Notices
A notice over the plain says that there's no WebGPU or that the GPU is away, or else gives the advice to sow. It's clear of the buttons, the legends and the year in any window from 360 by 320 pixels up. Where the plain is 620 by 420 or less, it's smaller, and stands on the line over the tools. If that plain is 270 tall or less, or 340 in an experiment, it takes the line's place for as long as it shows.

## An experiment
"Start an experiment" makes the control, an exact copy of your plain at that moment. Both then pass the same days, with the same rain and slope, but Graze, Sow and Dig reach only yours. One experiment runs at a time.

- **Look** at Mine, Control or Difference, by the switch over the plain or by C. On Control only Move works, and the line over the tools says "The control is left alone." whatever the tool. Difference tints a plot as gained if grass covers it only on your plain, and as lost if only on the control. The tints lie over the map of soil water, which is your plain's there. Where the plain is 270 pixels tall or less on a phone, their legend is left out, and the notebook's dots give the two colors.
- **Measure.** The notebook has the days since the start, both covers rounded down to a tenth of a percent, the plots gained and lost, and the control's account of the rain. The trace, its dot, "Grass cover" and the account's bar stay with your plain.
- **The record** has a row for the moment of the start and for the end of every 30th day. A dig later in the same pause doesn't change a row. The gap between rows doubles on days 6,000, 12,000, 24,000 and so on, so there are never more than 200. The chart draws it, between the nearest whole percents and up to the next whole year, and "Download" saves it as experiment.csv.
- **End it** by keeping your plain, or by going back to the start, which pauses and puts the whole world as it was then. The zoom, the place, the tool and the soil map stay. Time goes on while the question is open.
- **While the GPU is away** an experiment waits, and so does an order to start or end one. "Download" still works.

## Counting the rain
"Count from now", under the account of the rain, starts its total and its five figures again from 0 and empties its bar. The heading then gives the days since, as in "Rain over 1,200 days". Pressing it again starts a new count. "Stop counting" forgets the count, and the account is as if there had never been one. Neither changes anything on a plain, in the trace or in the record.

- **The soil and the surface can go below 0.** In a count they show what they've gained since it began, so in a drying spell they have a minus sign, which a line under the buttons explains. The five figures still add up to the total, and so plants may use more than has fallen. The bar shares out just the figures that are above 0.
- **It goes on** through the tools, the weather, a drought and a lost GPU. While the GPU is away, both buttons wait as other orders do.
- **In an experiment** both columns count from the same moment, each for its own plain. Starting one, or keeping your plain, neither begins a count nor ends one. Going back puts the account as it was at the start, counting or not.
- **"Stop counting" hands the keyboard's focus** to "Count from now" as it goes.

## Its limits
- **A reload starts afresh.** Nothing is saved, so the plain, its trace and any count or experiment are lost without asking.
- **An experiment doubles the work of each day,** so a slow machine may fast forward more slowly.
- **Maze and Gaps keep some of the bands' grain.** Five years after the opening's bands, they have 1.7 and 2 times as many edges across the slope as along it. From spots they have no such grain.
- **Rounding can take a figure that only grows back by 1 mm,** and a year's count can be 1 mm short of the slider.
- **The key 0 works only while the plain has the focus.**
- **A screen reader is given 75 for a slope of 1.5%,** and the legends lose their colors in a browser's forced colors.
- **While a notice has the place of the line over the tools,** a refused dig isn't told.
- **While the GPU is away, the drought's button doesn't change,** so a second press doesn't stop the drought.

## When a trace begins and ends
A trace is one fall of the rain and the rise that follows it, on one slope. "The rain" is what's falling on the plain that day, which may still be on its way to where the slider is.

- **It begins** when the rain falls and no decline is being drawn. Both lines are emptied, and the sentence goes back to its opening question. A decline that pauses and then goes on, by hand or by a drought, is still one decline. A drought's wait is like any other fall or rise.
- **It draws the recovery** when the rain rises after that decline. Any other rise draws nothing.
- **It ends** when a drought starts settling, or when the slope changes, and keeps its lines and its sentence until a new one begins. The fall of a drought's settling doesn't begin one. Any other fall does, including one that's under way when the slope changes.
- **It goes on** through grazing, sowing and digging. Choosing the slope that's already set is no change, and nor is moving it and putting it back while paused.

The dot and the "Grass cover" figure always show the plain as it is now, even during a pause.

## Its rules
Water and grass are counted in whole units, on 168 by 112 plots. These rules are **proved** of the world that the page runs, for any rain and slope, and whatever is grazed, sown or dug. Where a rule speaks of a figure or a line, it's proved to be worked out correctly. Showing it on the page is only tested.

### The plain
1. **Every unit of rain is on the surface, in the soil, used by plants, evaporated or gone downhill.** Each day, every plot gets a 365th of the yearly rainfall, rounded down to a thousandth of a millimeter. The account's five figures add up to its total, and each is within a millimeter of the truth.
2. **Water runs off or seeps only between plots that share a side.** No plot ends a day with more water than it and the eight around it had at dawn, plus their rain. So on a day without rain, a plot stays dry if all nine were dry. Water runs off the plain only from the surface of the last row.
3. **Plants grow only by spending water within reach of their roots,** which is the soil of their own plot and the four beside it. In a day, a plot gains no more grass than its plants drank, and no more than that soil held at dawn. All the grass that has ever grown equals the water that plants have used.
4. **Bare ground greens only from seed or a neighbor.** A plot ends a day with grass only if it began with seed, with grass, or with grass beside it. After the opening, seed appears only under grass, or within five plots of where you sow. So a plain with no grass and no seed stays bare in any rain.
5. **The goats and your tools move no water and add no grass.** Of those, only Sow adds seed. Dig is the only tool that takes grass at once, and it does so only within nine plots. A dig leaves an earlier hollow as it was, unless the new one shares a plot with it, and nothing else that you order touches a hollow. That each plot gets its hollow's depth is only tested.

The opening pattern keeps the plain's rules too. It's grown from a bare plain, from seed that was sown along the contours a few months before you arrive.

### The weather, the trace and the advice
6. **The weather follows the sliders.** Each day has the slope that you last set, and the rain comes 2 mm closer to its slider, or reaches it. Only you or a drought moves that slider. A drought starts only when you order it, waits until the rain has reached the slider, and stops if you set the rain. If a day begins with the drought "failing" or "settling", the rain doesn't rise that day. If it begins with "returning", the rain doesn't fall.
7. **Each mark of the trace is the cover at the end of the day when it was made,** placed within 5 mm of that day's rainfall. The trace starts with no marks.
8. **Every mark of recovery was measured after every mark of decline, and all on the same slope.**
9. **A drought's settling, and the steady years after it, never change the trace.** The trace ends when the settling starts, and after that only a new fall of the rain can change it.
10. **The chart's lines are exactly those marks.** Its sentence gives the rainfall where the recovery falls furthest short of the decline, if that's by 2% of the plain or more. The dot and "Grass cover" are the plain as it is now.
11. **The plain is judged green exactly when grass covers at least one plot.** Otherwise it's judged dormant if it has any seed, and dead if it has no seed and no grass. Choosing the advice to sow from that is only tested.

### An experiment
12. **The control is always exactly what your plain would be if you hadn't grazed, sown or dug since the start.** So the two are identical until you use a tool, and always have the same day, weather and total of rain.
13. **Your world goes exactly as it would with no experiment.** Starting one, or keeping your plain, changes nothing in it, and a second start is ignored. Both plains keep rules 1 to 11.
14. **Going back makes your world identical to what it was at the start,** including its goats and all that's left to chance. So the same orders on the same days give the same results. The other rules then carry on from that moment.
15. **An experiment's figures are those of both plains as they are now.** A plot is gained or lost if grass covers it on just one of them, and those plots make up the whole difference in cover.
16. **The record's rows are evenly spaced from day 0, and none is missing.** Each holds the figures of its own day, and thinning keeps every other row as it was. The chart's scale has room for every cover. That it's no larger than it need be is only tested.

### A count
17. **A count holds only what has happened since it began.** Its total and its five figures start at 0, and its days are exact. The five add up to the total, and each is within a millimeter of the true change. Only its two buttons, or going back, start or end a count. In an experiment, each plain counts its own water from the same day.
18. **Counting changes nothing else.** Once you stop, the plain, the trace and the account are just what they'd be if you had never counted.

### Where the proofs stop
To read the claims, start in site/src/world.stet, which leads to plain.stet, water.stet, climate.stet, ledger.stet and trace.stet. Those on experiments start in study.stet.

- **They begin with an order, such as "dig here", and not with your click.** The page is proved to give the world only orders that came from its controls, including those to start or end an experiment. That a click or a key makes the right order, and that each order arrives once and in turn, is only tested. So is how many days pass in a frame.
- **They don't say which place you're pointing at.** A pixel is proved to have a place on the plain only if it's on the canvas and between the margins. Which place it is, and how wide the margins are, is only tested.
- **They mostly say what can't happen.** A plain where no water moved and nothing grew would satisfy them, as would a tool that did nothing or a trace that made no marks.
- **They don't rule out the world stopping.** Some indexes and sums are checked as it runs, and one that failed would stop it. That none does is only tested, under generated orders on the plain and off it. The total of the rain would overflow after about four million years of the heaviest, which is two months of fast forward.
- **They take a few definitions on trust from the code:** where a plot's center is, which plots a hollow has, how thick grass has to be to count as cover, and that "All the rain so far" is counted from 0.
- **They cover most new code, but not all.** A new method of Water, Plain or World is held to the rules, but a plain function in one of those types' own files could change their fields directly. If a day or an order calls it, it's held to what's claimed of that day or order as a whole, such as rule 2's limit on a plot's water. Otherwise only the totals in rules 1 and 3 would be sure to hold it.

### What's only tested
- Water runs downhill, soaks in under grass, stays in a hollow, and is counted under the right heading. On bare ground, one plot's water makes no difference in a day beyond the eight around it, which is tried at every slope.
- On the real plain, Spots, Maze and Gaps each make their pattern from the opening within five years. Bands makes its own from spots, and they climb. A maze that's made from bands keeps some of their grain.
- On an even test slope, spots, mazes and climbing bands form from an even meadow. Recovery lags behind decline, there and on the real plain.
- Runoff pours through a gap that's grazed in a band, and the band below bulges to meet it. That's tried at three places, against a plain that isn't grazed.
- Where the goats go and how much they eat, the shape, depth and life of a hollow, that sowing leaves seed, and the drought's course.
- That the trace begins, draws and empties when it should, which is compared with a slow model. Drawing its lines, and wording its sentence.
- The picture and the page. Tests look in the picture for grass, straw, shrubs, earth, runoff, rain, seed, hollows, goats and the soil map, and read the figures back.
- That a click, a tap or Enter is told when it's too close to a fresh hollow, and that a drag isn't.
- That the second press of a double click does nothing behind a dialog, on the plain or on any control, and that two fingers use no tool.
- That the sliders show the orders that are still waiting, and so lose no press of a key, which is compared with a model.
- That zooming out fits the whole plain in a canvas of any shape, and that nothing is drawn or done in its margins.
- That the switch shows the chosen plain at once, just as it would look with no experiment, that Control takes no tools, and that Difference tints the right plots. That going back pauses, and puts the picture back. Drawing the record's chart, and writing its file.
- A count's heading, its bar and its two buttons, and that it outlasts a lost GPU but not a reload. That its total, and what's used, evaporated and gone downhill, are never below 0 is checked on every call.
- The keys do what the mouse does, with each tool, and pressing a button never drops their focus. The buttons, the year and the notices fit in windows from 360 by 320 pixels up, with a mouse or on a touch screen. The world and an experiment outlast a lost GPU, and the page says that it's waiting.

It has only been seen on Chromium's software GPU, so its frame rate on a real one hasn't been measured. The rates are chosen to be good to watch, after Rietkerk's and Klausmeier's models of such plains, and aren't field data.

## The code
It's all in site/src.

| Part | Files |
|-|-|
| The rules | plain.stet passes a day. water.stet keeps the account, and runoff.stet decides what moves. sward.stet and roots.stet grow the grass. grid.stet, land.stet and hollows.stet are the ground |
| The world | world.stet joins the plain to climate.stet, herd.stet, trace.stet and ledger.stet, and samples.stet packs it for the GPU |
| The experiment | study.stet holds the student's world and any control, and runs as Wasm. difference.stet compares the two, and record.stet keeps the record |
| The picture | scene.stet draws the layers, each of which has a file: crust, rivulets, tufts, earthworks, shrubs, soil_map, tints, goats, raindrops and marker. They read the plots through fields.stet, and are lit by sky.stet |
| The page | app.stet lays out stage.stet and the panels. play.stet runs the frames. pointer.stet, keys.stet and controls.stet take the student's input, double_click.stet drops a press that was meant for a dialog, and viewport.stet keeps the view |

The page uses Stet's look, icons, tooltips, shortcuts, dialog and gestures, and extra/zoomable's rules and buttons. It leaves out the `Zoomable` view, which enlarges a finished picture and takes every drag for itself, where here the GPU draws finer detail and a drag uses a tool. It leaves out extra/data_table too, since the account of the rain is a bar's legend of five fixed lines, with nothing to sort or search, even with the control's column. The switch between the plains is a bar of buttons like the tools, and not widgets/tabs, since it has no panels and changes only what one canvas draws. It leaves out gestures' `Taps`, which knows a double click only once the second press has lifted, and a mouse uses its tool as it goes down.
