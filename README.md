# Stripes of Thirsty Grass

A dry plain, seen from the air. Rain slides off its bare crust and sinks in beside roots, so each clump of grass feeds itself and starves the ground below. From that alone come spots, mazes and bands that slowly climb the slope. A year takes six seconds.

    stet run     # serves it at http://127.0.0.1:8080, for a browser that has WebGPU
    stet prove   # proves the rules
    stet test    # runs the tests, which takes some minutes, since the GPU is drawn in software

## What you can do
- **Set the rainfall and the slope,** or pick the conditions for spots, a maze, gaps or bands. The rain takes a few seconds to follow your hand.
- **Run a drought.** The trace plots cover against rainfall, with one line for the decline and one for the recovery. The grass holds on in rain that's too light to bring it back.
- **Graze** a patch, by calling the goats to it. Runoff pours through the gap, and the band below bulges to meet it.
- **Sow** seed, which lies dormant until the soil is wet enough. Thickly sown seed sprouts sooner.
- **Dig** crescent-shaped hollows. They catch runoff, so seed takes there in very little rain. They silt up in eight years.
- **Look closer.** Scroll or pinch to zoom, lay a map of the soil's water over the plain, or pause and fast forward. `?` lists the keys.

## When a trace begins and ends
A trace is one fall of the rain and the rise that follows it, on one slope. "The rain" is what's falling on the plain that day, which may still be on its way to where the slider is.

- **It begins** when the rain falls and no decline is being drawn. Both lines are emptied, and the sentence goes back to its opening question. A decline that pauses and then goes on, by hand or by a drought, is still one decline.
- **It draws the recovery** when the rain rises after that decline. Any other rise draws nothing.
- **It ends** when a drought starts settling, or when the slope changes, and keeps its lines and its sentence until a new one begins. The fall of a drought's settling doesn't begin one. Any other fall does, including one that's under way when the slope changes.
- **It goes on** through grazing, sowing and digging. Choosing the slope that's already set is no change, and nor is moving it and putting it back while paused.

The dot and the "Grass cover" figure always show the plain as it is now, even during a pause.

## Its rules
Water and grass are counted in whole units, on 168 by 112 plots. The rules are stated in site/src/plain.stet, water.stet, roots.stet, ledger.stet, trace.stet and world.stet. These are **proved**, for any rain and slope, and whatever is grazed, sown or dug:

1. **Every unit of rain is on the surface, in the soil, used by plants, evaporated or gone downhill.** A day adds exactly that day's rain. The five figures that are worked out for the page add up to their total, and each is within a millimeter of the truth.
2. **Plants grow only by spending water within reach of their roots.** A plant drinks only from the soil of its own plot and the four beside it. No plot gains more grass in a day than there was water within that reach. All the grass that has ever grown equals the water that plants have used.
3. **Bare ground greens only from seed or a neighbor.** A plot has grass at the end of a day only if it began the day with seed, with grass, or with grass beside it. Seed appears only under grass, or in a plot that's sown. So a plain with no grass and no seed stays bare in any rain.
4. Grazing, sowing and digging move no water and add no grass.
5. **Every mark of recovery that the trace holds was measured after every mark of decline, and all on the same slope.**
6. **A drought's settling, and the steady years after it, never change the marks that the trace holds.** The trace has ended once the settling starts, and only a later fall of the rain can change a trace that has ended.
7. The rain and the cover that are worked out for the dot and for "Grass cover" are those of the plain as it is now.

The opening pattern keeps the plain's rules too. It's grown from a bare plain, from seed that was sown along the contours a few months before you arrive.

The proofs say what can't happen, and a plain where nothing grew, or a trace that drew nothing, would satisfy them. The rest is **only tested**:
- Water runs downhill, soaks in under grass, stays in a hollow, and is counted under the right heading.
- Spots, mazes and climbing bands form from an even meadow, and recovery lags behind decline.
- The goats, the shape and life of a hollow, where a handful of seed falls, and the drought's course.
- That the trace begins and draws when it should, which is compared with a slow model. Turning its marks into the lines and the sentence, and counting the cover.
- The picture and the page. Tests look in the picture for grass, straw, shrubs, earth, runoff, rain, seed, hollows, goats and the soil map, and read the figures back.

It has only been seen on Chromium's software GPU, so its frame rate on a real one hasn't been measured. The rates are chosen to be good to watch, after Rietkerk's and Klausmeier's models of such plains, and aren't field data.

## The code
It's all in site/src.

| Part | Files |
|-|-|
| The rules | plain.stet passes a day. water.stet keeps the account, and runoff.stet decides what moves. sward.stet and roots.stet grow the grass. grid.stet, land.stet and hollows.stet are the ground |
| The world | world.stet joins the plain to climate.stet, herd.stet, trace.stet and ledger.stet. It runs as Wasm, and samples.stet packs it for the GPU |
| The picture | scene.stet draws the layers, each of which has a file: crust, rivulets, tufts, earthworks, shrubs, soil_map, goats, raindrops and marker. They read the plots through fields.stet, and are lit by sky.stet |
| The page | app.stet lays out stage.stet and the panels. play.stet runs the frames. pointer.stet, keys.stet and controls.stet take the student's input |

The page uses Stet's look, icons, tooltips, shortcuts, dialog and gestures, and extra/zoomable's rules and buttons. It leaves out the `Zoomable` view, which enlarges a finished picture and takes every drag for itself, where here the GPU draws finer detail and a drag uses a tool. It leaves out extra/data_table too, since the account of the rain is a bar's legend of five fixed lines, with nothing to sort or search.
