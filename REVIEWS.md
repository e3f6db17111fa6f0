# Reviews

The bugs below have since been fixed, and the owner has answered the questions. README.md says what
holds today.

## 2027-01-08, at 7e0e79c

I drove the built page in Chromium, with its real worker, by mouse, keys and emulated touch, in
windows from 390x700 and 568x260 to 2560x1440. I tried double clicks, two fingers, a pause just
after a drop, the guide under a held stick, New slope twice, a wall of five twins, and splats of
several sizes and ages on the cone, in a corner and on each other. I also ran 870 random steps in
the page, and 7,200 on the rules alone, which made 615 twins and some tall towers. Nothing panicked,
the figures always added up, Solid never fell, and each of those twins matched its original. I
didn't listen to the sound, or try another browser or a real phone.

### Bug

1. **A gob that has wholly set can burst the crust that it's dropped on.**
   - Input: at 1280x760 on Steady, lift a full gob, wait for "100% set", and drop it on dark crust
     near the flow's edge or front. To repeat it exactly, use `Game(1)` in building.tests, and call
     `lift(150)`, `run(6)`, `press(vec2(60, 98))` and `run(18)`. Or, for crust that's well inside
     the flow, `lift(150)`, `run(5)`, `press(vec2(88, 62))` and `run(1)`.
   - Right answer: the crust holds. The ticket for gobs (8ff5970) says "A gob that has wholly set
     breaks no crust", and the one for Another says that those choices stand.
   - What it did: it broke out at the heap, at (61, 99) and (91, 64), and bared the lava. Without
     the drop, nothing breaks out within 5 cells of either spot for a minute. Over all of that
     flow's crust, 222 of 2,818 drops caused a burst within 18 ticks. In the page, 3 of 66 drops
     said "Thunk!" and had a yellow toe beside the lump a second later. So a wall that's built
     against a flow can let it out. These are ordinary breakouts, so no proved rule is broken.

### For the owner to decide

1. **Should Another work for a full gob from the body of the flow?** README.md names the case of too
   little lava, but away from the vent it's the usual one. At 1280x760, hold the middle of the flow
   at (340, 350) for two seconds, which gives 180,000, and drop that. I pressed A 24 times in two
   minutes, and each time got "There's too little lava where that gob came from. Wait for more, or
   scoop a new one." Only 9% of the lava has 180,000 in reach as the page opens, and 3% a minute
   later, so waiting seldom helps, and nothing says to scoop at the vent. It also says to wait when
   the vent is shut and all has set. The pool had enough on Trickle and on Steady.
2. **May Another cover the vent on a phone that's held sideways?** At 667x331 and 568x320, the
   button lies over the middle of the vent's pool, and a tap there gives a twin in place of a poke
   or a scoop. With See under the crust on, it covers that spot at 844x390, 740x360 and 667x375 too.
   It's there whenever the stick is empty, until New slope. The ticket asks for that place, but an
   earlier one (b8b9ab8) asks to "see and poke every part of the map".
3. **Should a double click on Another drop the twin?** It does, as README.md says, and so does a
   double tap. The rock lands under the button, and once it has set only New slope removes it.
4. **Should a gob bring the news "It has reached the sea"?** README.md allows it for one that runs
   down the beach. It also comes when an island is built of hot gobs: drop three at one spot just
   off the beach, and it's said while the flow is far inland. It's said only once for each slope, so
   the flow's own arrival then gets no remark.
5. **Should a splat that's scooped up again leave a lump in the picture?** README.md names this too.
   I took back 59,588 of a splat's 60,000 units, and it still looked like a whole heap of rock, so
   it could be mistaken for part of a wall.

The two limits that the owner has already accepted did no harm. Ten minutes of Surge on a phone's
map set in 122 seconds, and left warm skin on 60 of 14,817 cells.

## 2027-01-08, a second look, at 28abdd9

The code hasn't changed since the review above, so its bug and questions stand. I looked elsewhere.

In Chromium, with the real worker, I tried downloads that fail or are cut short, 15 quick New
slopes, a hidden tab, Back, a pen, the keyboard alone, larger text, a reset of the graphics, and
scribbling over a whole flow. With the clock sped up, I ran 30 minutes of Surge at 1280x760 and 50
at 300x600. Nothing panicked, and the figures added up. I measured the sound but didn't listen: it
peaks at half of full scale, and is gone three seconds after a pause or after it's turned off.

On the rules alone, a wall of five turned the flow on each of 16 slopes, and 20 splats all set
within a minute. The flow still set within three minutes of Shut after I'd dropped twins on the vent
or across its outlet. I didn't try another browser or a real phone.

### Bugs

1. **Once the browser has reset its graphics, there's no more steam, sparks, smoke or flame.**
   - Input: open the page in a Chromium whose canvas is on the GPU, and restart its GPU process, as
     happens when a graphics driver resets. I used `--enable-gpu --use-angle=swiftshader
     --enable-unsafe-swiftshader --ignore-gpu-blocklist --enable-gpu-rasterization` at 750x520, and
     sent `Browser.crashGpuProcess` over the DevTools protocol. The canvas gets `contextlost`, and
     then `contextrestored`. Poke the pool, and let the flow reach the sea.
   - Right answer: the whole picture comes back. SPEC.md says that lava "chills in bursts of steam",
     and a ticket (b8b9ab8) says "Steam shows where lava meets the sea, and sparks at a breakout".
   - What it did: the lava and the stick came back, but lava entered the sea with no steam, the vent
     threw no sparks, and the stick had no flame. New slope didn't help. Only a reload did, which
     loses the slope. The flame was gone in 3 of 3 tries, and stayed in a run with no reset. If the
     page is paused at the time, the whole map also goes black until Play.
2. **With larger text in a narrow window, the controls overlap, and Sound can wipe the slope.**
   - Input: set the browser's font size to 24 pixels (Chromium's "Very large", or
     `Page.setFontSizes`), open the page at 360x700, and click the middle of the Sound icon.
   - Right answer: the sound comes on. The ticket for gobs (8ff5970) says "The controls must still
     fit a window 300 pixels wide", though it names no size of text.
   - What it did: it began a new slope, and the flow was lost. The six icons lie on top of each
     other, and the middle of each but the last belongs to the next button. The same step with
     emulated touch did reach Sound. The page also scrolls sideways, which cuts off Surge and Units
     erupted at that size, and puts New slope and the guide off the screen at 600x700. With 20-pixel
     text ("Large"), the icons overlap and the page scrolls at 320x700.

### For the owner to decide

1. **Should New slope be so easy to hit, now that there's something to build?** It can't be undone,
   and doesn't ask. At 300x600 it's 25 pixels wide, with no gap between it and Sound or the guide.
   It also keeps the focus, so Space with the mouse back over the lava starts yet another slope.
2. **Should New slope need the connection?** If the host sends no caching headers, and the
   connection has gone since the page loaded, it throws the running slope away and says "The volcano
   couldn't be loaded". It works if the files are cached, or once the connection is back.
3. **Should A move the focus to the lava, as the button does?** Tab to Another, and press A. The
   page says "Press to drop it", but Space does nothing, since the focus went with the button.
