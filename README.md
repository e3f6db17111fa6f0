# Poke the Lava

This web page gives volcano fans the stick that they've always wanted to poke lava with. A flow
creeps from a cinder cone down to the sea. Its skin rides along, wrinkles into ropes where the front
slows, and hardens. Pressure builds behind that crust until a weak spot, or your stick, lets out a
new toe. At the shore the lava sets in bursts of steam, and leaves land for later flows to cross.
You can also pull up a gob of lava and build with it.

It's a toy, with numbers chosen by eye. Stet's pages are experimental, and this one has been tried
only in Chromium.

## Try it

Run this in the project's folder, and open the address that it prints.

```sh
stet run --watch
```

The lava is already flowing, and the page says "Here's your stick. Poke the dark crust near its
edge."

1. **Click the dark crust of the flow.** A glowing hole opens, and the page says "You're through!
   Hold to keep it open, or drag to cut a gash."
2. **Press G to turn on Scoop, and hold the mouse down for two seconds in the bright pool inside the
   cone.** The page says "You've got a gob! Hold for more, then let go and press again to drop it."
   Under that it shows "180,000 on the stick, 0% set".
3. **Let go, and wait five seconds.** The gob goes black, and the page shows "180,000 on the stick,
   100% set".
4. **Click the dry ground beside the flow.** The gob lands as a lump of rock, and the page says
   "Thunk! That's ground now. A row of those will turn a flow aside."

A finger or a pen works as the mouse does. With a keyboard, Tab to the lava, move the stick with the
arrows, and press it down with Space.

| Control | Key | What it does |
|-|-|-|
| Vent | | It sets how fast lava comes out: Shut, Trickle, Steady or Surge. |
| Scoop | G | It makes a press in lava pull up a gob. |
| Another | A | It gives you a twin of the last gob that you dropped. |
| See under the crust | X | It shows where lava is running, and where it's about to burst. |
| Pause | P | It stops the lava, or lets it go on. |
| Sound | S | It turns the sound on or off. |
| New slope | | It starts again. |
| Field guide | ? | It explains all this on the page. |

## The rules, and what's proved

Each rule below is either proved or only tested. A proved rule holds for every poke, scoop, twin,
drop and tick, and a tested one has been tried on examples. Rock is counted in whole units, the map
is made of square cells, and there are 30 ticks in a second.

The proofs share three gaps:

- **The way from your hand to the lava, and back to the screen, is only tested.** The proofs cover
  what the lava does with each request. They don't show that a click, a key or a button makes the
  right request just once, or that the answer is shown, in the right place.
- **Finding the cells in reach is partly tested.** It's proved that none is too far away. It's only
  tested that none is missed, and that each gives a scoop or a twin the same share of its lava.
- **The code isn't proved never to panic,** and a proof says nothing about a call that does.

### The flow

These are proved:

- **Molten and solid rock together always equal the whole units that have left the vent.** The
  figures for Molten, Solid and Units erupted are the totals of the rock on the map and on the
  stick. A tick adds exactly the vent's supply, at the vent, and a poke adds and removes none. Lava
  flows only between cells that touch, and no cell ever holds less than nothing.
- **An unprompted breakout happens where pressure most exceeds the crust's strength.** At regular
  times the crust breaks at that one spot, or nowhere if it holds everywhere. Holes come only from
  breakouts, the stick and an open vent, and each stays until its time is up. Away from holes and
  dropped gobs, a cold crust warms only beside warm skin, and lava takes new ground only beside skin
  that's still soft. That skin may be on rock that has set (see Limits).
- **Rock that has fully set never flows again.** No cell ever loses solid rock, and the ground under
  it never changes. The total that has set never falls, counting what's on the stick.
- **The lava does all that it's asked to, and reports it truly.** Each frame carries out its pokes,
  drops and requests for Another in order, and then runs just the ticks that were asked for, at the
  vent's rate. It reports what came of each request, and where each breakout was. The page asks for
  sparks, steam or a fern's fire wherever one is reported, and draws all that's in the air.

These are only tested:

- Lava runs downhill and along tubes, and stays off the map's edge. Its skin is carried along, and
  crumples where it slows. No skin gets warmer than what was around it, and its numbers stay valid.
- The crust is tried every 18 ticks, and lava doesn't burst again and again with nowhere to go. Only
  tests check what counts as crust, how its pressure, its strength and its weak spots are worked
  out, a hole's size and time, and that a hole really bares the lava.
- Lava sets when it's left alone. Once the vent is shut, that takes a couple of minutes, or longer
  in a deep pond, and the next flow has to find its way over or around the rock.
- The sea sets lava and raises steam, and rock that then stands clear of the water is New land.
- A fern flares and smokes for two seconds when lava first reaches its fronds.
- Only tests check the pressure gauge, the picture, and that sparks and steam are made and look
  right. Sparks, steam and burning ferns are for show, and carry no rock.

### The stick

These are proved:

- **A poke that finds lava opens one hole,** in molten rock within the stick's reach, and closes no
  other. If there are open holes in that lava, it renews the nearest.
- **The stick never pokes the margin around the map,** or drops a gob there. While it's held down on
  the map, it sends the lava a request in every frame of play.

These are only tested:

- A poke at an edge lets out a toe, holding keeps a hole open, and a drag cuts a gash, which heals
  into ropes. Only tests check how far the stick reaches, where in its reach a new hole goes, and
  where the map ends.
- A press gets a remark for the first thing that it hits, and another when it first finds lava.
- Only the mouse's main button presses the stick.
- The stick lifts when the window loses the focus or the browser's menu opens, but a long press by a
  finger or a pen goes on holding through a menu. It also lifts when the mouse or the pen next moves
  with its main button up, and that move cuts no gash.
- The stick can go in the margin, but a press there does nothing until it's dragged onto the map.
  The arrows stay out of a margin that's narrower than one of their steps.

### Gobs

These are proved:

- **A press lifts only molten rock, and only if Scoop was on.** With the stick empty, it pokes as
  usual, and lifts 60,000 units when it first finds lava. Each later tick in lava adds 4,000, up to
  180,000. They come from within 3.4 cells of the tip, and if there's less, it takes what there is.
  Scooping changes none of the three figures.
- **Once the stick has lifted, the gob stops growing, and sets evenly over 150 ticks,** which is
  five seconds of play. Its two parts count under Molten and Solid.
- **A gob lands with exactly the units that it had.** The next press on the map drops it, with Scoop
  on or off, and then does nothing more to the lava. Its set part lands as solid rock and its molten
  part as bare lava, or all of it as solid rock if the tip is over the sea. The landing takes no
  rock from any cell, opens no hole, and changes the skin only where molten rock lands.
- **A gob that lands wholly set strains no crust as it lands.** It adds no more to any lava's
  pressure than it adds to the strength of the crust there.

These are only tested:

- Scoop is off at first, and counts as it was when a press began.
- A gob stays molten until the stick lifts, even if it's dragged over the ground, the sea or the
  margin. The page shows its units and the share that has set.
- It lands as a rounded heap within 3.4 cells of the tip, and inside the map's walls. A press that's
  dragged in from the margin drops it at the map's edge.
- The set part goes under any lava there, and is ground from then on, so a row of heaps turns a
  flow. A gob that has set buries the ferns that it lands on, with no fire.
- The molten part is lava like any other. This splat wrinkles as it skins over, and sets into ropes
  like the flow's, but that's only for show.
- A gob that lands wholly set braces the crust, which goes on holding as the lava runs off the heap.
  Wherever there's lava within 6.8 cells, the heap's height is added to the crust's strength, until
  that lava has set or run off. That's about 15,000 for a full gob, where a crust has 4,000 to
  10,000 of its own, and heaps add up. A poke still opens braced crust, though the heap's top is set
  rock once the lava has run off.
- Only tests check what counts as the sea. A heap that stands clear of it is New land, but "It has
  reached the sea" waits until flowing lava makes some.

### Another

These are proved:

- **A twin has exactly the units of the last gob that was dropped,** and has set just as far as that
  gob had on the stick, even if the sea then set the rest. Its set part moves from Molten to Solid,
  and from there it sets and drops like any gob.
- **It's all taken from molten rock within 3.4 cells of where the original first found lava,** and
  so is a twin's twin. No other cell, no skin and no hole changes, and nor does Units erupted.
- **After a drop, Another gives an empty stick a twin if there's that much lava there,** and
  otherwise takes nothing. There's no twin unless one is asked for, and a stick that's pressed down
  can't ask, even in the margin.

These are only tested:

- The button shows in place of the gob's units whenever the stick is empty, from the first drop
  until New slope. It works with Scoop on or off.
- A twin comes with the scooping sound and a remark, and trails no strand. If there's too little
  lava, the page says to scoop from the vent's pool, which refills while the vent is open.
- Pressing the button never pokes the map under it, and moves the focus to the lava, so that Space
  drops the twin. A finger that drops a gob where the button then appears doesn't press it.
- A double click gives one twin, and leaves it on the stick. For half a second after a click or a
  tap on the button, a press on the map where it was does nothing, however it's then held or
  dragged. A press elsewhere, or Space, drops the twin at once, and the button works if it's back.

### The page

This is proved:

- **No sound starts while the sound is off or the page is paused.** At any other time, asking for a
  sound starts one.

These are only tested:

- A pause stops the lava and the gob. A press ends it, once that's on the map. So does Another, even
  if the lava then turns out to be too little, but during a pause it works only if its button shows.
- The page asks for the right sound at the right moment.
- A remark goes after eight seconds of play, and saying it again restarts that time. Four stay until
  another replaces them: the welcome, the loading message, the failure to load, and "It has all
  set."
- New slope starts again on a map that's shaped to the window, with the vent on Steady, the stick
  empty and the last gob forgotten. It leaves Scoop, See under the crust and Sound alone. For
  someone who prefers less motion, every slope opens paused, with the flow in view.
- While the guide is open, the lava goes on and the shortcuts do nothing.
- A frame runs six ticks at most, so a slow device gets slower lava.
- The whole map always shows, as large as fits, centered, unstretched, and turned so that the slope
  runs along the window's longer side. What's left over is a plain dark margin. Resizing never
  changes the eruption or its figures, and cuts no gash under a stick that's held down.
- Every control and figure shows whole in any window from 300x600 or 568x320 up, with the browser's
  text at 16 to 24 pixels. The page's text grows only as far as the window has room, but the guide's
  is as large as the browser asks for.
- If the browser resets its graphics, the whole picture comes back with them. Nothing else changes,
  and a paused page stays paused.

No test looks at a toe's rounded shape, opens a real menu, or checks how loud a sound is or that it
dies away. Nobody has listened to the sounds.

## Limits

- **The map's edges are walls,** so lava fills the bay and then piles up. On a phone's map, ten
  minutes of Surge set in 150 seconds, but an hour of it left a pond that took 45 minutes.
- **Warm skin can stay on rock that has set.** Where a flow has set quickly and been left behind,
  its skin stops cooling, and can warm the next flow that arrives.
- **Bracing doesn't ask what's to blame.** Near a set gob it also holds back a breakout that would
  have come anyway, and the flow breaks out elsewhere. Further off, or in lava that arrives later,
  the usual rules hold, even if the gob dammed or pushed that lava. Braced crust still breaks if
  lava piles up high enough under it.
- **Bracing can outlast its lava.** Where braced lava has been scooped away, a hot gob that lands
  there can inherit the bracing.
- **The picture keeps rock wherever lava has lain,** so ground that's scooped clean still looks
  covered, and a splat that's scooped up again leaves a lump. A fern that has burned stays green
  wherever the lava doesn't cover it.
- **A hot gob's lava can bring the news "It has reached the sea",** even while the flow is inland.
  That may be a molten gob that has run down the beach.
- **Nothing promises enough lava for a twin.** Away from the vent, there seldom is enough for a full
  gob, however long you wait.
- **Nothing is saved,** so a reload loses the slope.
- **New slope doesn't ask first,** and keeps the focus, so Space then starts another. It may need
  the connection, if the browser hasn't kept the page's files.
- **A leaves the focus alone,** unlike the button. If the button had it, Space then drops nothing.
- **Another can cover part of the vent** on a phone that's held sideways.

## The code

| In `site/src` | What's there |
|-|-|
| `lava/` | These are the lava's rules. Start with `rock.stet`, `crust.stet` and `eruption.stet`. |
| `grip.stet` | This decides whether each press pokes, scoops or drops, and what Another gives. |
| `picture/` | These paint the map, pixel by pixel. |
| `scene.stet` | This runs all that as Wasm in a worker, at up to 30 frames a second. |
| `session.stet` | This has the page's state and its main loop. |
| `hands.stet`, `lost_releases.stet` | These turn pointers and keys into what the stick does. |
| `stage.stet`, `dashboard.stet`, `help.stet` | These are the canvas, the strip and the guide. |
| `another.stet` | This is the Another button, with its guards against stray presses. |
| `page_tests/` | These open the page, with a file for each subject. |
| `lava/rules.tests` | This watches whole eruptions, and checks the map after every tick. |
| `building.tests` | This builds splats, walls, islands and twins on a full-sized map. |

The page uses Stet's look, icons, dialog, tooltips and shortcuts. It leaves out the toasts, since a
remark comes with every poke, and one line that's replaced hides less of the lava than a stack
would.

### Words that sound alike

- A **press** lasts from when the stick goes down until it lifts. It sends the worker a **prod** for
  each point of the map that it touches. Unless the press drops a gob, each prod becomes a **poke**,
  and a poke in lava opens a **hole**.
- A **move** is a prod or a request for Another, and a **deed** is what came of one.
- The **stick** is on the page, and knows where the hand is. The **grip** is in the worker, and
  knows what each press has done to the lava.
- The **map** is the slope and the sea, measured in cells, and a **grid** is its columns and rows.
  The **stage** is the canvas that shows it, measured in pixels.
- **Skin** is on all lava, and **crust** is skin that has cooled enough to hold the lava back.
  **Setting** is molten rock turning solid.
- A **gob** is on the stick, and once it's **dropped** it's a **heap** on the map. The picture shows
  a heap as a **lump**, and the lava that spreads from a hot one as a **splat**.
- The **readings** are all that the worker counts for a frame, and the **figures** are those of them
  that the dashboard prints.

### Checking a change

Run `stet prove --thorough` and `stet test --thorough --scripts`. The page's tests need Chromium.
The scripts in `test/` need Python too, and drive Chromium themselves, since a page test can't
change the size of the text, reset a canvas, or use a pen or the middle button. To run one alone,
use `stet build` and then `SITE=site/tmp/site test/larger_text.py`, say. `proofs/found/` has the
proofs that took a long search, so commit what changes there.
