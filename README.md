# Poke the Lava

A lava flow creeps from a cinder cone down to the sea, and you have a stick. The lava's skin rides
along, wrinkles into ropes where the front slows, and hardens. Pressure builds behind that crust
until a weak spot, or your stick, lets out a new toe. At the shore it sets in bursts of steam, and
leaves land for later flows to cross. You can also pull up a gob, build with it, and ask for
another just like it.

Run `stet run --watch`, and open the address that it prints. Stet's pages are experimental, and
this one has been tried only in Chromium.

## How to use it

- **Click or tap** to poke. Poke an edge to let out a toe, hold to keep a hole open, or drag to cut
  a gash, which heals into ropes. With a keyboard, Tab to the lava and use the arrows and Space.
- **The stick lifts when the browser's menu opens,** or when the mouse next moves with its main
  button up, and that move cuts no gash. A finger's long press goes on holding.
- **A drag gets a remark** for the first thing that it hits, and another when it first finds lava.
- **Set the vent** to Shut, Trickle, Steady or Surge. Once it's shut, the flow sets in a couple of
  minutes, or longer if it has made a deep pond. The next has to find its way over or around it.
- **See under the crust** (X) to find where lava is running and where it's about to burst.
- P pauses, S turns the sound on or off, and ? opens the guide. A poke ends a pause.
- **While the page is paused,** the lava doesn't move and no sound starts.
- **A remark goes after eight seconds of play,** and saying it again restarts that time. Four stay
  until another replaces them: the welcome, the loading message, the failure to load, and "It has
  all set."
- **New slope** starts again, on a map that's shaped to the window. Nothing is saved. For someone
  who prefers less motion, every slope opens paused, with the flow in view.
- **The whole map always shows,** as large as fits, centered, unstretched, and turned so that the
  slope runs along the window's longer side. What's left over is a plain dark margin. Resizing
  never changes the eruption or its figures, and cuts no gash under a stick that's held down.
- **Every control and figure shows whole** in any window from 300x600 or 568x320 up, with the
  browser's text at 16 to 24 pixels. The page's text grows only as far as the window has room, but
  the guide's is as large as the browser asks for.
- **If the browser resets its graphics,** the whole picture comes back with them. Nothing else
  changes, and a paused page stays paused.
- **The stick can go in the margin,** but pokes only while its tip is on the map. A press there does
  nothing, and doesn't end a pause, until it's dragged onto the map. The arrows stay out of a
  margin that's narrower than one of their steps.

## Gobs

- **Scoop** (G) is off at first, and New slope leaves it alone. It counts as it was when a press
  began. With it on and the stick empty, a press pokes as usual, and lifts 60,000 molten units when
  it first finds lava. Each later tick in lava adds 4,000, up to 180,000. They come from within 3.4
  cells of the tip, each of which gives the same share of its lava. If there's less, it takes that.
- **A gob sets once the stick lifts,** evenly over 150 ticks, which is five seconds of play. Until
  then it stays molten, even if it's dragged over the ground, the sea or the margin. Its two parts
  count under Molten and Solid, and the page shows its units and the share that has set. New slope
  empties the stick.
- **The next press on the map drops it,** with Scoop on or off, and does nothing more but end a
  pause. A press in the margin drops it only if it's dragged onto the map, at the map's edge.
- **It lands as a rounded heap** within 3.4 cells of the tip, and inside the map's walls. The set
  part goes under any lava there, and is ground from then on. The molten part lands bare, and is
  lava like any other. If the tip is over the sea, it all sets as it lands.
- **A gob that lands wholly set braces the crust.** Wherever there's lava within 6.8 cells, the
  heap's height is added to the crust's strength, until that lava has set or run off. That's about
  15,000 for a full gob, where a crust has 4,000 to 10,000 of its own, and heaps add up. A poke
  still opens it, though the heap's top is set rock once the lava has run off.
- **A heap that stands clear of the sea is New land,** but "It has reached the sea" waits until
  flowing lava makes some. That may be a molten gob that has run down the beach.
- **A fern flares and smokes** for two seconds when lava first reaches its fronds. A gob that has
  set buries what it lands on, with no fire.
- **A splat wrinkles as it skins over,** and sets into ropes like the flow's. That's only for show.

## Another

- **Another** (A) shows in place of the gob's units whenever the stick is empty, from the first drop
  until New slope. It works with Scoop on or off. It does nothing while the stick holds a gob or is
  pressed down, even in the margin.
- **It puts a twin of the last gob that was dropped on the stick,** with the same units, and set
  just as far as that gob was on the stick, even if the sea then set the rest. The twin's set part
  moves from Molten to Solid, and from there it sets and drops like any gob.
- **The units come from within 3.4 cells of where the original first found lava,** as do those of a
  twin's twin. Each cell gives the same share of its lava. No hole opens, and no strand trails.
- **If there's too little lava left there, there's no twin.** Nothing is taken, and the page says
  to scoop from the vent's pool, which refills while the vent is open.
- **It ends a pause,** even if the lava then turns out to be too little. During a pause it works
  only if its button is showing.
- **Pressing the button never pokes the map under it,** and moves the focus to the lava, so that
  Space drops the twin. A finger that drops a gob where the button then appears doesn't press it.
- **A double click gives one twin, and leaves it on the stick.** For half a second after a click or
  a tap on the button, a press on the map where it was does nothing, however it's then held or
  dragged. A press elsewhere, or Space, drops the twin at once, and the button works if it's back.

## Limits

- **The map's edges are walls,** so lava fills the bay and then piles up. On a phone's map, ten
  minutes of Surge set in 150 seconds, but an hour of it left a pond that took 45 minutes.
- **Warm skin can stay on rock that has set.** Where a flow has set quickly and been left behind,
  its skin stops cooling, and can warm the next flow that arrives.
- **Bracing doesn't ask what's to blame.** Near a set gob it also holds back a breakout that would
  have come anyway, and the flow breaks out elsewhere. Further off, or in lava that arrives later,
  the usual rules hold, even if the gob dammed or pushed that lava. Braced crust still breaks if
  lava piles up high enough under it.
- **Bracing can outlast its lava.** Where braced lava has been scooped away, a hot gob that lands
  there can inherit the bracing.
- **The picture keeps rock wherever lava has lain,** so ground that's scooped clean still looks
  covered, and a splat that's scooped up again leaves a lump. A fern that has burned stays green
  wherever the lava doesn't cover it.
- **A hot gob's lava can bring the news "It has reached the sea",** even while the flow is inland.
- **New slope doesn't ask first,** and keeps the focus, so Space then starts another. It may need
  the connection, if the browser hasn't kept the page's files.
- **A leaves the focus alone,** unlike the button. If the button had it, Space then drops nothing.
- **Another can cover part of the vent** on a phone that's held sideways.

## The rules, and what's proved

The ten rules below are proved for every poke, scoop, twin, drop and tick, apart from what's marked
as only tested. There are 30 ticks in a second. They share three gaps:

- **The way from your hand to the lava, and back to the screen, is only tested.** The proofs cover
  what the lava does with each request. They don't show that a click, a key or a button makes the
  right request just once, or that the answer is shown, in the right place. That includes whether
  Scoop is on, when the stick lifts, and that a pause stops the lava and the gob.
- **Finding the cells in reach is partly tested.** It's proved that none is too far away. It's only
  tested that none is missed, and that a scoop or a twin thins them evenly.
- **The code isn't proved never to panic,** and a proof says nothing about a call that does.

1. **Molten and solid rock together always equal the whole units that have left the vent.** The
   three figures are the totals of the rock on the map and on the stick. A tick adds exactly the
   vent's supply, at the vent, and a poke adds and removes none. Lava flows only between cells that
   touch, and no cell ever holds less than nothing.
2. **An unprompted breakout happens where pressure most exceeds the crust's strength.** At regular
   times the crust breaks at that one spot, or nowhere if it holds everywhere. Holes come only from
   breakouts, the stick and an open vent, and each stays until its time is up. Away from holes and
   dropped gobs, a cold crust warms only beside warm skin, and lava takes new ground only beside
   skin that's still soft. That skin may be on rock that has set (see Limits).
   - Only tested: how pressure and strength are worked out, what counts as crust, its weak spots,
     that it's tried every 18 ticks, a hole's size and time, and that a hole really bares the lava.
     So is that no skin gets warmer than what was around it, that its numbers stay valid, and that
     lava doesn't burst again and again with nowhere to go.
3. **Rock that has fully set never flows again.** No cell ever loses solid rock, and the ground
   under it never changes. The total that has set never falls, counting what's on the stick.
4. **A poke that finds lava opens one hole,** in molten rock within the stick's reach, and closes no
   other. If there are open holes in that lava, it renews the nearest.
   - Only tested: how far the stick reaches, where in its reach a new hole goes, and what a miss is
     said to have hit.
5. **The lava does all that it's asked to, and reports it truly.** Each frame carries out its pokes,
   drops and requests for Another in order, and then runs just the ticks that were asked for, at the
   vent's setting. It reports what came of each request, and where each breakout was. The page asks
   for sparks, steam or a fern's fire wherever one is reported, and draws all that's in the air.
   - Only tested: where steam is reported, that sparks and steam are then made, and how they look.
6. **The stick never pokes the margin,** or drops a gob there. While it's held down on the map, it
   asks for a poke in every frame of play.
   - Only tested: where the map ends, and that the whole of it shows.
7. **No sound starts while the sound is off or the page is paused.** At any other time, asking for a
   sound starts one.
   - Only tested: that it's the right sound. Nothing checks how loud it is, or that it dies away.
8. **A press lifts only molten rock, and only if Scoop was on.** It lifts 60,000 units when it first
   finds lava, and 4,000 more in each later tick in lava, up to 180,000. If there's less within 3.4
   cells, it takes what there is. Scooping changes none of the three figures. Once the stick has
   lifted, the gob stops growing, and sets evenly over 150 ticks.
9. **A gob lands with exactly the units that it had.** A new press drops it, and then does nothing
   more. Its set part lands as solid rock and its molten part as bare lava, or all of it as solid
   rock if the tip is over the sea. The landing takes no rock from any cell, opens no hole, and
   changes the skin only where molten rock lands. If it lands wholly set, that adds no more to any
   lava's pressure than it adds to the strength of the crust there.
   - Only tested: the heap's shape, that it stays inside the walls, what counts as the sea, the
     land that it makes, the news of reaching the sea, and that a row of heaps turns a flow.
   - That's only the moment of landing. It's only tested that the crust goes on holding as the lava
     runs off the heap, that the bracing is no wider or stronger than it should be, and that it
     ends.
10. **A twin has exactly the units of the last gob that was dropped, and has set just as far.** It's
    all taken from molten rock within 3.4 cells of where the original first found lava. No other
    cell, no skin and no hole changes, and nor does Units erupted. After a drop, Another gives an
    empty stick a twin if there's that much lava there, and otherwise takes nothing. There's no twin
    unless one is asked for, and a stick that's pressed down can't ask.
    - Only tested: when the button shows, its sound and remarks, that it ends a pause and pokes
      nothing, that a double click keeps its twin, that no strand trails, and that New slope forgets
      the last gob.
    - Nothing promises that there will be enough lava. Away from the vent, there seldom is for a
      full gob, however long you wait.

These are only tested too:

- **The flow:** lava runs downhill and along tubes, stays off the map's edge, and sets when it's
  left alone. Skin is carried along, and crumples where it slows. A poke lets out a lobe, and a drag
  cuts a gash. The sea sets lava and raises steam.
- **What hasn't changed:** with nothing scooped, an eruption goes just as it did before there were
  gobs. Without Another, it goes just as it did before there were twins.
- **The page:** the picture, a splat's wrinkles, which ferns burn, New land, the pressure gauge, the
  controls, how long a remark stays, and that a resize leaves the lava alone. So is that it all fits
  with larger text, and that the picture comes back after a reset of the graphics.

No test looks at a toe's rounded shape or opens a real menu, and nobody has listened to the sounds.

It's a toy, with numbers chosen by eye. Sparks, steam, burning ferns and a splat's wrinkles are for
show, and carry no rock.

## The code

| In `site/src` | |
|-|-|
| `lava/` | The rules. Start with `rock.stet`, `crust.stet` and `eruption.stet` |
| `lava/rules.tests` | Watches whole eruptions, and checks the map after every tick |
| `grip.stet` | Decides whether each press pokes, scoops or drops, and what Another gives |
| `building.tests` | Builds splats, walls, islands and twins on a full-sized map |
| `picture/` | Paints the map, pixel by pixel |
| `scene.stet` | Runs all that as Wasm in a worker, at up to 30 frames a second |
| `session.stet` | The page's state and its main loop |
| `stage.stet`, `dashboard.stet`, `help.stet` | The canvas, the strip under it, and the guide |

The page uses Stet's look, icons, dialog, tooltips and shortcuts. It leaves out the toasts, since a
remark comes with every poke, and one line that's replaced hides less of the lava than a stack would.

To check it, run `stet prove --thorough` and `stet test --thorough --scripts`. The page's tests need
Chromium. The scripts in `test/` need Python too, and drive Chromium themselves, since a page test
can't change the size of the text or reset a canvas. To run one alone, use `stet build` and then
`SITE=site/tmp/site test/larger_text.py`, say. `proofs/found/` has the proofs that took a long
search, so commit what's added there.
