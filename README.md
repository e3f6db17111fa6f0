# Poke the Lava

A lava flow creeps from a cinder cone down to the sea, and you have a stick. The lava's skin rides
along, wrinkles into ropes where the front slows, and hardens. Pressure builds behind that crust
until a weak spot, or your stick, lets out a new toe. At the shore it sets in bursts of steam, and
leaves land for later flows to cross. You can also pull up a gob, build with it, and ask for
another just like it.

Run `stet run --watch`, and open the address that it prints. Stet's pages are experimental, and
this one has been tried only in Chromium.

## How to use it

- **Click or tap** to poke. Poke an edge to let out a toe, hold to keep a hole open, or drag to cut
  a gash, which heals into ropes. With a keyboard, Tab to the lava and use the arrows and Space.
- **The stick lifts when the browser's menu opens,** or when the mouse next moves with its main
  button up, and that move cuts no gash. A finger's long press goes on holding.
- **A drag gets a remark** for the first thing that it hits, and another when it first finds lava.
- **Set the vent** to Shut, Trickle, Steady or Surge. Once it's shut, the flow sets in a couple of
  minutes, or longer if it has made a deep pond. The next has to find its way over or around it.
- **See under the crust** (X) to find where lava is running and where it's about to burst.
- P pauses, S turns the sound on or off, and ? opens the guide. A poke ends a pause.
- **While the page is paused,** the lava doesn't move and no sound starts.
- **A remark goes after eight seconds of play,** and saying it again restarts that time. Four stay
  until another replaces them: the welcome, the loading message, the failure to load, and "It has
  all set."
- **New slope** starts again, on a map that's shaped to the window. Nothing is saved. For someone
  who prefers less motion, every slope opens paused, with the flow in view.
- **The whole map always shows,** as large as fits, centered, unstretched, and turned so that the
  slope runs along the window's longer side. What's left over is a plain dark margin. Resizing
  never changes the eruption or its figures, and cuts no gash under a stick that's held down.
- **The stick can go in the margin,** but pokes only while its tip is on the map. A press there does
  nothing, and doesn't end a pause, until it's dragged onto the map. The arrows stay out of a
  margin that's narrower than one of their steps.

## Gobs

- **Scoop** (G) is off at first, and New slope leaves it alone. It counts as it was when a press
  began. With it on and the stick empty, a press pokes as usual, and lifts 60,000 molten units when
  it first finds lava. Each later tick in lava adds 4,000, up to 180,000. They come from within 3.4
  cells of the tip, each of which gives the same share of its lava. If there's less, it takes that.
- **A gob sets once the stick lifts,** evenly over 150 ticks, which is five seconds of play. Until
  then it stays molten, even if it's dragged over the ground, the sea or the margin. Its two parts
  count under Molten and Solid, and the page shows its units and the share that has set. New slope
  empties the stick.
- **The next press on the map drops it,** with Scoop on or off, and does nothing more but end a
  pause. A press in the margin drops it only if it's dragged onto the map, at the map's edge.
- **It lands as a rounded heap** within 3.4 cells of the tip, and inside the map's walls. The set
  part goes under any lava there, and is ground from then on. The molten part lands bare, and is
  lava like any other. If the tip is over the sea, it all sets as it lands.
- **A heap that stands clear of the sea is New land,** but "It has reached the sea" waits until
  flowing lava makes some. That may be a molten gob that has run down the beach.
- **A fern flares and smokes** for two seconds when lava first reaches its fronds. A gob that has
  set buries what it lands on, with no fire.
- **A splat wrinkles as it skins over,** and sets into ropes like the flow's. That's only for show.

## Another

- **Another** (A) shows in place of the gob's units whenever the stick is empty, from the first drop
  until New slope. It works with Scoop on or off. It does nothing while the stick holds a gob or is
  pressed down, even in the margin.
- **It puts a twin of the last gob that was dropped on the stick,** with the same units, and set
  just as far as that gob was on the stick, even if the sea then set the rest. The twin's set part
  moves from Molten to Solid, and from there it sets and drops like any gob.
- **The units come from within 3.4 cells of where the original first found lava,** as do those of a
  twin's twin. Each cell gives the same share of its lava. No hole opens, and no strand trails.
- **If there's too little lava left there, there's no twin.** Nothing is taken, the page says why,
  and it can be tried again. The ticket doesn't cover this. A scoop takes what there is, but a twin
  has to have exactly its original's units, and only the vent makes rock.
- **It ends a pause,** even if the lava then turns out to be too little. During a pause it works
  only if its button is showing.
- **Pressing the button never pokes the map under it,** and moves the focus to the lava, so that
  Space drops the twin. A finger that drops a gob where the button then appears doesn't press it.

## Limits

- **The map's edges are walls,** so lava fills the bay and then piles up. On a phone's map, ten
  minutes of Surge set in 150 seconds, but an hour of it left a pond that took 45 minutes.
- **Warm skin can stay on rock that has set.** Where a flow has set quickly and been left behind,
  its skin stops cooling, and can warm the next flow that arrives.
- **The picture keeps rock wherever lava has lain,** so ground that's scooped clean still looks
  covered. A fern that has burned stays green wherever the lava doesn't cover it.
- **Another goes as soon as there's a twin,** so the second half of a double click lands on the map,
  and drops the twin there.

## The rules, and what's proved

These are proved for every poke, scoop, twin, drop and tick. There are 30 ticks in a second. A proof
says nothing about a call that panics, and the code isn't proved never to panic.

1. **Molten and solid rock together always equal the whole units that have left the vent.** No cell
   ever holds less than nothing, a tick adds exactly the vent's supply, at the vent, and a poke adds
   and removes none. Lava is poured only between cells that touch. The three figures that are handed
   to the page are the totals of the rock as it then lies, on the map and on the stick.
2. **An unprompted breakout happens where pressure most exceeds the crust's strength.** The crust is
   tested every 18 ticks. It then breaks at that spot, or nowhere if it holds everywhere. Holes come
   only from breakouts, the stick and an open vent's mouth, and each stays until its time is up.
   Away from them, a cold crust warms only beside warm skin, and dry ground is covered only beside
   skin that isn't a crust. That skin needn't be on lava (see Limits). A gob that's
   dropped is the one exception (see rule 9).
   - Only tested: the formulas for pressure, for strength and for what counts as crust, the crust's
     weak spots, the figure of 18, a hole's size and time, and that a hole really does turn crust
     into bare lava. So is the rule that no other skin, such as a crust that's still warm, gets
     warmer than what was around it, that the skin's numbers are never NaN, and that lava doesn't
     burst again and again with nowhere to go.
3. **Rock that has fully set never flows again.** No cell's solid rock ever decreases, the ground
   under it never changes, and the stick opens holes only where there's molten rock.
4. **A poke that finds lava opens one hole,** within the stick's reach, and closes no other. If
   there are open holes in reach, it renews the nearest.
   - Only tested: that every cell in reach is looked at, where a new hole goes among them, and what
     a miss is said to have hit.
5. **A frame does what the page asked for, and reports it truly.** It carries out every poke, drop
   and Another that it was given, in order, and then runs just the ticks that were asked for, at the
   vent's setting. It reports what each poke hit, each drop, what came of each Another, and each
   breakout at its own cell. Given a frame, the page asks for sparks, steam and a fern's fire at
   each place that it reports, and it draws all that's in the air.
   - Only tested: turning a cell into a point on the map or the screen, where steam is reported,
     that the sparks and steam are then made, where and how each is drawn, and the loop that passes
     pokes to the worker and shows the frames that come back.
6. **The stick never pokes the margin,** or drops a gob there. It has a point for the worker in
   each frame while it's held on the map.
   - Only tested: where the map ends, that the whole of it shows, that a poke lands under the tip,
     and when the stick lifts.
7. **No sound starts while the sound is off or the page is paused.** Any other that's asked for is
   sent to the speaker. One that had already begun is left to die away.
   - Only tested: which sounds are asked for, and that the buttons turn the sound off and pause.
     No check covers the Web Audio code behind the speaker, beyond that it runs.
8. **A press lifts only molten rock, and only if Scoop was on.** A scoop in lava takes exactly
   60,000 units onto an empty stick, or 4,000 more up to 180,000, or else all that's in reach. It
   comes from within 3.4 cells, and the three figures don't change. A press scoops once as it first
   finds lava, and then at most once in a tick. Once the stick has lifted, each tick sets the gob by
   a 150th, rounded down, and adds nothing. **The total that has set never falls,** whether it's on
   the map or on the stick.
   - Only tested: that every cell in reach is counted and thinned evenly, what the page tells the
     worker about each press and when it lifts, and that a gob waits during a pause.
9. **A gob lands with exactly the units that it had.** A new press drops it, and then does nothing
   more. Its set part lands as solid rock and its molten part as bare lava, or all of it as solid
   rock if the tip is over the sea. No cell loses any rock, no hole opens, and no skin changes
   where no molten rock lands.
   - Only tested: the heap's shape, that it stays inside the walls, what counts as the sea, the
     land that it makes and the news that waits, and that a row of heaps turns a flow.
10. **A twin has exactly the units of the last gob that was dropped, and has set just as far.** It's
    all taken from molten rock within 3.4 cells of where the last press that lifted a gob first
    found lava. No other cell, no skin and no hole changes, and nor does Units erupted. Another
    gives an empty stick a twin whenever there has been a drop and there's that much lava there, and
    otherwise changes nothing. There's no twin unless one is asked for, and a stick that's pressed
    down can't ask.
    - Only tested: that every cell in reach is counted and thinned evenly, when the button shows,
      its key, sound and remarks, that it ends a pause and pokes nothing, that no strand trails, and
      that New slope forgets the last gob.

These are only tested too: that an eruption with nothing scooped goes just as it did before there
were gobs, that one without Another goes just as it did before there were twins, that a splat sets
wrinkled, that lava runs downhill and along tubes and stays off the map's edge, that skin is carried
along and crumples where it slows, that a poke lets out a lobe and a drag cuts a gash, that lava
sets when it's left alone, that the sea sets it and raises steam, the count of new land, the
pressure gauge, the picture, which ferns burn, the controls, how long a remark stays, and that a
pause or a resize leaves the lava alone. No test looks at a toe's rounded shape, and the tests only
signal a menu, without opening a real one. They check which sounds start, but nobody has listened to
them.

It's a toy, with numbers chosen by eye. Sparks, steam, burning ferns and a splat's wrinkles are for
show, and carry no rock.

## The code

| In `site/src` | |
|-|-|
| `lava/` | The rules. Start with `rock.stet`, `crust.stet` and `eruption.stet` |
| `lava/rules.tests` | Watches whole eruptions, and checks the map after every tick |
| `grip.stet` | Decides whether each press pokes, scoops or drops, and what Another gives |
| `building.tests` | Builds splats, walls, islands and twins on a full-sized map |
| `picture/` | Paints the map, pixel by pixel |
| `scene.stet` | Runs all that as Wasm in a worker, at up to 30 frames a second |
| `session.stet` | The page's state and its main loop |
| `stage.stet`, `dashboard.stet`, `help.stet` | The canvas, the strip under it, and the guide |

The page uses Stet's look, icons, dialog, tooltips and shortcuts. It leaves out the toasts, since a
remark comes with every poke, and one line that's replaced hides less of the lava than a stack would.

To check it, run `stet prove --thorough` and `stet test --thorough --scripts`. The page's tests need
Chromium. `proofs/found/` has the proofs that took a long search, so commit what's added there.
