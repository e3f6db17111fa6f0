// Scooping a gob, carrying it and dropping it, and how each of those looks and sounds.
import test_tabs { BrowserTab, becomes_true, css, wait }

import ./sights {
  Listener, adds_up, black_gob, color_at, figure, figures, gob, greens, hot_gob, is_bare, is_on,
  is_pale, is_rock, is_sea, remark, sounds, square,
}
import ./steps {
  Spot, canvas, click, crust, crust_x, dry_ground, finger, lift_gob, move_to, open_page, open_sea,
  pool, press, release, resize,
}
import /site/src/audio { Speaker }
import /site/src/remarks

with test_tabs

test "only a press that begins with Scoop on lifts a gob, and a click lifts 60,000 units" {
  set_time_limit(5m)
  tab = open_page(1280, 760)
  expect not is_on(tab, "Scoop")
  press(tab, pool(tab))
  wait(2s)
  tab.press("g")
  wait(600ms)
  release(tab)
  expect gob(tab) == "" and is_on(tab, "Scoop")

  // At this rate a frame is one tick.
  tab.set_frame_rate(30)
  wait(400ms)
  click(tab, pool(tab))
  expect becomes_true(1s, () => gob(tab) != "")
  expect gob(tab) == "60,000 on the stick, 0% set" and remark(tab) == remarks.scooped
  expect adds_up(tab)
}

test "a stick that's dragged into lava during a pause lifts nothing until Play" {
  set_time_limit(3m)
  tab = open_page()
  tab.press("g")
  press(tab, Spot(pool(tab).x, 20))
  wait(600ms)
  tab.press("p")
  move_to(tab, pool(tab))
  tab.press("x")
  wait(1s)
  expect gob(tab) == "" and remark(tab).starts_with("That's only the ground.")
  tab.press("p")
  wait(2s)
  expect gob(tab) == hot_gob and remark(tab) == remarks.scooped
}

test "a gob sets in five seconds of play, and outlasts a pause and the margin but not New slope" {
  set_time_limit(5m)
  tab = open_page(1280, 760)
  lift_gob(tab)
  partly_set = "180,000 on the stick, 40% set"
  expect becomes_true(3s, () => gob(tab) == partly_set)
  tab.press("p")
  wait(1m)
  resize(tab, 800, 760)
  tab.press("x")
  margin = Spot(crust_x, 60)
  click(tab, margin)
  wait(600ms)
  expect gob(tab) == partly_set and adds_up(tab) and tab.is_visible("Play")

  // It goes on setting under a press in the margin.
  tab.press("x")
  tab.press("p")
  press(tab, margin)
  wait(2600ms)
  expect gob(tab) != black_gob
  wait(800ms)
  release(tab)
  expect gob(tab) == black_gob and adds_up(tab)

  tab.click("New slope")
  wait(1s)
  expect gob(tab) == "" and is_on(tab, "Scoop")
}

test "the gob hangs from the stick, trails a strand, and fades from yellow through red to black" {
  set_time_limit(5m)
  tab = open_page()
  lift_gob(tab)
  tip = pool(tab) - Spot(0, 100)
  move_to(tab, tip)
  wait(400ms)
  strand = square(tip + Spot(2, 25), 6, 1)
  expect greens(tab, strand).any(green => green > 100)
  yellow = color_at(tab, tip + Spot(3, -28))
  expect yellow.r > 240 and yellow.g > 180 and yellow.b < 130

  wait(2600ms)
  expect greens(tab, strand).all(green => green < 100)
  move_to(tab, Spot(700, 200))
  wait(200ms)
  on_gob = Spot(703, 172)
  red = color_at(tab, on_gob)
  expect red.r > 100 and red.r > 3 * max(red.g, red.b)

  wait(2400ms)
  black = color_at(tab, on_gob)
  expect max(black.r, black.b) < 60 and not is_sea(tab, on_gob) and is_sea(tab, Spot(670, 172))
}

test "a press that drops a gob ends a pause, and then neither cuts the crust nor scoops" {
  set_time_limit(5m)
  tab = open_page()
  lift_gob(tab)
  if each(false, true) { tab.press("g") }
  tab.press("p")
  press(tab, Spot(crust_x, 40))
  move_to(tab, crust(tab))
  wait(600ms)
  expect is_bare(tab, Spot(crust_x + 4.0, 40))

  // The stick's flame would pass for bare lava.
  move_to(tab, Spot(crust_x + 60.0, 400))
  wait(600ms)
  expect tab.is_visible("Pause") and gob(tab) == "" and remark(tab).starts_with("Splat!")
  expect not is_bare(tab, crust(tab)) and adds_up(tab)
}

test "a double click lifts a gob and drops it, before the page has heard of it" {
  set_time_limit(3m)
  tab = open_page()
  tab.press("g")
  for _ in 0..2 { click(tab, crust(tab)) }
  wait(600ms)
  expect gob(tab) == "" and remark(tab).starts_with("Splat!")
}

test "on the narrowest phone, a finger lifts a gob and drops it, and so does Space" {
  set_time_limit(3m)
  tab = open_page(300, 600)
  for box in tab.bounding_boxes(css(".dashboard button")) {
    expect box.x >= 0 and box.x + box.width <= 300 and box.y + box.height <= 600
  }

  lift_gob(tab, finger)
  click(tab, pool(tab) - Spot(112, 0), finger)
  wait(600ms)
  expect gob(tab) == "" and remark(tab).starts_with("Splat!")

  // Eight steps take the stick back to the pool.
  tab.focus(canvas)
  for _ in 0..8 { tab.press("right") }
  lift_gob(tab, :keyboard)
  for _ in 0..8 { tab.press("right") }
  tab.press("space")
  wait(600ms)
  expect gob(tab) == "" and is_bare(tab, pool(tab) + Spot(115, 0))
}

test "scooping and dropping each make their own sound, once" with Speaker = Listener {} {
  set_time_limit(3m)
  tab = open_page()
  tab.click("Sound")
  lift_gob(tab)
  expect sounds().count(sound => sound == :slurp) == 1 and not sounds().has(:plop)
  press(tab, dry_ground)
  wait(1s)
  expect sounds().filter(sound => sound is :slurp | :plop | :thud) == [:slurp, :plop]
}

test "a gob that has set lands as a lump, with no sparks and no glow" {
  set_time_limit(5m)
  tab = open_page()
  lift_gob(tab)
  wait(9s)
  (spot, lit_side) = (Spot(400, 43), Spot(397, 40))
  expect not is_rock(tab, lit_side)
  press(tab, spot)
  move_to(tab, Spot(700, 300))
  wait(600ms)
  expect is_rock(tab, lit_side) and remark(tab).starts_with("Thunk!")
  expect square(spot, 6, 4).all(it => color_at(tab, it).r < 130)
}

test "a gob that's dropped on a fern sets it alight for a while, and spreads into a wider splat" {
  set_time_limit(5m)
  tab = open_page(1280, 760)
  fern = Spot(750, 135)
  above = square(fern + Spot(8, -42), 5, 4)
  expect color_at(tab, fern).g > color_at(tab, fern).r
  lift_gob(tab)
  tab.press("g")
  press(tab, fern)
  move_to(tab, Spot(330, 400))
  wait(1400ms)

  // By now the sparks have gone out. A heap is 18 pixels in radius.
  expect above.any(spot => color_at(tab, spot).r > 200)
  expect [-22.0, 22.0].map(step => color_at(tab, fern + Spot(step, 0))).all(it => it.r > 3 * it.g)
  expect not is_bare(tab, Spot(420, 340))
  wait(2400ms)
  expect above.all(spot => color_at(tab, spot).r < 130)
}

// How many spots on two lines through `center` are darker than the rock on both sides of them.
fn grooves(tab: BrowserTab, center: Spot) -> Int {
  [Spot(1, 0), Spot(0, 1)].sum(step => {
    blues = List.filled_by(50, i => color_at(tab, center + step * F64(i - 25)).b)
    List.filled_by(44, i => min(blues[i], blues[i + 6]) - blues[i + 3]).count(depth => depth > 10)
  })
}

test "a splat sets into wrinkled rock" {
  set_time_limit(10m)
  tab = open_page(1280, 760)
  lift_gob(tab)
  wait(600ms)
  click(tab, Spot(200, 620))
  wait(600ms)
  move_to(tab, Spot(1200, 600))
  wait(1m)
  splat = Spot(202, 620)
  expect square(splat, 5, 8).all(spot => is_rock(tab, spot))
  expect grooves(tab, splat) >= 6
}

test "a gob that lands off the beach raises steam and leaves an island, with no news of the sea" {
  set_time_limit(5m)
  tab = open_page(1280, 760)
  (shallows, deeps, out_of_the_way) = (Spot(905, 150), Spot(1250, 150), Spot(1200, 600))
  expect is_sea(tab, shallows) and not is_sea(tab, shallows - Spot(45, 0))
  lift_gob(tab)
  wait(2s)
  click(tab, shallows)
  wait(600ms)
  move_to(tab, out_of_the_way)
  expect square(shallows - Spot(0, 15), 4, 8).count(spot => is_pale(tab, spot)) > 8
  land = tab.texts(css(".land dd"))
  expect "0.10 m²" <= land[0] <= "0.40 m²" and remark(tab).starts_with("Splash!") and adds_up(tab)
  wait(5s)
  expect is_rock(tab, shallows) and remark(tab).starts_with("Splash!")

  lift_gob(tab)
  click(tab, deeps)
  wait(600ms)
  move_to(tab, out_of_the_way)
  wait(5s)
  expect is_sea(tab, deeps) and tab.texts(css(".land dd")) == land
}

test "if the sea sets the last of the lava as a gob lands, the page says that it has all set" {
  set_time_limit(10m)
  tab = open_page(750, 360)
  tab.click("Shut")
  tab.press("g")
  press(tab, crust(tab))
  wait(2s)

  // The gob stays molten for as long as the stick is down, and here it keeps no hole open.
  move_to(tab, Spot(crust_x, 5))
  expect becomes_true(150s, () => gob(tab).starts_with("{figure(tab, "molten").with_commas()} on"))
  expect remark(tab) != remarks.all_set
  release(tab)
  click(tab, Spot(730, 100))
  wait(600ms)
  expect remark(tab) == remarks.all_set and figure(tab, "molten") == 0 and adds_up(tab)

  for spot in [crust(tab), Spot(400, 10), open_sea] {
    before = figures(tab)
    press(tab, spot)
    wait(1s)
    release(tab)
    expect gob(tab) == "" and figures(tab) == before
  }
}
