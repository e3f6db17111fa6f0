// What the flow does by itself, as the page shows it.
import test_tabs { BrowserTab, becomes_true, css, wait }

import ./sights { Listener, figure, greens, is_bare, is_pale, remark, sounds, square }
import ./steps { Spot, click, crust, move_to, open_page }
import /site/src/audio { Speaker }
import /site/src/remarks

with test_tabs

fn pressure(tab: BrowserTab) -> Int {
  percent = tab.attribute(css(".strain"), "aria-valuenow")?.to_int() else panic("it's a number")
  covered = tab.bounding_box(css(".strain div")).width / tab.bounding_box(css(".strain")).width
  expect (covered * 100.0).is_near(F64(100 - percent), 1.0)
  percent
}

test "a whole eruption builds land, sets for good, and is crossed by the next" {
  set_time_limit(10m)
  tab = open_page(750, 360)
  expect becomes_true(60s, () => remark(tab) == remarks.first_land)
  expect tab.texts(css(".land dd")) != ["0.00 m²"]
  tab.click("Pause")
  wait(1s)
  expect pressure(tab) > 50

  tab.click("Play")
  tab.click("Shut")
  expect becomes_true(150s, () => remark(tab) == remarks.all_set)
  wait(9s)
  expect remark(tab) == remarks.all_set
  click(tab, crust(tab))
  wait(600ms)
  expect remark(tab).starts_with("That has set for good.") and not is_bare(tab, crust(tab))
  expect figure(tab, "molten") == 0 and figure(tab, "solid") == figure(tab, "erupted")
  expect pressure(tab) == 0

  tab.click("Surge")
  wait(1s)
  expect remark(tab) == remarks.revived
  wait(14s)
  expect remark(tab) == ""
  click(tab, crust(tab))
  wait(600ms)
  expect remark(tab).starts_with("You're through!")
}

test "pale steam shows over the shore once the flow gets there, and not inland" {
  set_time_limit(5m)
  tab = open_page(750, 360)
  (shore, inland) = (square(Spot(570, 130), 8, 20), square(Spot(270, 130), 8, 20))

  // The surf is only a thin line.
  expect shore.count(spot => is_pale(tab, spot)) < 3
  expect becomes_true(60s, () => remark(tab) == remarks.first_land)
  wait(4s)
  expect shore.count(spot => is_pale(tab, spot)) > 8
  expect not inland.any(spot => is_pale(tab, spot))
}

test "sparks show around an unprompted breakout" with Speaker = Listener {} {
  set_time_limit(5m)
  tab = open_page(750, 360)
  front = square(Spot(420, 134), 30, 3.5)

  // The stick would be in the way.
  move_to(tab, Spot(700, 200))

  // A pop tells of a breakout, just before anything shows.
  tab.click("Sound")
  expect becomes_true(10s, () => sounds().has(:pop))
  before = greens(tab, front)
  wait(200ms)
  during = greens(tab, front)
  wait(1s)
  after = greens(tab, front)

  // By now the crust has opened, and the sparks have gone out.
  var opened = List<Spot>(), flashes = List<Spot>()
  for i, spot in front {
    if after[i] > before[i] + 100 { opened.push(spot) }
    if during[i] > max(before[i], after[i]) + 50 { flashes.push(spot) }
  }

  // A glowing crack may drift past a spot too, so one flash isn't enough.
  expect flashes.size >= 3
  expect flashes.all(flash => opened.any(hole => (flash.x - hole.x).hypot(flash.y - hole.y) < 60))
}

test "a frame runs six ticks at most, so a slow device gets slower lava" {
  set_time_limit(3m)
  (frames_a_second, units) = each((2, 362_400), (5, 906_000))
  tab = open_page()
  tab.set_frame_rate(frames_a_second)
  wait(1s)
  before = figure(tab, "erupted")
  wait(5s)
  expect figure(tab, "erupted") == before + units
}
