// Pokes and drags by each hand, and what the page says of them.
import test_tabs { BrowserTab, wait }

import ./sights { color_at, is_bare, remark, row }
import ./steps {
  Spot, canvas, click, crust, dry_ground, finger, move_to, open_page, open_sea, press, release,
}
import /site/src/remarks

with test_tabs

test "a poke bares the lava under the crust, which then skins over" {
  set_time_limit(3m)
  tab = open_page()
  expect remark(tab) == remarks.welcome and not is_bare(tab, crust(tab))
  click(tab, crust(tab))
  wait(600ms)
  expect remark(tab).starts_with("You're through!") and is_bare(tab, crust(tab))
  wait(6s)
  expect not is_bare(tab, crust(tab))
}

test "a held finger keeps its hole open, until the touch is canceled" {
  set_time_limit(3m)
  tab = open_page()
  press(tab, crust(tab), finger)
  wait(7s)
  expect is_bare(tab, crust(tab))
  tab.cancel_touch()
  wait(7s)
  expect not is_bare(tab, crust(tab))
}

test "a quick drag cuts a gash from end to end" {
  set_time_limit(3m)
  tab = open_page()
  way = row(crust(tab), 4, 20)
  expect way.all(spot => not is_bare(tab, spot))

  // No time passes, so it's all over between two frames.
  press(tab, way[0])
  move_to(tab, way[3])
  release(tab)
  wait(600ms)
  expect way.all(spot => is_bare(tab, spot))
}

test "the keyboard moves the stick and pokes" {
  set_time_limit(3m)
  tab = open_page()
  tab.focus(canvas)
  for _ in 0..30 { tab.press("right") }
  tab.press("space")
  wait(600ms)
  expect remark(tab).starts_with("That's the sea.")
}

// Whether anything redder than the sea is drawn in a short row that starts at the spot.
fn is_sea_covered(tab: BrowserTab, start: Spot) -> Bool {
  row(start, 9, 4).map(spot => color_at(tab, spot)).any(color => color.r > color.b)
}

test "the stick follows the pointer, with a flame once it has been in the lava" {
  set_time_limit(3m)
  tab = open_page()
  (tip, shaft, flame) = (Spot(680, 160), Spot(680, 260), Spot(680, 125))
  expect not is_sea_covered(tab, shaft)
  move_to(tab, tip)
  wait(1s)
  expect is_sea_covered(tab, shaft) and not is_sea_covered(tab, flame)
  click(tab, crust(tab))
  wait(600ms)
  move_to(tab, tip)
  wait(1s)
  expect is_sea_covered(tab, flame)
}

test "a poke that misses says what it hit" {
  set_time_limit(3m)
  tab = open_page()
  click(tab, dry_ground)
  wait(600ms)
  expect remark(tab).starts_with("That's only the ground.") and not is_bare(tab, dry_ground)
  click(tab, open_sea)
  wait(600ms)
  expect remark(tab).starts_with("That's the sea.")
}

test "a drag from the ground says that it's through once it cuts the crust, and then says no more" {
  set_time_limit(3m)
  tab = open_page(300, 600)
  press(tab, Spot(30, 135), finger)
  wait(600ms)
  expect remark(tab).starts_with("That's only the ground.")
  move_to(tab, Spot(150, 135), finger)
  wait(600ms)
  expect remark(tab).starts_with("You're through!")
  move_to(tab, Spot(150, 440), finger)
  wait(600ms)
  expect remark(tab).starts_with("You're through!")
}

test "a remark goes after eight seconds of play, and a pause doesn't count" {
  set_time_limit(3m)
  tab = open_page(1280, 760)
  click(tab, Spot(700, 100))
  wait(7s)
  expect remark(tab).starts_with("That's only the ground.")
  wait(2s)
  expect remark(tab) == ""

  click(tab, Spot(700, 100))
  wait(600ms)
  tab.click("Pause")
  wait(1m)
  expect remark(tab).starts_with("That's only the ground.")
}

test "the welcome stays, and a remark that's said again gets its whole time again" {
  set_time_limit(3m)
  tab = open_page()
  wait(9s)
  expect remark(tab) == remarks.welcome
  for _ in 0..2 {
    click(tab, dry_ground)
    wait(7s)
    expect remark(tab).starts_with("That's only the ground.")
  }
}
