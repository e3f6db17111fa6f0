// The stick in the margin, which is what's left of the stage once a resize has changed its shape.
import test_tabs { BrowserTab, wait }

import ./sights { is_bare, is_margin, remark, row }
import ./steps {
  Spot, canvas, click, crust, crust_x, middle, move_to, open_page, press, release, resize,
}
import /site/src/remarks

with test_tabs

test "a press in the margin does nothing until it's dragged onto the map" {
  set_time_limit(3m)
  tab = open_page(1280, 760)
  resize(tab, 800, 760)
  margin = Spot(crust_x, 105)
  click(tab, margin)
  wait(600ms)
  expect remark(tab) == remarks.welcome

  tab.click("Pause")
  press(tab, margin)
  move_to(tab, Spot(crust_x + 2.0, 60))
  wait(600ms)
  expect tab.is_visible("Play") and remark(tab) == remarks.welcome

  way = [-30.0, 0.0, 30.0].map(down => crust(tab) + Spot(6, down))
  expect way.all(spot => not is_bare(tab, spot))
  move_to(tab, Spot(crust_x + 2.0, 600))
  release(tab)
  wait(600ms)
  expect tab.is_visible("Pause") and remark(tab).starts_with("You're through!")
  expect way.all(spot => is_bare(tab, spot))
}

test "the arrows take the stick into a wide margin, where Space does nothing, and back" {
  set_time_limit(3m)
  tab = open_page(750, 360)
  resize(tab, 750, 700)
  tab.focus(canvas)
  for _ in 0..12 { tab.press("up") }
  tab.press("space")
  wait(600ms)
  expect remark(tab) == remarks.welcome
  for _ in 0..2 { tab.press("down") }
  tab.press("space")
  wait(600ms)
  expect remark(tab).starts_with("That's only the ground.")
}

// Whether nothing is drawn in the margin at this height, near the sea's end of the map.
fn is_plain_margin(tab: BrowserTab, y: F64) -> Bool {
  row(Spot(640, y), 20, 4).all(spot => is_margin(tab, spot))
}

test "steam stays out of the margin, but the stick takes its flame there and leaves no trail" {
  set_time_limit(3m)
  tab = open_page(750, 360)
  resize(tab, 750, 700)
  edge = middle(tab) - 135.0
  sea_by_edge = Spot(660, edge + 3.0)
  expect is_plain_margin(tab, edge - 15.0) and not is_margin(tab, sea_by_edge)

  click(tab, crust(tab))
  wait(600ms)
  move_to(tab, Spot(660, edge - 40.0))
  wait(1s)
  expect not is_plain_margin(tab, edge - 75.0)

  // Putting it out at the very edge raises a cloud.
  click(tab, sea_by_edge)
  wait(600ms)
  move_to(tab, Spot(100, middle(tab)))
  wait(1600ms)
  expect is_plain_margin(tab, edge - 15.0) and is_plain_margin(tab, edge - 75.0)
}
