// How the map and the controls fit windows of each shape, and what a resize does.
import test_tabs { css, wait }

import ./sights { figures, is_bare, is_margin, is_sea }
import ./steps {
  Spot, canvas, click, crust, crust_x, finger, middle, move_to, open_page, press, resize,
}
import /site/src/stick { Hand }

with test_tabs

test "the sea is on the right, or at the bottom of an upright phone" {
  set_time_limit(3m)
  tab = open_page()
  expect is_sea(tab, Spot(740, 200))
  tab.resize(390, 800)
  wait(1s)
  expect is_sea(tab, Spot(100, tab.bounding_box(canvas).height - 5))
}

test "it fits a phone, where the lava flows down the screen and a finger finds it" {
  set_time_limit(3m)
  tab = open_page(360, 740)
  expect not tab.overflows_horizontally(css("html"))
  height = tab.bounding_box(canvas).height
  expect height > 550
  crust_y = crust_x * height / 750.0
  expect not is_bare(tab, Spot(180, crust_y))
  press(tab, Spot(178, crust_y), finger)
  wait(1s)
  expect is_bare(tab, Spot(180, crust_y))
}

test "it fits a small phone too" {
  set_time_limit(3m)
  tab = open_page(320, 568)
  expect not tab.overflows_horizontally(css("html"))
}

test "at any width, each control and figure is on the screen and clear of the others" {
  set_time_limit(3m)
  tab = open_page()
  tab.click("Pause")
  for width in 300..=1300 by 20 {
    tab.resize(width, 520)
    boxes = tab.bounding_boxes(css(".dashboard button, .dashboard dl > div"))
    expect boxes.size == 15
    for i, box in boxes {
      expect box.x >= 0 and box.x + box.width <= F64(width) and box.width >= 24
      expect not boxes[..i].any(other => other.overlaps(box))
    }
  }
}

test "however short the window is, the map has some room" {
  set_time_limit(3m)
  tab = open_page()
  for width in [300, 750, 1280] {
    for height in [40, 120] {
      resize(tab, width, height)
      expect tab.bounding_box(css(".scene")).height >= 48
      expect not is_margin(tab, Spot(F64(width) / 2.0, middle(tab)))
    }
  }
}

test "a window that's narrowed shows the whole slope between margins, with the same figures" {
  set_time_limit(3m)
  tab = open_page(1280, 760)
  tab.click("Pause")
  wait(400ms)
  before = figures(tab)

  resize(tab, 800, 760)
  expect is_bare(tab, Spot(87, middle(tab))) and is_sea(tab, Spot(799, middle(tab)))
  expect not is_margin(tab, Spot(0, middle(tab)))
  for side in [-1.0, 1.0] {
    expect not is_margin(tab, Spot(100, middle(tab) + side * 217.0))
    expect is_margin(tab, Spot(100, middle(tab) + side * 222.0))
  }

  expect figures(tab) == before

  resize(tab, 1280, 760)
  for corner in [Spot(3, 3), Spot(1276, 696)] { expect not is_margin(tab, corner) }
  expect figures(tab) == before
}

test "a phone that's turned upright shows the vent and the far sea, and a finger finds the crust" {
  set_time_limit(3m)
  tab = open_page(844, 300)
  resize(tab, 390, 700)
  height = tab.bounding_box(canvas).height
  expect is_bare(tab, Spot(195, height * 0.11)) and is_sea(tab, Spot(150, height - 1.0))
  expect is_margin(tab, Spot(90, 200)) and is_margin(tab, Spot(300, 200))

  crust_y = height * 0.29
  expect not is_bare(tab, Spot(197, crust_y))
  click(tab, Spot(195, crust_y), finger)
  wait(600ms)
  expect is_bare(tab, Spot(197, crust_y))
}

test "a resize under a held stick cuts no gash, and it goes on poking under the pointer" {
  set_time_limit(3m)
  hand = each(Hand.mouse, finger)
  tab = open_page()
  move_to(tab, crust(tab))
  press(tab, crust(tab), hand)
  wait(600ms)

  // The map is now three quarters of the size, so the same spot is 73 pixels further down the flow.
  resize(tab, 562, 520)
  move_to(tab, crust(tab) + Spot(1, 0), hand)
  wait(600ms)
  resize(tab, 750, 520)
  expect is_bare(tab, crust(tab) + Spot(74, 0))
  expect not is_bare(tab, crust(tab) + Spot(44, 0))
}
