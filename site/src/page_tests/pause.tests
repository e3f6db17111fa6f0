// What a pause stops, what ends one, and when a slope opens paused.
import test_tabs { BrowserTab, TestColor, wait }

import ./sights { Listener, color_at, figure, figures, is_bare, row, sounds }
import ./steps { Spot, canvas, click, crust, middle, move_to, open_page, press, release, resize }
import /site/src/audio { Speaker }

with test_tabs

test "a pause stops the lava until Play or a poke, and isn't made up for" {
  set_time_limit(3m)
  tab = open_page()
  tab.click("Pause")
  wait(400ms)
  before = figure(tab, "erupted")
  wait(2s)
  expect figure(tab, "erupted") == before
  tab.click("Play")
  wait(1s)
  expect before < figure(tab, "erupted") <= before + 181_200
  tab.click("Pause")
  click(tab, crust(tab))
  wait(600ms)
  expect tab.is_visible("Pause") and is_bare(tab, crust(tab))
}

test "Space that's still held from before a pause doesn't end it" {
  set_time_limit(3m)
  tab = open_page()
  tab.focus(canvas)
  tab.key_down("space")
  tab.press("p")
  tab.key_repeat("space")
  expect tab.is_visible("Play")
}

test "a frame that the worker was making as the page was paused doesn't move the lava" {
  set_time_limit(3m)
  tab = open_page()
  tab.press("p")
  before = figures(tab)
  wait(1s)
  expect figures(tab) == before
}

// The colors along the flow, just to one side of where the stick is held.
fn flow_colors(tab: BrowserTab) -> List<TestColor> {
  row(Spot(130, middle(tab) - 40.0), 12, 15).map(spot => color_at(tab, spot))
}

test "whenever a pause begins, nothing short of Play or a poke moves the lava or starts a sound"
    with Speaker = Listener {} {
  set_time_limit(5m)
  tab = open_page()
  tab.click("Sound")
  press(tab, crust(tab))
  wait(600ms)

  // The worker is busy at the first of these moments, and idle at the second.
  wait(each(200ms, 300ms))
  tab.press("p")
  before = (figures(tab), flow_colors(tab), sounds())

  // The stick is alight, and would hiss in the sea.
  move_to(tab, Spot(730, middle(tab)))
  for key in ["x", "s", "s", "x"] {
    tab.press(key)
    wait(400ms)
  }

  release(tab)
  tab.click("Surge")
  resize(tab, 390, 700)
  resize(tab, 750, 520)
  expect (figures(tab), flow_colors(tab), sounds()) == before

  tab.click("Play")
  wait(1s)
  expect figures(tab) != before.0 and flow_colors(tab) != before.1 and sounds() != before.2
}

test "the view under the crust comes and goes, even during a pause" {
  set_time_limit(3m)
  tab = open_page()
  tab.click("Pause")
  wait(400ms)
  (color, erupted) = (color_at(tab, crust(tab)), figure(tab, "erupted"))
  tab.click("See under the crust")
  wait(600ms)
  expect tab.is_visible("Near bursting") and color_at(tab, crust(tab)) != color
  tab.click("See under the crust")
  wait(600ms)
  expect not tab.is_visible("Near bursting") and color_at(tab, crust(tab)) == color
  expect figure(tab, "erupted") == erupted
}

test "pressing X during a pause starts no sound" with Speaker = Listener {} {
  set_time_limit(3m)
  tab = open_page()
  tab.click("Sound")
  wait(1s)
  tab.click("Pause")
  wait(400ms)
  heard = sounds()
  expect heard.has(:rumble)
  for _ in 0..2 {
    tab.press("x")
    wait(600ms)
  }

  expect sounds() == heard
}

// This is thirty seconds of Steady, on the small window's map.
const head_start = 30 * 181_200

fn is_flow_in_view(tab: BrowserTab) -> Bool { is_bare(tab, Spot(92, middle(tab))) }

test "for someone who prefers less motion, it opens paused, with the flow in view" {
  set_time_limit(3m)
  tab = open_page(less_motion: true)
  expect tab.is_visible("Play") and figure(tab, "erupted") == head_start and is_flow_in_view(tab)
}

test "for someone who prefers less motion, a new slope opens paused too" {
  set_time_limit(3m)
  tab = open_page(less_motion: true)
  tab.click("Play")
  wait(1s)
  tab.click("New slope")
  wait(2s)
  expect tab.is_visible("Play") and figure(tab, "erupted") == head_start and is_flow_in_view(tab)
}

test "whether a new slope plays depends only on the preference for less motion as it then stands" {
  set_time_limit(3m)
  (prefers_less, was_paused) = (each(false, true), each(false, true))
  tab = open_page()
  if was_paused { tab.click("Pause") }
  tab.set_reduced_motion(prefers_less)
  tab.click("New slope")
  wait(1s)
  expect tab.is_visible(if prefers_less { "Play" } else { "Pause" })
  expect (figure(tab, "erupted") == head_start) == prefers_less
  expect is_flow_in_view(tab)
}
