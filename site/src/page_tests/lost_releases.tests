// The stick lifts even if the page never hears that a button or a key was let go.
import test_tabs { css, wait }

import ./sights { black_gob, gob, is_bare }
import ./steps { Spot, canvas, crust, finger, gather_gob, move_to, open_page, press }
import /site/src/stick { Hand }

with test_tabs

test "the stick is lifted if the focus leaves while Space is down" {
  set_time_limit(3m)
  tab = open_page()
  move_to(tab, crust(tab))
  tab.focus(canvas)
  tab.key_down("space")
  wait(1s)
  expect is_bare(tab, crust(tab))
  tab.focus("Sound")
  wait(7s)
  expect not is_bare(tab, crust(tab))
}

test "if a menu swallows the mouse's release, its next move cuts no gash and the hole heals" {
  set_time_limit(3m)
  tab = open_page()
  press(tab, crust(tab))
  wait(600ms)
  expect is_bare(tab, crust(tab))

  // This move has no button held, and goes along the crust to the middle of the stage.
  tab.fire_event(canvas, "contextmenu")
  tab.fire_event(canvas, "pointermove")
  wait(600ms)
  expect [40.0, 60.0].all(step => not is_bare(tab, crust(tab) + Spot(step, 0)))
  wait(7s)
  expect not is_bare(tab, crust(tab))
}

// A menu can swallow the release of a button or a key, but a long press signals one too. An event
// that's fired is the mouse's, with no button held.
table should_lift(hand: Hand, event: Str) -> Bool {
  :mouse    | _             => true
  :keyboard | "contextmenu" => true
  _         | _             => false
}

test "the stick lifts at any sign that its release was lost, anywhere on the page, and no other" {
  set_time_limit(5m)
  hand = each(Hand.mouse, finger, :keyboard)
  event = each("contextmenu", "pointermove", "pointerdown")
  target = if hand == :mouse { each(canvas, css(".dashboard")) } else { canvas }
  tab = open_page()
  move_to(tab, crust(tab))
  if hand == :keyboard { tab.focus(canvas) }
  press(tab, crust(tab), hand)
  wait(600ms)
  expect is_bare(tab, crust(tab))
  tab.fire_event(target, event)
  wait(7s)
  expect is_bare(tab, crust(tab)) == not should_lift(hand, event)
  expect not is_bare(tab, crust(tab) + Spot(60, 0))
}

test "a gob starts to set when a menu lifts the stick" {
  set_time_limit(3m)
  tab = open_page()
  gather_gob(tab)
  tab.fire_event(canvas, "contextmenu")
  wait(6s)
  expect gob(tab) == black_gob
}

test "a gob starts to set when the window loses the focus, with the mouse's button still down" {
  set_time_limit(5m)
  tab = open_page(1280, 760)
  gather_gob(tab)

  // This takes the focus from the window, but leaves it with its frames.
  tab.hide()
  tab.show()
  wait(8s)
  expect gob(tab) == black_gob
}
