// When Another shows, the twin that it gives, and how its button guards against stray presses.
import random
import test_tabs { BrowserTab, becomes_true, css, role, wait }

import ./sights {
  Listener, adds_up, black_gob, gob, greens, hot_gob, is_on, remark, sounds, square,
}
import ./steps {
  Spot, canvas, click, click_button, crust, crust_x, drop_black_gob, dry_ground, finger, lift_gob,
  move_to, open_page, pool, press, release,
}
import /site/src/audio { Speaker }
import /site/src/remarks
import /site/src/stick { Hand }

with test_tabs

// These are for a window of 1280 by 760, where the first two are dry ground.
const above_the_flow = Spot(400, 130)
const near_the_beach = Spot(780, 110)
const middle_of_the_flow = Spot(340, 350)

fn gob_units(tab: BrowserTab) -> Text { gob(tab).cut(' ').0 }

fn middle_of_button(tab: BrowserTab) -> Spot {
  button = tab.bounding_box("Another")
  Spot(button.x + button.width / 2.0, button.y + button.height / 2.0)
}

// It does nothing if it neither ends a pause nor leaves anything to happen after Play.
fn expect_a_to_do_nothing(tab: BrowserTab) {
  before = (gob_units(tab), remark(tab))
  tab.press("p")
  tab.press("a")
  expect tab.is_visible("Play")
  tab.press("p")
  tab.press("a")
  wait(600ms)
  expect (gob_units(tab), remark(tab)) == before
}

test "Another shows from the first drop until New slope, and A does nothing without it" {
  set_time_limit(5m)
  tab = open_page(1280, 760)
  expect_a_to_do_nothing(tab)
  expect not tab.is_visible("Another")
  lift_gob(tab)
  expect_a_to_do_nothing(tab)
  expect not tab.is_visible("Another")
  units_at = tab.bounding_box(css(".gob"))

  click(tab, above_the_flow)
  wait(600ms)
  button = tab.bounding_box("Another")
  expect (button.x, button.y) == (units_at.x, units_at.y)
  tab.click("New slope")
  expect not tab.is_visible("Another")
  wait(1s)
  expect_a_to_do_nothing(tab)
  expect not tab.is_visible("Another") and gob(tab) == ""
}

test "with Scoop off, A gives a black gob's twin and the scooping sound, once however it repeats"
    with Speaker = Listener {} {
  set_time_limit(5m)
  tab = open_page(1280, 760)
  drop_black_gob(tab, above_the_flow)
  tab.press("g")
  tab.press("s")
  tab.key_down("a")
  wait(600ms)
  expect gob(tab) == black_gob and adds_up(tab)
  expect remark(tab) == "Here's another. Press to drop it." and not tab.is_visible("Another")

  click(tab, above_the_flow + Spot(20, 0))
  wait(600ms)
  tab.key_repeat("a")
  wait(600ms)
  expect gob(tab) == "" and remark(tab).starts_with("Thunk!") and tab.is_visible("Another")
  expect sounds().count(sound => sound == :slurp) == 1
}

test "two clicks and A twice, all before the page has heard of a gob, give one twin with no strand" {
  set_time_limit(5m)
  tab = open_page(1280, 760)
  tab.set_frame_rate(30)
  tab.press("g")
  wait(400ms)
  tip = pool(tab) - Spot(0, 95)
  for spot in [pool(tab), above_the_flow] { click(tab, spot) }
  move_to(tab, tip)
  tab.press("a")
  tab.press("a")
  expect becomes_true(1s, () => gob(tab) != "")
  expect gob(tab) == "60,000 on the stick, 0% set" and remark(tab) == remarks.twinned
  wait(100ms)

  // The stick's shaft slants away to the right of where a strand would hang.
  expect greens(tab, square(tip + Spot(0, 25), 6, 1)).all(green => green < 100)
}

test "A does nothing under the press that drops, and a click on Another ends a pause" {
  set_time_limit(5m)
  tab = open_page(1280, 760)
  lift_gob(tab)
  press(tab, above_the_flow)
  wait(600ms)
  expect_a_to_do_nothing(tab)
  release(tab)
  wait(600ms)
  expect gob(tab) == ""

  tab.click("Pause")
  tab.click("Another")
  wait(600ms)
  expect tab.is_visible("Pause") and gob(tab).starts_with("180,000 on the stick")
  expect remark(tab) == remarks.twinned

  // The lava has the focus, and the keyboard can press the button too.
  tab.press("space")
  wait(600ms)
  expect gob(tab) == "" and remark(tab).starts_with("Splat!")
  tab.press("tab")
  tab.press("space")
  wait(600ms)
  expect gob(tab).starts_with("180,000 on the stick") and tab.is_focused(canvas)
}

test "A leaves the focus on another control, so Space works that control and drops nothing" {
  set_time_limit(5m)
  tab = open_page(1280, 760)
  drop_black_gob(tab, near_the_beach)
  tab.focus("Sound")
  tab.press("a")
  wait(600ms)
  expect gob(tab) == black_gob and tab.is_focused(role(:button, "Sound"))
  tab.press("space")
  wait(600ms)
  expect gob(tab) == black_gob and is_on(tab, "Sound")
}

test "with too little lava at its source, Another says so, and makes no twin and no sound"
    with Speaker = Listener {} {
  set_time_limit(5m)
  tab = open_page()
  tab.press("g")

  // The flow is too thin at its edge to give a full gob, so the pool makes up the rest.
  press(tab, Spot(crust_x, 40))
  move_to(tab, crust(tab))
  move_to(tab, pool(tab))
  wait(2s)
  expect gob(tab) == hot_gob
  release(tab)
  click(tab, Spot(730, 100))
  wait(600ms)
  tab.press("s")
  tab.press("a")
  wait(600ms)
  expect gob(tab) == "" and remark(tab) == remarks.too_little_lava and tab.is_visible("Another")
  expect sounds().has(:rumble) and not sounds().has(:slurp) and adds_up(tab)
}

test "A ends a pause even if there's too little lava for a twin" {
  set_time_limit(5m)
  tab = open_page(1280, 760)
  tab.press("g")
  press(tab, middle_of_the_flow)
  wait(2s)
  release(tab)
  click(tab, near_the_beach)
  wait(600ms)
  tab.click("Pause")
  tab.press("a")
  wait(600ms)
  expect tab.is_visible("Pause") and gob(tab) == "" and remark(tab) == remarks.too_little_lava
}

const advice = "Scoop from the vent's pool, which refills while the vent is open."

test "a gob from the middle of the flow has no twin, and the page says where to get one that has" {
  set_time_limit(5m)
  (width, height, source) = each((1280, 760, middle_of_the_flow), (300, 600, Spot(150, 135)))
  tab = open_page(width, height)
  ground = Spot(30, 200)
  tab.press("g")
  press(tab, source)
  wait(2s)
  release(tab)
  click(tab, ground)
  wait(600ms)
  tab.press("a")
  wait(600ms)
  expect remark(tab) == "There's too little lava where that gob came from. {advice}"
  expect gob(tab) == "" and adds_up(tab)

  (words, stage) = (tab.bounding_box(css("header p")), tab.bounding_box(canvas))
  expect words.x >= 0 and words.x + words.width <= stage.width
  expect words.y >= 0 and words.y + words.height <= stage.height
  expect not tab.overflows_horizontally(css("header p"))
  expect not words.overlaps(tab.bounding_box("Another"))

  lift_gob(tab)
  click(tab, ground)
  wait(600ms)
  tab.press("a")
  wait(600ms)
  expect gob_units(tab) == "180,000" and remark(tab) == remarks.twinned

  tab.press("?")
  expect tab.has_text(css(".guide"), advice)
}

test "on the narrowest phone, Another is clear of all else, and a tap on it doesn't reach the map" {
  set_time_limit(5m)
  tab = open_page(300, 600)
  tab.tap("See under the crust")
  lift_gob(tab, finger)
  press(tab, Spot(40, 200), finger)
  wait(400ms)
  release(tab, finger)
  wait(600ms)

  (button, stage) = (tab.bounding_box("Another"), tab.bounding_box(canvas))
  expect button.x >= 0 and button.x + button.width <= 300 and button.height >= 24
  expect button.y >= 0 and button.y + button.height <= stage.height
  others = tab.bounding_boxes(css("h1, header p, .legend, .dashboard"))
  expect others.size == 4 and not others.any(other => other.overlaps(button))

  spot = middle_of_button(tab)
  tab.tap("Another")
  wait(600ms)
  expect gob(tab).starts_with("180,000 on the stick") and remark(tab) == remarks.twinned

  // The button comes back under this finger, which mustn't count as a tap on it.
  press(tab, spot, finger)
  wait(400ms)
  release(tab, finger)
  wait(600ms)
  expect gob(tab) == "" and tab.is_visible("Another") and remark(tab).starts_with("Splash!")
}

// Leaves Another showing, with a black gob's twin to give. From then on, a frame is one tick.
fn offer_black_twin(tab: BrowserTab) {
  drop_black_gob(tab, Spot(280, 250))
  tab.set_frame_rate(30)
  wait(400ms)
}

test "a double click or tap on Another leaves one twin on the stick, and a later one drops it" {
  set_time_limit(5m)
  (hand, width, height) = each((Hand.mouse, 1280, 760), (finger, 300, 600))
  tab = open_page(width, height)
  offer_black_twin(tab)
  spot = middle_of_button(tab)
  click_button(tab, "Another", hand)
  wait(150ms)
  click(tab, spot, hand)
  wait(1s)
  expect gob(tab) == black_gob and remark(tab) == remarks.twinned

  click(tab, spot, hand)
  wait(200ms)
  expect gob(tab) == "" and remark(tab).starts_with(if width == 300 { "Splash!" } else { "Thunk!" })
}

test "a press drops a twin at once, unless it begins where Another has just been clicked" {
  set_time_limit(10m)
  tab = open_page()
  offer_black_twin(tab)
  tab.set_frame_rate(10)
  button = tab.bounding_box("Another")
  (left, right) = (button.x, button.x + button.width)
  (top, bottom) = (button.y, button.y + button.height)
  inside = [Spot(left + 4.0, top + 4.0), Spot(right - 4.0, bottom - 4.0)]
  outside = [
    Spot(left - 3.0, top + 9.0),
    Spot(right + 3.0, top + 9.0),
    Spot(left + 9.0, top - 3.0),
    Spot(left + 9.0, bottom + 3.0),
  ]

  hands = [Hand.mouse, :mouse, finger, finger, :keyboard]
  var dice = random.new(1), ignored = 0
  for _ in 0..48 {
    asker = hands[dice.below(hands.size)]
    presser = hands[dice.below(hands.size)]
    delay = [0ms, 250ms, 480ms, 520ms][dice.below(4)]
    spots = if dice.below(4) > 0 { inside[..] } else { outside[..] }
    spot = spots[dice.below(spots.size)]

    click_button(tab, "Another", asker)
    wait(delay)
    is_guarded = (asker != :keyboard and delay < 500ms) or tab.is_visible("Another")
    is_ignored = is_guarded and presser != :keyboard and inside.has(spot)

    // The button may not have gone yet, so the press isn't always on the canvas.
    press(tab, spot, presser, target: css(".scene"))
    wait(600ms)
    expect gob(tab) == if is_ignored { black_gob } else { "" }
    move_to(tab, crust(tab), presser)
    release(tab, presser)
    wait(300ms)
    if is_ignored {
      expect gob(tab) == black_gob and remark(tab) == remarks.twinned
      ignored += 1
      move_to(tab, dry_ground)
      tab.press("space")
      wait(300ms)
    }

    expect gob(tab) == "" and remark(tab).starts_with("Thunk!")
  }

  expect 12 <= ignored <= 36
}

test "150 milliseconds after a click on Another, a press on dry ground or Space drops the twin" {
  set_time_limit(5m)
  tab = open_page(1280, 760)
  offer_black_twin(tab)
  for hand in [Hand.mouse, :keyboard] {
    tab.click("Another")
    wait(150ms)
    expect gob(tab) == black_gob
    click(tab, near_the_beach, hand)
    wait(150ms)
    expect gob(tab) == "" and remark(tab).starts_with("Thunk!")
    wait(400ms)
  }
}

test "Another works again as soon as it's back, and a press that's ignored doesn't end a pause" {
  set_time_limit(5m)
  tab = open_page()
  offer_black_twin(tab)
  spot = middle_of_button(tab)
  for step in ["Another", "space", "Another", "p"] {
    if step == "Another" { tab.click(step) } else { tab.press(step) }
    wait(120ms)
  }

  click(tab, spot)
  wait(200ms)
  expect gob(tab) == black_gob and tab.is_visible("Play")
}
