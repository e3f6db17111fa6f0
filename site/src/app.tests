import random
import test_tabs { BrowserTab, TestColor, becomes_true, css, open_blank_tab, wait }

import ./audio { Sound, Speaker }
import ./remarks

with test_tabs

const canvas = css("canvas")

// Every frame has to be painted, so the tests ask for few of them, in a small window.
fn open_page(width: Int = 750, height: Int = 520) -> BrowserTab {
  tab = open_blank_tab()
  tab.resize(width, height)
  tab.set_frame_rate(5)
  tab.visit("/")
  wait(1s)
  tab
}

fn remark(tab: BrowserTab) -> Text { tab.texts(css("header p")).join("") }

fn poke(tab: BrowserTab, x: F64, y: F64) {
  tab.point_at(canvas, x, y)
  tab.pointer_down()
  tab.pointer_up()
  wait(600ms)
}

// The flow starts out along the middle of the stage, and has a crust by this far from the left.
const crust_x = 220.0

fn middle(tab: BrowserTab) -> F64 { tab.bounding_box(canvas).height / 2.0 }

fn figure(tab: BrowserTab, name: Str) -> Int {
  tab.texts(css(".{name} dd")).join("").replace(",", "").to_int() else panic("it's a number")
}

fn resize(tab: BrowserTab, width: Int, height: Int) {
  tab.resize(width, height)
  wait(400ms)
}

type Presser = mouse | finger | space

type Listener {}

Listener is Speaker {
  fn start(self, _sound: Sound, _level: F64) {}
}

fn sounds() -> List<Sound> { Speaker.start.calls.map(call => call.args.sound) }

// The points of a square, which has `count` of them along each side, `gap` pixels apart.
fn square(middle_at: (F64, F64), count: Int, gap: F64) -> List<(F64, F64)> {
  offsets = List.filled_by(count, i => (F64(i) - F64(count - 1) / 2.0) * gap)
  offsets.flat_map(down => offsets.map(right => (middle_at.0 + right, middle_at.1 + down)))
}

// Sparks and bare lava both have far more green in them than the crust or its glow.
fn greens(tab: BrowserTab, points: [(F64, F64)]) -> List<Int> {
  points.map(point => tab.color_at(canvas, point.0, point.1).g)
}

fn gob(tab: BrowserTab) -> Text { tab.texts(css(".gob")).join("") }

fn pool(tab: BrowserTab) -> (F64, F64) {
  stage = tab.bounding_box(canvas)
  if stage.width > stage.height { return (stage.width * 0.11, stage.height / 2.0) }
  (stage.width / 2.0, stage.height * 0.11)
}

// Presses the vent's pool for two seconds, and leaves the button down.
fn hold_pool(tab: BrowserTab) {
  tab.point_at(canvas, pool(tab).0, pool(tab).1)
  tab.pointer_down()
  wait(2s)
}

fn lift_gob(tab: BrowserTab) {
  if tab.attribute("Scoop", "aria-pressed") == "false" { tab.click("Scoop") }
  hold_pool(tab)
  expect gob(tab) == "180,000 on the stick, 0% set"
  tab.pointer_up()
}

fn adds_up(tab: BrowserTab) -> Bool {
  figure(tab, "molten") + figure(tab, "solid") == figure(tab, "erupted")
}

fn drop_gob(tab: BrowserTab) { poke(tab, 400, 130) }

fn gob_units(tab: BrowserTab) -> Text { gob(tab).cut(' ').0 }

// It does nothing if it neither ends a pause nor leaves anything to happen after Play.
fn expect_a_to_do_nothing(tab: BrowserTab) {
  before = (gob_units(tab), remark(tab))
  tab.press("p")
  tab.press("a")
  expect tab.is_visible("Play")
  tab.press("p")
  tab.press("a")
  wait(600ms)
  expect (gob_units(tab), remark(tab)) == before
}

test "Another shows from the first drop until New slope, and A does nothing without it" {
  set_time_limit(5m)
  tab = open_page(1280, 760)
  expect_a_to_do_nothing(tab)
  expect not tab.is_visible("Another")
  lift_gob(tab)
  expect_a_to_do_nothing(tab)
  expect not tab.is_visible("Another")
  units_at = tab.bounding_box(css(".gob"))

  drop_gob(tab)
  button = tab.bounding_box("Another")
  expect (button.x, button.y) == (units_at.x, units_at.y)
  tab.click("New slope")
  expect not tab.is_visible("Another")
  wait(1s)
  expect_a_to_do_nothing(tab)
  expect not tab.is_visible("Another") and gob(tab) == ""
}

test "with Scoop off, A gives a black gob's twin and the scooping sound, once however it repeats"
    with Speaker = Listener {} {
  set_time_limit(5m)
  tab = open_page(1280, 760)
  lift_gob(tab)
  wait(5400ms)
  drop_gob(tab)
  tab.press("g")
  tab.press("s")
  tab.key_down("a")
  wait(600ms)
  expect gob(tab) == "180,000 on the stick, 100% set" and adds_up(tab)
  expect remark(tab) == "Here's another. Press to drop it." and not tab.is_visible("Another")

  poke(tab, 420, 130)
  tab.key_repeat("a")
  wait(600ms)
  expect gob(tab) == "" and remark(tab).starts_with("Thunk!") and tab.is_visible("Another")
  expect sounds().count(sound => sound == :slurp) == 1
}

test "two clicks and A twice, all before the page has heard of a gob, give one twin with no strand" {
  set_time_limit(5m)
  tab = open_page(1280, 760)
  tab.set_frame_rate(30)
  tab.press("g")
  wait(400ms)
  (x, y) = (pool(tab).0, pool(tab).1 - 95.0)
  for spot in [pool(tab), (400.0, 130.0)] {
    tab.point_at(canvas, spot.0, spot.1)
    tab.pointer_down()
    tab.pointer_up()
  }

  tab.point_at(canvas, x, y)
  tab.press("a")
  tab.press("a")
  expect becomes_true(1s, () => gob(tab) != "")
  expect gob(tab) == "60,000 on the stick, 0% set" and remark(tab) == remarks.twinned
  wait(100ms)

  // The stick's shaft slants away to the right of where a strand would hang.
  expect greens(tab, square((x, y + 25.0), 6, 1)).all(green => green < 100)
}

test "A does nothing under the press that drops, and a click on Another ends a pause" {
  set_time_limit(5m)
  tab = open_page(1280, 760)
  lift_gob(tab)
  tab.point_at(canvas, 400, 130)
  tab.pointer_down()
  wait(600ms)
  expect_a_to_do_nothing(tab)
  tab.pointer_up()
  wait(600ms)
  expect gob(tab) == ""

  tab.click("Pause")
  tab.click("Another")
  wait(600ms)
  expect tab.is_visible("Pause") and gob(tab).starts_with("180,000 on the stick")
  expect remark(tab) == remarks.twinned

  // The lava has the focus, and the keyboard can press the button too.
  tab.press("space")
  wait(600ms)
  expect gob(tab) == "" and remark(tab).starts_with("Splat!")
  tab.press("tab")
  tab.press("space")
  wait(600ms)
  expect gob(tab).starts_with("180,000 on the stick") and tab.is_focused(canvas)
}

test "on the narrowest phone, Another is clear of all else, and a tap on it doesn't reach the map" {
  set_time_limit(5m)
  tab = open_page(300, 600)
  tab.tap("Scoop")
  tab.tap("See under the crust")
  tab.finger_down(canvas, pool(tab).0, pool(tab).1)
  wait(2s)
  tab.finger_up()
  tap_map(tab, 40, 200)

  (button, stage) = (tab.bounding_box("Another"), tab.bounding_box(canvas))
  expect button.x >= 0 and button.x + button.width <= 300 and button.height >= 24
  expect button.y >= 0 and button.y + button.height <= stage.height
  others = tab.bounding_boxes(css("h1, header p, .legend, .dashboard"))
  expect others.size == 4 and not others.any(other => other.overlaps(button))

  tab.tap("Another")
  wait(600ms)
  expect gob(tab).starts_with("180,000 on the stick") and remark(tab) == remarks.twinned

  // The button comes back under this finger, which mustn't count as a tap on it.
  tap_map(tab, button.x + button.width / 2.0, button.y + button.height / 2.0)
  expect gob(tab) == "" and tab.is_visible("Another") and remark(tab).starts_with("Splash!")
}

fn tap_map(tab: BrowserTab, x: F64, y: F64) {
  tab.finger_down(canvas, x, y)
  wait(400ms)
  tab.finger_up()
  wait(600ms)
}

test "with too little lava at its source, Another says so, and makes no twin and no sound"
    with Speaker = Listener {} {
  set_time_limit(5m)
  tab = open_page()
  tab.press("g")

  // The flow is too thin at its edge to give a full gob, so the pool makes up the rest.
  tab.point_at(canvas, crust_x, 40)
  tab.pointer_down()
  tab.point_at(canvas, crust_x, middle(tab))
  tab.point_at(canvas, pool(tab).0, pool(tab).1)
  wait(2s)
  expect gob(tab) == "180,000 on the stick, 0% set"
  tab.pointer_up()
  poke(tab, 730, 100)
  tab.press("s")
  tab.press("a")
  wait(600ms)
  expect gob(tab) == "" and remark(tab) == remarks.too_little_lava and tab.is_visible("Another")
  expect sounds().has(:rumble) and not sounds().has(:slurp) and adds_up(tab)
}

const black_gob = "180,000 on the stick, 100% set"

// Drops a black gob, and returns the middle of Another. From then on, a frame is one tick.
fn offer_black_twin(tab: BrowserTab) -> (F64, F64) {
  lift_gob(tab)
  wait(5400ms)
  poke(tab, 280, 250)
  tab.set_frame_rate(30)
  wait(400ms)
  button = tab.bounding_box("Another")
  (button.x + button.width / 2.0, button.y + button.height / 2.0)
}

fn press_map(tab: BrowserTab, presser: Presser, spot: (F64, F64)) {
  match presser {
    :mouse => {
      tab.point_at(canvas, spot.0, spot.1)
      tab.pointer_down()
      tab.pointer_up()
    }
    :finger => {
      tab.finger_down(canvas, spot.0, spot.1)
      tab.finger_up()
    }
    :space => tab.press("space")
  }
}

fn press_another(tab: BrowserTab, presser: Presser) {
  match presser {
    :mouse => tab.click("Another")
    :finger => tab.tap("Another")
    :space => tab.press_in("Another", "space")
  }
}

test "a double click or tap on Another leaves one twin on the stick, and a later one drops it" {
  set_time_limit(5m)
  (presser, width, height) = each((Presser.mouse, 1280, 760), (Presser.finger, 300, 600))
  tab = open_page(width, height)
  spot = offer_black_twin(tab)
  press_another(tab, presser)
  wait(150ms)
  press_map(tab, presser, spot)
  wait(1s)
  expect gob(tab) == black_gob and remark(tab) == remarks.twinned

  press_map(tab, presser, spot)
  wait(200ms)
  expect gob(tab) == "" and remark(tab).starts_with(if width == 300 { "Splash!" } else { "Thunk!" })
}

fn start_press(tab: BrowserTab, presser: Presser, spot: (F64, F64)) {
  // The button may not have gone yet.
  scene = css(".scene")
  match presser {
    :mouse => {
      tab.point_at(scene, spot.0, spot.1)
      tab.pointer_down()
    }
    :finger => tab.finger_down(scene, spot.0, spot.1)
    :space => tab.key_down("space")
  }
}

fn drag_and_release(tab: BrowserTab, presser: Presser, spot: (F64, F64)) {
  match presser {
    :mouse => {
      tab.point_at(canvas, spot.0, spot.1)
      tab.pointer_up()
    }
    :finger => {
      tab.finger_move(canvas, spot.0, spot.1)
      tab.finger_up()
    }
    :space => tab.key_up("space")
  }
}

test "a press drops a twin at once, unless it begins where Another has just been clicked" {
  set_time_limit(10m)
  tab = open_page()
  _ = offer_black_twin(tab)
  tab.set_frame_rate(10)
  button = tab.bounding_box("Another")
  (left, right) = (button.x, button.x + button.width)
  (top, bottom) = (button.y, button.y + button.height)
  inside = [(left + 4.0, top + 4.0), (right - 4.0, bottom - 4.0)]
  outside = [
    (left - 3.0, top + 9.0),
    (right + 3.0, top + 9.0),
    (left + 9.0, top - 3.0),
    (left + 9.0, bottom + 3.0),
  ]

  var dice = random.new(1), ignored = 0
  for _ in 0..48 {
    asker = [Presser.mouse, :mouse, :finger, :finger, :space][dice.below(5)]
    presser = [Presser.mouse, :mouse, :finger, :finger, :space][dice.below(5)]
    delay = [0ms, 250ms, 480ms, 520ms][dice.below(4)]
    spots = if dice.below(4) > 0 { inside[..] } else { outside[..] }
    spot = spots[dice.below(spots.size)]

    press_another(tab, asker)
    wait(delay)
    is_guarded = (asker != :space and delay < 500ms) or tab.is_visible("Another")
    is_ignored = is_guarded and presser != :space and inside.has(spot)
    start_press(tab, presser, spot)
    wait(600ms)
    expect gob(tab) == if is_ignored { black_gob } else { "" }
    drag_and_release(tab, presser, (crust_x, middle(tab)))
    wait(300ms)
    if is_ignored {
      expect gob(tab) == black_gob and remark(tab) == remarks.twinned
      ignored += 1
      tab.point_at(canvas, 400, 30)
      tab.press("space")
      wait(300ms)
    }

    expect gob(tab) == "" and remark(tab).starts_with("Thunk!")
  }

  expect 12 <= ignored <= 36
}

test "150 milliseconds after a click on Another, a press on dry ground or Space drops the twin" {
  set_time_limit(5m)
  tab = open_page(1280, 760)
  _ = offer_black_twin(tab)
  for presser in [Presser.mouse, :space] {
    tab.click("Another")
    wait(150ms)
    expect gob(tab) == black_gob
    press_map(tab, presser, (780.0, 110.0))
    wait(150ms)
    expect gob(tab) == "" and remark(tab).starts_with("Thunk!")
    wait(400ms)
  }
}

test "Another works again as soon as it's back, and a press that's ignored doesn't end a pause" {
  set_time_limit(5m)
  tab = open_page()
  spot = offer_black_twin(tab)
  for step in ["Another", "space", "Another", "p"] {
    if step == "Another" { tab.click(step) } else { tab.press(step) }
    wait(120ms)
  }

  press_map(tab, :mouse, spot)
  wait(200ms)
  expect gob(tab) == black_gob and tab.is_visible("Play")
}

const advice = "Scoop from the vent's pool, which refills while the vent is open."

test "a gob from the middle of the flow has no twin, and the page says where to get one that has" {
  set_time_limit(5m)
  (width, height, x, y) = each((1280, 760, 340.0, 350.0), (300, 600, 150.0, 135.0))
  tab = open_page(width, height)
  tab.press("g")
  tab.point_at(canvas, x, y)
  tab.pointer_down()
  wait(2s)
  tab.pointer_up()
  poke(tab, 30, 200)
  tab.press("a")
  wait(600ms)
  expect remark(tab) == "There's too little lava where that gob came from. {advice}"
  expect gob(tab) == "" and adds_up(tab)

  (words, stage) = (tab.bounding_box(css("header p")), tab.bounding_box(canvas))
  expect words.x >= 0 and words.x + words.width <= stage.width
  expect words.y >= 0 and words.y + words.height <= stage.height
  expect not tab.overflows_horizontally(css("header p"))
  expect not words.overlaps(tab.bounding_box("Another"))

  lift_gob(tab)
  poke(tab, 30, 200)
  tab.press("a")
  wait(600ms)
  expect gob_units(tab) == "180,000" and remark(tab) == remarks.twinned

  tab.press("?")
  expect tab.has_text(css(".guide"), advice)
}
