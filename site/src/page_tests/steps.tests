// What a visitor does. No step lets any time pass, unless it says so.
import test_tabs { BrowserTab, css, open_blank_tab, wait }

import ./sights { gob, hot_gob, is_on }
import /site/src/stick { Hand }

pub const canvas = css("canvas")

// This is in pixels from the stage's top left corner.
pub data Spot { x: F64, y: F64 }
pub Spot is vector

pub fn Spot.new(x: F64, y: F64) -> Spot { Spot { x, y } }

pub const finger = Hand.finger(1)

// Every frame has to be painted, so the tests ask for few of them, in a small window. This waits
// for the first ones.
pub fn open_page(width: Int = 750, height: Int = 520, less_motion: Bool = false) -> BrowserTab {
  tab = open_blank_tab()
  tab.resize(width, height)
  tab.set_frame_rate(5)
  tab.set_reduced_motion(less_motion)
  tab.visit("/")
  wait(1s)
  tab
}

// This waits for the map to be drawn at its new size.
pub fn resize(tab: BrowserTab, width: Int, height: Int) {
  tab.resize(width, height)
  wait(400ms)
}

// How far down the stage the flow starts out.
pub fn middle(tab: BrowserTab) -> F64 { tab.bounding_box(canvas).height / 2.0 }

// As the page opens, the flow has a crust by this far from the left.
pub const crust_x = 220.0

pub fn crust(tab: BrowserTab) -> Spot { Spot(crust_x, middle(tab)) }

// The middle of the vent's pool.
pub fn pool(tab: BrowserTab) -> Spot {
  stage = tab.bounding_box(canvas)
  if stage.width > stage.height { return Spot(stage.width * 0.11, stage.height / 2.0) }
  Spot(stage.width / 2.0, stage.height * 0.11)
}

// These two are for the small window.
pub const dry_ground = Spot(400, 30)
pub const open_sea = Spot(730, 200)

// Puts a hand down on a spot, and leaves it there. The test fails unless `target` is what's at that
// spot. The keyboard has no pointer, so it presses Space wherever the stick and the focus are.
pub fn press(tab: BrowserTab, spot: Spot, hand: Hand = :mouse, target: Str = canvas) {
  match hand {
    :mouse => {
      tab.point_at(target, spot.x, spot.y)
      tab.pointer_down()
    }
    :finger(id) => tab.finger_down(target, spot.x, spot.y, id)
    :keyboard => tab.key_down("space")
  }
}

// This is a drag if the hand is down. The keyboard stays where it is.
pub fn move_to(tab: BrowserTab, spot: Spot, hand: Hand = :mouse) {
  match hand {
    :mouse => tab.point_at(canvas, spot.x, spot.y)
    :finger(id) => tab.finger_move(canvas, spot.x, spot.y, id)
    :keyboard => {}
  }
}

pub fn release(tab: BrowserTab, hand: Hand = :mouse) {
  match hand {
    :mouse => tab.pointer_up()
    :finger(id) => tab.finger_up(id)
    :keyboard => tab.key_up("space")
  }
}

pub fn click(tab: BrowserTab, spot: Spot, hand: Hand = :mouse) {
  press(tab, spot, hand)
  release(tab, hand)
}

pub fn click_button(tab: BrowserTab, label: Str, hand: Hand = :mouse) {
  match hand {
    :mouse => tab.click(label)
    :finger(_) => tab.tap(label)
    :keyboard => tab.press_in(label, "space")
  }
}

// Turns Scoop on, and presses the vent's pool for two seconds. The hand stays down, with a full
// gob.
pub fn gather_gob(tab: BrowserTab, hand: Hand = :mouse) {
  if not is_on(tab, "Scoop") { click_button(tab, "Scoop", hand) }
  press(tab, pool(tab), hand)
  wait(2s)
  expect gob(tab) == hot_gob
}

// This takes those two seconds, and the gob then starts to set.
pub fn lift_gob(tab: BrowserTab, hand: Hand = :mouse) {
  gather_gob(tab, hand)
  release(tab, hand)
}

// Lifts a full gob, waits for it to set, drops it, and waits for the page to hear of that.
pub fn drop_black_gob(tab: BrowserTab, spot: Spot) {
  lift_gob(tab)
  wait(5400ms)
  click(tab, spot)
  wait(600ms)
}
