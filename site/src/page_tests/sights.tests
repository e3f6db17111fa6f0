// What a visitor reads, sees and hears.
import test_tabs { BrowserTab, TestColor, css, role }

import ./steps { Spot, canvas }
import /site/src/audio { Sound, Speaker }

pub fn remark(tab: BrowserTab) -> Text { tab.texts(css("header p")).join("") }

// The name is "molten", "solid" or "erupted".
pub fn figure(tab: BrowserTab, name: Str) -> Int {
  tab.texts(css(".{name} dd")).join("").replace(",", "").to_int() else panic("it's a number")
}

pub fn figures(tab: BrowserTab) -> List<Text> { tab.texts(css(".dashboard dd")) }

pub fn adds_up(tab: BrowserTab) -> Bool {
  figure(tab, "molten") + figure(tab, "solid") == figure(tab, "erupted")
}

// What the page says is on the stick, which is "" if that's empty.
pub fn gob(tab: BrowserTab) -> Text { tab.texts(css(".gob")).join("") }

// A full gob that hasn't begun to set, and one that has wholly set.
pub const hot_gob = "180,000 on the stick, 0% set"
pub const black_gob = "180,000 on the stick, 100% set"

pub fn is_on(tab: BrowserTab, label: Str) -> Bool {
  match tab.attribute(role(:button, label), "aria-pressed") {
    some("true") => true
    some("false") => false
    else => panic("it isn't a switch")
  }
}

// A test that has `with Speaker = Listener {}` can ask for the sounds that have started so far.
pub data Listener {}

pub Listener is Speaker {
  fn start(self, _sound: Sound, _level: F64) {}
}

pub fn sounds() -> List<Sound> { Speaker.start.calls.map(call => call.args.sound) }

pub fn color_at(tab: BrowserTab, spot: Spot) -> TestColor { tab.color_at(canvas, spot.x, spot.y) }

// This looks just beside the spot, since the stick may be covering it.
pub fn is_bare(tab: BrowserTab, spot: Spot) -> Bool {
  color = color_at(tab, spot - Spot(7, 0))
  color.r > 240 and color.g > 130 and color.b < 130
}

pub fn is_sea(tab: BrowserTab, spot: Spot) -> Bool {
  color = color_at(tab, spot)
  color.b > 2 * color.r
}

pub fn is_margin(tab: BrowserTab, spot: Spot) -> Bool {
  color_at(tab, spot) == TestColor { a: 255 }
}

pub fn is_rock(tab: BrowserTab, spot: Spot) -> Bool {
  color = color_at(tab, spot)
  color.r <= color.g <= color.b < min(2 * color.r, 120)
}

// Steam is pale, and so is the surf.
pub fn is_pale(tab: BrowserTab, spot: Spot) -> Bool {
  color = color_at(tab, spot)
  min(color.r, min(color.g, color.b)) > 130
}

// Sparks and bare lava both have far more green in them than the crust or its glow.
pub fn greens(tab: BrowserTab, spots: [Spot]) -> List<Int> {
  spots.map(spot => color_at(tab, spot).g)
}

// The spots of a row, which runs to the right from `start`.
pub fn row(start: Spot, count: Int, gap: F64) -> List<Spot> {
  List.filled_by(count, i => start + Spot(F64(i) * gap, 0))
}

// The spots of a square, which has `count` of them along each side.
pub fn square(center: Spot, count: Int, gap: F64) -> List<Spot> {
  offsets = List.filled_by(count, i => (F64(i) - F64(count - 1) / 2.0) * gap)
  offsets.flat_map(down => offsets.map(right => center + Spot(right, down)))
}
