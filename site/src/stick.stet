// The stick: where its tip is on the map, who is pressing it down, and how hot it has got.
import shading { Vec2, exp, mix, vec2 }

import ./camera { Camera }
import ./grip { Hold, Press, Prod }
import ./lava/eruption { Touch }
import ./lava/grid { Grid }

// A dragged tip prods this many cells apart, which leaves no gaps in the gash.
const prod_spacing: F32 = 2

const burning_seconds: F32 = 9

// How many pixels from its shadow the tip hovers, until it's pressed down.
const hover = vec2(5, -13)

// A pen counts as a finger.
pub type Hand = mouse | finger(id: Int) | keyboard

pub type Stick {
  map: Grid,
  // This may be off the map, in the margin.
  pub readonly tip: Vec2,
  pub readonly pressed_by: Hand? = none,
  last_press: Press = Press {},
  // Whether the press that's under way has reached the map yet.
  pub readonly has_landed: Bool = false,
  // Each of these is from 0 to 1.
  pub readonly lift: F32 = 1,
  pub readonly heat: F32 = 0,
  pub readonly charring: F32 = 0,
  // Whether the map has moved under the hand since the hand last moved.
  is_displaced: Bool = false,
  // Where it has prodded since the lava was last told.
  prods: List<Prod> = [],
}
  claim every prod in @prods { @map.has(prod.at) }

pub fn Stick.new(map: Grid, tip: Vec2) -> Stick { Stick { map, tip } }

pub fn Stick.tip_on_stage(self, camera: Camera) -> Vec2 { camera.to_stage(@tip) + hover * @lift }

// While one hand presses the stick down, any other is ignored.
fn Stick.obeys(self, hand: Hand) -> Bool { @pressed_by is none or @pressed_by == hand }

pub fn Stick.move_to(edit self, hand: Hand, point: Vec2) {
  if not @obeys(hand) { return }
  if @is_displaced {
    // The hand never crossed what's in between.
    if @pressed_by is not none { @prod(point) }
  } else if @pressed_by is not none {
    steps = ((point - @tip).length() / prod_spacing).ceil().to_int_clamped(0)
    for step in 1..=steps { @prod(@tip.mix(point, F32(step) / F32(steps))) }
  }

  @tip = point
  @is_displaced = false
}

pub fn Stick.displace(edit self) { @is_displaced = true }

pub fn Stick.press(edit self, hand: Hand, scoops: Bool = false) {
  if @pressed_by is not none { return }
  @pressed_by = hand
  @last_press = Press { number: @last_press.number + 1, scoops }
  @prod(@tip)
}

fn Stick.prod(edit self, point: Vec2) {
  if not @map.has(point) { return }
  @has_landed = true
  @lift = 0
  @prods.push(Prod { at: point, press: @last_press })
}

pub fn Stick.release(edit self, hand: Hand) {
  if not @obeys(hand) { return }
  @pressed_by = none
  @has_landed = false
}

// A stick that's held down goes on prodding, which keeps its hole open.
pub fn Stick.take_prods(edit self) -> List<Prod> {
  // It never pokes the margin, and always pokes while it's held down on the map.
  claim every prod in result { @map.has(prod.at) }
  claim if @pressed_by is not none and @map.has(@tip) { not result.is_empty() }

  if @pressed_by is not none and @prods.is_empty() { @prod(@tip) }
  replace(edit @prods, [])
}

// A new press that's still in the margin counts as none, so that a gob goes on setting.
pub fn Stick.hold(self) -> Hold {
  if not @has_landed { return :lifted }
  if @map.has(@tip) { :on_map(@tip) } else { :in_margin }
}

pub fn Stick.feel(edit self, touch: Touch) {
  match touch {
    :crust | :bare_lava => @heat = 1
    :sea => @heat = 0
    :set_rock | :ground => {}
  }
}

pub fn Stick.pass_time(edit self, seconds: F32) {
  if not @has_landed { @lift = mix(1, @lift, exp(-seconds * 9)) }
  @charring = min(@charring + @heat * seconds / 30, 1)
  @heat = max(@heat - seconds / burning_seconds, 0)
}
