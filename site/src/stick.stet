// The stick: where its tip is on the map, who is pressing it down, how hot it has got, and
// what hangs from it.
import shading { Vec2, exp, mix, vec2 }

import ./camera { Camera }
import ./grip { Hold, Move, Press, Prod }
import ./lava/eruption { Touch }
import ./lava/gob { Gob, full_gob }
import ./lava/grid { Grid }

// A dragged tip prods this many cells apart, which leaves no gaps in the gash.
const prod_spacing: F32 = 2

const burning_seconds: F32 = 9

// How many pixels from its shadow the tip hovers, until it's pressed down.
const hover = vec2(5, -13)

// A full gob is drawn with a radius of this many cells.
const full_gob_radius: F32 = 2.8

// A strand parts after this long, or sooner if it's stretched to this many cells.
const strand_seconds: F32 = 1.2
const longest_strand: F32 = 30

// It runs to the gob from where that last touched lava. `thickness` goes from 1 down to 0.
pub data Strand { root: Vec2, thickness: F32 = 1 }

// A pen counts as a finger.
pub type Hand = mouse | finger(id: Int) | keyboard

pub type Stick {
  map: Grid,
  // This may be off the map, in the margin.
  pub readonly tip: Vec2,
  pub readonly pressed_by: Hand? = none,
  last_press: Press = Press {},
  // Whether the press that's under way has reached the map yet.
  pub readonly has_landed: Bool = false,
  // Each of these is from 0 to 1.
  pub readonly lift: F32 = 1,
  pub readonly heat: F32 = 0,
  pub readonly charring: F32 = 0,
  // The gob is in the worker's ledger, and this is how the page last saw it.
  pub readonly gob: Gob = Gob {},
  pub readonly strand: Strand? = none,
  // Whether the map has moved under the hand since the hand last moved.
  is_displaced: Bool = false,
  // What it has done since the lava was last told.
  moves: List<Move> = [],
}
  claim every move in @moves {
    if move is :prod(prod) { @map.has(prod.at) }
  }

pub fn Stick.new(map: Grid, tip: Vec2) -> Stick { Stick { map, tip } }

// A loaded stick is held higher, so that its gob hangs clear of the ground.
pub fn Stick.tip_on_stage(self, camera: Camera) -> Vec2 {
  camera.to_stage(@tip) + (hover - vec2(0, 1.6 * @gob_radius(camera))) * @lift
}

// This is in stage pixels. Even a few units make a bead that can be seen.
pub fn Stick.gob_radius(self, camera: Camera) -> F32 {
  if @gob.is_empty() { return 0 }
  2 + full_gob_radius * (F32(@gob.units) / F32(full_gob)).cbrt() * camera.scale
}

// While one hand presses the stick down, any other is ignored.
fn Stick.obeys(self, hand: Hand) -> Bool { @pressed_by is none or @pressed_by == hand }

pub fn Stick.move_to(edit self, hand: Hand, point: Vec2) {
  if not @obeys(hand) { return }
  if @is_displaced {
    // The hand never crossed what's in between.
    if @pressed_by is not none { @prod(point) }
  } else if @pressed_by is not none {
    steps = ((point - @tip).length() / prod_spacing).ceil().to_int_clamped(0)
    for step in 1..=steps { @prod(@tip.mix(point, F32(step) / F32(steps))) }
  }

  @tip = point
  @is_displaced = false
}

pub fn Stick.displace(edit self) { @is_displaced = true }

pub fn Stick.press(edit self, hand: Hand, scoops: Bool = false) {
  if @pressed_by is not none { return }
  @pressed_by = hand
  @last_press = Press { number: @last_press.number + 1, scoops }
  @prod(@tip)
}

fn Stick.prod(edit self, point: Vec2) {
  if not @map.has(point) { return }
  @has_landed = true
  @lift = 0
  @moves.push(:prod(Prod { at: point, press: @last_press }))
}

pub fn Stick.release(edit self, hand: Hand) {
  if not @obeys(hand) { return }
  @pressed_by = none
  @has_landed = false
}

// Returns false if the stick is pressed down. The rest is for the worker to decide.
pub fn Stick.ask_for_another(edit self) -> Bool {
  claim result == (old @pressed_by is none)
  claim identical(self, Stick { ..old self, moves: @moves })
  claim identical(@moves, if result { old @moves + [Move.another] } else { old @moves })

  if @pressed_by is not none { return false }
  @moves.push(:another)
  true
}

// A stick that's held down goes on prodding, which keeps its hole open.
pub fn Stick.take_moves(edit self) -> List<Move> {
  // It never prods the margin, and always prods while it's held down on the map.
  claim every move in result {
    if move is :prod(prod) { @map.has(prod.at) }
  }

  claim if @pressed_by is not none and @map.has(@tip) { result.any(move => move is :prod(_)) }

  if @pressed_by is not none and not @moves.any(move => move is :prod(_)) { @prod(@tip) }
  replace(edit @moves, [])
}

// A new press that's still in the margin counts as none, so that a gob goes on setting.
pub fn Stick.hold(self) -> Hold {
  if not @has_landed { return :lifted }
  if @map.has(@tip) { :on_map(@tip) } else { :in_margin }
}

pub fn Stick.feel(edit self, touch: Touch) {
  match touch {
    :crust | :bare_lava => @heat = 1
    :sea => @heat = 0
    :set_rock | :ground => {}
  }
}

pub fn Stick.carry(edit self, gob: Gob) { @gob = gob }

pub fn Stick.pull_strand(edit self, root: Vec2) { @strand = Strand { root } }

pub fn Stick.cut_strand(edit self) { @strand = none }

pub fn Stick.pass_time(edit self, seconds: F32) {
  if not @has_landed { @lift = mix(1, @lift, exp(-seconds * 9)) }
  @charring = min(@charring + @heat * seconds / 30, 1)
  @heat = max(@heat - seconds / burning_seconds, 0)
  if @strand is some(strand) {
    slack = 1 - (@tip - strand.root).length() / longest_strand
    thickness = min(strand.thickness - seconds / strand_seconds, slack)
    @strand = if thickness > 0 { Strand { ..strand, thickness } } else { none }
  }
}
