// The page's state, and the loop that keeps the eruption going.
import shading { Vec2, vec2 }
import worker

import ./camera { Camera, grid_for }
import ./effects
import ./film
import ./grip { Deed, Poke }
import ./lava/field { tick_seconds, ticks_per_second }
import ./lava/grid { Grid }
import ./readings { Readings }
import ./remarks { Remark }
import ./scene { Frame, Orders, Scene, Vent }
import ./stick { Hand, Stick }

const tick_milliseconds = 1000.0 / F64(ticks_per_second)

// A slow device, or a tab that was hidden, gets slower lava and doesn't try to catch up.
const most_ticks_per_frame = 6

pub var stage_size = vec2(0, 0)
pub var map = grid_for(vec2(0, 0))
pub var readings = Readings {}
pub var offers_another = false
pub var stick = Stick(@map, vec2(0, 0))
pub var remark = Remark(remarks.loading)
pub var vent = Vent.steady
pub var is_paused = prefers_less_motion()
pub var shows_xray = false
pub var scoops = false

var slopes_begun = 1

pub live camera = Camera(@map, @stage_size)

pub fn resize(size: Vec2) {
  if size != @stage_size { @stick.displace() }
  @stage_size = size
}

pub fn set_vent(choice: Vent) { @vent = choice }

pub fn toggle_pause() { @is_paused = not @is_paused }

pub fn toggle_xray() { @shows_xray = not @shows_xray }

pub fn toggle_scoop() { @scoops = not @scoops }

pub fn start_over() {
  @slopes_begun += 1
  @vent = :steady
  @is_paused = prefers_less_motion()
}

fn prefers_less_motion() -> Bool { Window.matches_media("(prefers-reduced-motion: reduce)") }

pub fn move_stick(hand: Hand, spot: Vec2) {
  had_landed = @stick.has_landed
  @stick.move_to(hand, @camera.to_map(spot.max(vec2(0, 0)).min(@stage_size)))

  // A press in the margin counts once it's dragged onto the map.
  if @stick.has_landed and not had_landed { @is_paused = false }
}

pub fn press_stick(hand: Hand) {
  @stick.press(hand, scoops: @scoops)
  if @stick.has_landed { @is_paused = false }
}

pub fn release_stick(hand: Hand) { @stick.release(hand) }

pub fn ask_for_another() {
  // In play the worker may be a drop ahead of the page, so it's asked even if there's no offer yet.
  if @is_paused and not @offers_another { return }
  if @stick.ask_for_another() { @is_paused = false }
}

pub fn pass_time(seconds: F32) {
  if @is_paused { return }
  @remark.pass_time(seconds)
  @stick.pass_time(seconds)
  effects.pass_time(seconds)
  effects.burn(@camera.to_map(@stick.tip_on_stage(@camera)), @stick.heat, seconds)
}

task erupt {
  run while @stage_size.x > 0
  restart on @slopes_begun

  (new_map, seed) = (grid_for(@stage_size), u32(Random.below(1_000_000)))
  begin_on(new_map)
  var kept = await worker.keep(() => Scene(new_map, seed)) else {
    @remark = Remark(remarks.not_loaded)
    return
  }

  // Whatever the stick did in the dark is forgotten.
  _ = @stick.take_moves()
  @remark = Remark(remarks.welcome)
  var played_until = await Window.next_frame()
  loop {
    due = ((await Window.next_frame() - played_until) / tick_milliseconds).round()
    played_until += due * tick_milliseconds
    ticks = if @is_paused { 0 } else { due.to_int_clamped(0, most_ticks_per_frame) }
    is_up_to_date = not film.is_blank and film.has_xray == @shows_xray
    if ticks == 0 and is_up_to_date { continue }

    // A stick that's dragged into lava during a pause lifts nothing until Play.
    moves = if @is_paused { [] } else { @stick.take_moves() }
    orders = Orders { ticks, vent: @vent, moves, hold: @stick.hold(), wants_xray: @shows_xray }
    frame = await kept.run((edit it) => it.advance(orders))
    show(frame)
    effects.follow(frame, orders.vent, F32(ticks) * tick_seconds)
  }
}

fn begin_on(new_map: Grid) {
  @map = new_map
  film.clear()
  @readings = Readings {}
  @offers_another = false
  @stick = Stick(@map, vec2(F32(@map.columns), F32(@map.rows)) * 0.56)
  @remark = Remark(remarks.loading)
  effects.clear()
}

fn show(frame: Frame) {
  before = @readings
  if is_lava_held_back() { keep_only_xray(frame) } else { keep(frame) }
  for deed in frame.deeds { answer(deed) }
  if remarks.about_frame(before, @readings, frame.deeds) is some(words) { @remark = Remark(words) }
}

// The worker may have begun a frame before the pause, so its lava has to wait for Play. A slope
// that opens paused still needs its first picture.
fn is_lava_held_back() -> Bool { @is_paused and not film.is_blank }

// The view under the crust comes and goes during a pause, but doesn't move.
fn keep_only_xray(frame: Frame) {
  if film.has_xray != (frame.xray is not none) { film.keep_xray(frame, @map) }
}

fn keep(frame: Frame) {
  film.keep(frame, @map)
  @readings = frame.readings
  @offers_another = frame.offers_another
  @stick.carry(frame.readings.gob)
}

fn answer(deed: Deed) {
  match deed {
    :poke(poke) => answer_poke(poke)
    :drop(heap) => effects.land(heap)
    :twin => answer_twin()
    :too_little_lava | :nothing => {}
  }
}

fn answer_poke(poke: Poke) {
  effects.strike(poke)
  if poke.touch == :sea { effects.douse(poke.at, @stick.heat) }
  @stick.feel(poke.touch)
  if poke.scoops and poke.touch.is_lava() { @stick.pull_strand(poke.at) }
}

fn answer_twin() {
  // The last gob's strand may not have parted yet.
  @stick.cut_strand()
  effects.twin()
}
