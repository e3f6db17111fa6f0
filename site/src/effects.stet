// Turns what happens to the lava and the stick into steam, sparks, flames and sounds.
import shading { Vec2 }

import ./air { Air }
import ./audio { Sound }
import ./grip { Poke }
import ./lava/eruption { Touch }
import ./lava/gob { full_gob }
import ./lava/heap { Heap }
import ./scene { Frame, Vent }

pub var air = Air()

pub fn clear() { @air = Air() }

pub fn pass_time(seconds: F32) { @air.pass_time(seconds) }

pub fn follow(frame: Frame, vent: Vent, seconds: F32) {
  // Sparks fly at each breakout and steam rises where it's reported, and neither anywhere else.
  claim every point in frame.breakouts { Air.release(kind: :spark, at: point) called }
  claim every point in frame.steam { Air.release(kind: :steam, at: point) called }
  claim before Air.release(_, kind, at) {
    if kind == :steam {
      any point in frame.steam { identical(point, at) }
    } else {
      identical(at, frame.vent_at) or any point in frame.breakouts { identical(point, at) }
    }
  }

  claim every point in frame.lit_ferns { Air.light_fern(at: point) called }

  // Only the vent's own sparks are left to chance.
  claim before Air.release(_, kind, at, count) {
    count >= 1 or (kind == :spark and identical(at, frame.vent_at))
  }

  @air.release(:spark, frame.vent_at, F32(vent.rate) * seconds * 0.6)
  for point in frame.breakouts { @air.release(:spark, point, 7) }
  for point in frame.steam { @air.release(:steam, point, 1) }
  for point in frame.lit_ferns { @air.light_fern(point) }

  if vent != :shut { audio.play(:rumble, F64(vent.rate) / F64(Vent.surge.rate)) }
  if not frame.breakouts.is_empty() { audio.play(:pop) }
  if not frame.steam.is_empty() { audio.play(:hiss, min(F64(frame.steam.size) / 5.0, 1.0)) }
}

// The stick's first blow throws up more than holding it there does.
pub fn strike(poke: Poke) {
  if poke.is_first { audio.play(sound_of(poke.touch)) }
  if poke.lifts_gob() { audio.play(:slurp) }
  force: F32 = if poke.is_first { 1 } else { 0.03 }
  match poke.touch {
    :crust | :bare_lava => @air.release(:spark, poke.at, 26 * force)
    :set_rock | :ground => @air.release(:smoke, poke.at, 3 * force)
    :sea => {}
  }
}

table sound_of(touch: Touch) -> Sound {
  :crust     => :crunch
  :bare_lava => :pop
  :set_rock  => :clink
  :ground    => :thud
  :sea       => :splash
}

pub fn land(heap: Heap) {
  // Whatever was molten raises steam from the sea and sparks from anywhere else.
  spec is_hot = heap.gob.molten() > 0
  claim Air.release(kind: :steam) called == (is_hot and heap.is_in_sea)
  claim Air.release(kind: :spark) called == (is_hot and not heap.is_in_sea)
  claim before Air.release(_, _, at) { identical(at, heap.at) }

  audio.play(:plop)
  if heap.is_in_sea { audio.play(:splash) }
  if heap.gob.molten() == 0 { return }
  force = 0.3 + 0.7 * F32(heap.gob.molten()) / F32(full_gob)
  if heap.is_in_sea {
    @air.release(:steam, heap.at, 16 * force)
    audio.play(:hiss, F64(force))
  } else {
    @air.release(:spark, heap.at, 50 * force)
  }
}

pub fn twin() { audio.play(:slurp) }

pub fn burn(tip: Vec2, heat: F32, seconds: F32) {
  @air.release(:flame, tip, max(heat - 0.3, 0) * seconds * 90)
  @air.release(:smoke, tip, min(heat, 0.3) * seconds * 50)
}

pub fn douse(tip: Vec2, heat: F32) {
  @air.release(:steam, tip, heat * 9)
  if heat > 0 { audio.play(:hiss, heat) }
}
